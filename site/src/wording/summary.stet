// A chamber's rules in words, and which of them a vote missed.
import ../rules/voting { Base, Bound, Condition, Division, Hurdle, Members, Portion, Rules, Share }
import ../wording { attending, base_label, tie_label }

pub fn of_rules(rules: Rules, size: Members) -> Text {
  var summary = "Needs {main_test_label(rules)}."
  has_chair = rules.tie is not :falls | :carries
  if has_chair {
    summary += " On a tie, {tie_label(rules.tie)}."
    if not is_half_of_votes_cast(rules) {
      summary += " A tie is exactly {share_of(rules.share, rules.base)} voting for."
    }
  }

  if not rules.conditions.is_empty() {
    summary += " It also needs {rules.conditions.map(condition_label).join(", and ")}."
    these = if rules.conditions.size == 1 { "that condition" } else { "those conditions" }
    if has_chair {
      summary += " The chair's casting vote doesn't count toward {these}."
    }
  }

  if not rules.requires_quorum() { return summary + " No quorum is required." }
  required = "{rules.quorum_of(size).with_commas()} {attending(rules)}"
  portion = rules.quorum_share else return summary + " The quorum is {required}."
  summary + " The quorum is {portion_of(portion, :all_seats)}, which comes to {required}."
}

// Only then is a tie the same as a level vote.
fn is_half_of_votes_cast(rules: Rules) -> Bool {
  rules.base == :votes_cast and rules.share.numerator * 2 == rules.share.denominator
}

// Which tests a defeated vote missed. With no further conditions, that goes without saying.
pub fn why_defeated(rules: Rules, division: Division) -> Text? {
  if rules.conditions.is_empty() or rules.decide(division) != :defeated { return none }
  misses = rules.misses(division)
    .map(miss => "{hurdle_label(rules, miss.hurdle)} ({miss.ayes_needed.with_commas()} needed)")
  "Missed: {misses.join("; ")}."
}

fn hurdle_label(rules: Rules, hurdle: Hurdle) -> Text {
  match hurdle {
    // Half of 100 is enough here, which "more than half (50 needed)" wouldn't explain.
    :main_test if rules.tie == :chair_for => "{main_test_label(rules)}, or a tie"
    :main_test => main_test_label(rules)
    :further(condition) => condition_label(condition)
  }
}

fn main_test_label(rules: Rules) -> Text {
  bound = if rules.tie == :carries { Bound.at_least } else { :more_than }
  "{bound_label(bound)} {share_of(rules.share, rules.base)}"
}

internal fn condition_label(condition: Condition) -> Text {
  match condition {
    :share(portion, base) => portion_of(portion, base)
    :votes(votes) => "at least {votes.with_noun("vote", "votes")} for"
  }
}

fn portion_of(portion: Portion, base: Base) -> Text {
  "{bound_label(portion.bound)} {share_of(portion.share, base)}"
}

fn share_of(share: Share, base: Base) -> Text { "{share_label(share)} of {base_label(base)}" }

internal table bound_label(bound: Bound) -> Str {
  :at_least  => "at least"
  :more_than => "more than"
}

internal fn share_label(share: Share) -> Text {
  match (share.numerator, share.denominator) {
    (1, 2) => "half"
    (2, 3) => "two thirds"
    (3, 4) => "three quarters"
    (3, 5) => "three fifths"
    (percent, 100) => "{percent}%"
    (top, bottom) if top == bottom => "100%"
    else => "{share.numerator}/{share.denominator}"
  }
}
