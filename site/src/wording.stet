// The sentences in which the page gives a chamber's rules and its prospects.
import ./rules/chamber { Chamber }
import ./rules/combinations { Combination }
import ./rules/leanings { Basis, Finding, counted, verdict_on }
import ./rules/outlook { Count, Goal, Verdict, hangs_on_quorum_alone, members_needed, verdict, worst_case }
import ./rules/power { Options, Power }
import ./rules/voting {
  Base, Bound, Condition, Division, Hurdle, Members, Outcome, Portion, Rules, Share, TieRule,
}

pub table outcome_label(outcome: Outcome) -> Str {
  :passes    => "Passes"
  :tied      => "Chair decides"
  :defeated  => "Defeated"
  :no_quorum => "No quorum"
}

table verdict_label(found: Verdict) -> Str {
  :certain(:passes)    => "Certain to pass"
  :certain(:tied)      => "Up to the chair"
  :certain(:defeated)  => "Certain to be defeated"
  :certain(:no_quorum) => "Certain to lack a quorum"
  :cannot_pass         => "Cannot pass"
  :open                => "Still open"
}

// Nothing is called certain that those who lean could still change.
pub fn headline(found: Finding<Verdict>) -> Text {
  if not found.rests_on_leanings { return verdict_label(found.answer) }
  :certain(outcome) = found.answer else return "{verdict_label(found.answer)} if leanings hold"
  "{outcome_label(outcome)} if leanings hold"
}

// What those who are left to choose are called.
pub table choosers(basis: Basis) -> Str {
  :firm_votes => "uncommitted"
  :leanings   => "undecided"
}

// This ends a sentence that those who lean could make false.
pub table proviso(basis: Basis) -> Str {
  :firm_votes => ""
  :leanings   => ", so long as leanings hold"
}

pub table base_label(base: Base) -> Str {
  :votes_cast      => "the votes cast"
  :members_present => "the members present"
  :all_seats       => "all seats"
}

table bound_label(bound: Bound) -> Str {
  :at_least  => "at least"
  :more_than => "more than"
}

pub table tie_label(tie: TieRule) -> Str {
  :falls            => "the motion falls"
  :carries          => "the motion passes"
  :chair_for        => "the chair casts a vote for"
  :chair_against    => "the chair casts a vote against"
  :chair_undeclared => "the chair decides, and hasn't said how"
}

pub fn members(count: Int) -> Text { count.with_noun("member", "members") }
pub fn seats(count: Int) -> Text { count.with_noun("seat", "seats") }

pub fn motion(chamber: Chamber) -> Text {
  if chamber.motion.is_blank() { "Untitled motion" } else { chamber.motion }
}

pub fn venue(chamber: Chamber) -> Text {
  if chamber.name.is_blank() {
    seats(chamber.seats())
  } else {
    "{chamber.name}, {seats(chamber.seats())}"
  }
}

fn share_label(share: Share) -> Text {
  match (share.numerator, share.denominator) {
    (1, 2) => "half"
    (2, 3) => "two thirds"
    (3, 4) => "three quarters"
    (3, 5) => "three fifths"
    (percent, 100) => "{percent}%"
    (top, bottom) if top == bottom => "100%"
    else => "{share.numerator}/{share.denominator}"
  }
}

fn share_of(share: Share, base: Base) -> Text { "{share_label(share)} of {base_label(base)}" }

fn portion_of(portion: Portion, base: Base) -> Text {
  "{bound_label(portion.bound)} {share_of(portion.share, base)}"
}

fn main_test_label(rules: Rules) -> Text {
  bound = if rules.tie == :carries { Bound.at_least } else { :more_than }
  "{bound_label(bound)} {share_of(rules.share, rules.base)}"
}

fn condition_label(condition: Condition) -> Text {
  match condition {
    :share(portion, base) => portion_of(portion, base)
    :votes(votes) => "at least {votes.with_noun("vote", "votes")} for"
  }
}

pub fn rules_summary(rules: Rules, size: Members) -> Text {
  var summary = "Needs {main_test_label(rules)}."
  has_chair = rules.tie is not :falls | :carries
  if has_chair {
    summary += " On a tie, {tie_label(rules.tie)}."
    if not is_half_of_votes_cast(rules) {
      summary += " A tie is exactly {share_of(rules.share, rules.base)} voting for."
    }
  }

  if not rules.conditions.is_empty() {
    summary += " It also needs {rules.conditions.map(condition_label).join(", and ")}."
    these = if rules.conditions.size == 1 { "that condition" } else { "those conditions" }
    if has_chair {
      summary += " The chair's casting vote doesn't count toward {these}."
    }
  }

  if not rules.requires_quorum() { return summary + " No quorum is required." }
  required = "{rules.quorum_of(size).with_commas()} {attending(rules)}"
  portion = rules.quorum_share else return summary + " The quorum is {required}."
  summary + " The quorum is {portion_of(portion, :all_seats)}, which comes to {required}."
}

// Only then is a tie the same as a level vote.
fn is_half_of_votes_cast(rules: Rules) -> Bool {
  rules.base == :votes_cast and rules.share.numerator * 2 == rules.share.denominator
}

pub fn attending(rules: Rules) -> Str {
  if rules.abstainers_make_quorum { "present" } else { "voting" }
}

// Which tests a defeated vote missed. With no further conditions, that goes without saying.
pub fn why_defeated(rules: Rules, division: Division) -> Text? {
  if rules.conditions.is_empty() or rules.decide(division) != :defeated { return none }
  misses = rules.misses(division)
    .map(miss => "{hurdle_label(rules, miss.hurdle)} ({miss.ayes_needed.with_commas()} needed)")
  "Missed: {misses.join("; ")}."
}

fn hurdle_label(rules: Rules, hurdle: Hurdle) -> Text {
  match hurdle {
    // Half of 100 is enough here, which "more than half (50 needed)" wouldn't explain.
    :main_test if rules.tie == :chair_for => "{main_test_label(rules)}, or a tie"
    :main_test => main_test_label(rules)
    :further(condition) => condition_label(condition)
  }
}

// Why the verdict is what it is, and what would settle it if it's open.
pub fn explanation(chamber: Chamber, basis: Basis) -> Text {
  (rules, count) = (chamber.rules, counted(chamber, basis).count())
  found = verdict_on(chamber, basis)
  if found.answer == :open {
    lead = if basis == :leanings { "With the leanings counted, " } else { "" }
    who = count.uncommitted.with_noun("member is", "members are")
    return "{lead}{who} {choosers(basis)}. {to_pass(rules, count, basis)} {to_block(rules, count)}"
  }

  if not found.rests_on_leanings {
    return why_settled(found.answer, chamber.count(), :firm_votes)
  }

  leaners = members(chamber.count().uncommitted - count.uncommitted)
  caveat = if verdict(rules, chamber.count()) == :open {
    "The {leaners} only leaning may yet do otherwise."
  } else {
    "It can't pass even if leanings don't hold."
  }

  "{why_settled(found.answer, count, basis)} {caveat}"
}

fn why_settled(found: Verdict, count: Count, basis: Basis) -> Text {
  if found == :cannot_pass {
    return "It's defeated if there's a quorum, even with every {choosers(basis)} member for it."
  }

  reason = match (count.uncommitted, basis) {
    (0, :firm_votes) => "Every member is committed."
    (0, :leanings) => "Nobody is undecided."
    (left, _) =>
      "Nothing that the {members(left)} still {choosers(basis)} can do would change that."
  }

  if found == :certain(:tied) { "The vote is tied. {reason}" } else { reason }
}

fn to_pass(rules: Rules, count: Count, basis: Basis) -> Text {
  needed = members_needed(rules, count, :pass) else return "At best it ties, and the chair decides."
  "{needed.with_commas()} more in favour would {passing(basis)}."
}

// What enough further votes would do.
pub table passing(basis: Basis) -> Str {
  :firm_votes => "make it certain to pass"
  :leanings   => "pass it"
}

fn to_block(rules: Rules, count: Count) -> Text {
  if members_needed(rules, count, :block) is some(needed) {
    return "{needed.with_commas()} more against would stop it."
  }

  if rules.decide(worst_case(rules, count)) == :no_quorum {
    "Too few are left to vote it down, but a walkout could stop it."
  } else {
    "At worst it ties, and the chair decides."
  }
}

// What the rules come to if every member votes, so that a mistake in them is easy to see.
pub fn full_house(rules: Rules, size: Members) -> Text {
  unanimous = Division { ayes: size }
  var obstacles = List<Text>()
  if rules.quorum_of(size) > size {
    obstacles.push("No vote can count, since the quorum is more than the {members(size)}.")
  } else if rules.ayes_for_main_test(unanimous) > size {
    obstacles.push("Not even a unanimous vote passes outright. To ask for one, let a tie pass.")
  }

  for at, condition in rules.conditions {
    if condition.ayes_needed(unanimous) <= size { continue }
    needs = condition_label(condition)
    obstacles.push("Condition {at + 1}, {needs}, can't be met with {seats(size)}.")
  }

  if not obstacles.is_empty() { return obstacles.join(" ") }
  "If all {size.with_commas()} vote, it takes {rules.ayes_to_pass(unanimous).with_commas()} to pass."
}

pub fn quorum_preview(portion: Portion, size: Members) -> Text {
  required = members(Rules { quorum_share: portion }.quorum_of(size))
  "With {seats(size)}, {bound_label(portion.bound)} {share_label(portion.share)} comes to {required}."
}

pub fn times(power: Power) -> Text {
  "{power.decisive.with_commas()} of {power.line_ups.with_commas()}"
}

// What goes above the decisive counts if they're all 0 only because walkouts aren't counted.
// Here and below, the chamber is the one that's been counted on that basis.
pub fn why_none_is_decisive(chamber: Chamber, basis: Basis) -> Text? {
  if chamber.uncommitted_blocs().size <= Options.any_choice.max_blocs { return none }
  if not hangs_on_quorum_alone(chamber.rules, chamber.count()) { return none }
  "Votes against can't stop the motion, and only the loss of the quorum can{proviso(basis)}."
}

pub fn too_many_blocs(chamber: Chamber, basis: Basis, limit: Int) -> Text {
  blocs = chamber.uncommitted_blocs().size.with_commas()
  "{blocs} blocs are {choosers(basis)}, and this is worked out for up to {limit}. Place or join some of them."
}

// What a combination of blocs has to bring, given the members that the goal still needs.
pub fn requirement(goal: Goal, needed: Int?, basis: Basis) -> Text {
  sentence = match (goal, needed) {
    (:pass, none) => "No combination can pass the motion outright"
    (:block, none) => "No combination can be sure of stopping the motion by voting against"
    (:pass, some(0)) => "The motion already has all the votes it needs"
    (:block, some(0)) => "The motion is already stopped"
    (:pass, some(count)) => "With {more_votes(count)} in favour it passes, whatever the rest do"
    (:block, some(count)) => "With {more_votes(count)} against it is stopped, whatever the rest do"
  }

  "{sentence}{proviso(basis)}."
}

fn more_votes(count: Int) -> Text { count.with_noun("more vote", "more votes") }

pub fn partners(combination: Combination) -> Text {
  combination.blocs.map(bloc => bloc.name).join(" + ")
}
