// The verdict's headline, and the sentences under it.
import ../rules/chamber { Chamber }
import ../rules/leanings { Basis, Finding, counted, verdict_on }
import ../rules/outlook { Count, Verdict, members_needed, verdict, worst_case }
import ../rules/voting { Rules }
import ../wording { choosers, members, outcome_label, passing }

table verdict_label(found: Verdict) -> Str {
  :certain(:passes)    => "Certain to pass"
  :certain(:tied)      => "Up to the chair"
  :certain(:defeated)  => "Certain to be defeated"
  :certain(:no_quorum) => "Certain to lack a quorum"
  :cannot_pass         => "Cannot pass"
  :open                => "Still open"
}

// Nothing is called certain that those who lean could still change.
pub fn headline(found: Finding<Verdict>) -> Text {
  if not found.rests_on_leanings { return verdict_label(found.answer) }
  :certain(outcome) = found.answer else return "{verdict_label(found.answer)} if leanings hold"
  "{outcome_label(outcome)} if leanings hold"
}

// Why the verdict is what it is, and what would settle it if it's open.
pub fn explanation(chamber: Chamber, basis: Basis) -> Text {
  (rules, count) = (chamber.rules, counted(chamber, basis).chamber.count())
  found = verdict_on(chamber, basis)
  if found.answer == :open {
    lead = if basis == :leanings { "With the leanings counted, " } else { "" }
    who = count.uncommitted.with_noun("member is", "members are")
    return "{lead}{who} {choosers(basis)}. {to_pass(rules, count, basis)} {to_block(rules, count)}"
  }

  if not found.rests_on_leanings {
    return why_settled(found.answer, chamber.count(), :firm_votes)
  }

  leaners = members(chamber.count().uncommitted - count.uncommitted)
  caveat = if verdict(rules, chamber.count()) == :open {
    "The {leaners} only leaning may yet do otherwise."
  } else {
    "It can't pass even if leanings don't hold."
  }

  "{why_settled(found.answer, count, basis)} {caveat}"
}

fn why_settled(found: Verdict, count: Count, basis: Basis) -> Text {
  if found == :cannot_pass {
    return "It's defeated if there's a quorum, even with every {choosers(basis)} member for it."
  }

  reason = match (count.uncommitted, basis) {
    (0, :firm_votes) => "Every member is committed."
    (0, :leanings) => "Nobody is undecided."
    (left, _) =>
      "Nothing that the {members(left)} still {choosers(basis)} can do would change that."
  }

  if found == :certain(:tied) { "The vote is tied. {reason}" } else { reason }
}

fn to_pass(rules: Rules, count: Count, basis: Basis) -> Text {
  needed = members_needed(rules, count, :pass) else return "At best it ties, and the chair decides."
  "{needed.with_commas()} more in favour would {passing(basis)}."
}

fn to_block(rules: Rules, count: Count) -> Text {
  if members_needed(rules, count, :block) is some(needed) {
    return "{needed.with_commas()} more against would stop it."
  }

  if rules.decide(worst_case(rules, count)) == :no_quorum {
    "Too few are left to vote it down, but a walkout could stop it."
  } else {
    "At worst it ties, and the chair decides."
  }
}
