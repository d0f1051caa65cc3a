// The three ways for a vote to go that the page spells out.
import ./rules/chamber { Chamber }
import ./rules/leanings { Basis, counted }
import ./rules/outlook { best_case, worst_case, worst_choice }
import ./rules/voting { Division, Outcome, Rules }
import ./wording
import ./wording/summary

pub data Scenario {
  key title: Text,
  premise: Text,
  division: Division,
  outcome: Outcome,
  ayes_needed: Int,
  why_defeated: Text?,
}

pub fn scenarios(chamber: Chamber, basis: Basis) -> List<Scenario> {
  (rules, count) = (chamber.rules, counted(chamber, basis).chamber.count())
  who = wording.choosers(basis)
  worst = if worst_choice(rules, count) == :stay_away { "stay away" } else { "vote against" }
  [
    scenario(rules, "Best case", "The {who} all vote for", best_case(rules, count)),
    scenario(rules, "If leanings hold", "The undecided abstain", chamber.if_leanings_hold()),
    scenario(rules, "Worst case", "The {who} all {worst}", worst_case(rules, count)),
  ]
}

fn scenario(rules: Rules, title: Str, premise: Str, division: Division) -> Scenario {
  ayes_needed = rules.ayes_to_pass(division)
  why_defeated = summary.why_defeated(rules, division)
  Scenario { title, premise, division, outcome: rules.decide(division), ayes_needed, why_defeated }
}

pub fn Scenario.score(self) -> Text {
  "{@division.ayes.with_commas()}–{@division.noes.with_commas()}"
}

pub fn Scenario.figures(self, rules: Rules) -> Text {
  attendance = rules.attendance(@division).with_commas()
  "{@ayes_needed.with_commas()} to pass, {attendance} {wording.attending(rules)}"
}
