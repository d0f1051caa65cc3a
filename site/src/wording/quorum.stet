// Whether enough members will attend, as both the page and the briefing put it.
import ../rules/chamber { Chamber }
import ../rules/leanings { Basis, counted, fewest_attending, quorum_on }
import ../rules/outlook { Quorum, best_case }
import ../wording { attending, members }

// Each of the two is a sentence or more. The page sets the headline in bold.
pub data Report { state: Quorum, headline: Text, figures: Text }

pub fn Report.text(self) -> Text { "{@headline} {@figures}" }

table label(state: Quorum) -> Str {
  :assured      => "Quorum assured"
  :at_risk      => "Quorum at risk"
  :out_of_reach => "Quorum out of reach"
}

// The caveat is given once, by the first part that rests on the leanings.
table caveats(headline_rests: Bool, figures_rest: Bool) -> (Str, Str) {
  true  | _     => (" if leanings hold", "")
  false | true  => ("", " if leanings hold")
  false | false => ("", "")
}

// Returns none if no quorum is required.
pub fn report(chamber: Chamber, basis: Basis) -> Report? {
  rules = chamber.rules
  if not rules.requires_quorum() { return none }
  (found, fewest) = (quorum_on(chamber, basis), fewest_attending(chamber, basis))
  (headline_caveat, caveat) = caveats(found.rests_on_leanings, fewest.rests_on_leanings)

  most = rules.attendance(best_case(rules, counted(chamber, basis).chamber.count()))
  needed = rules.quorum_of(chamber.seats())
  (least, required) = (fewest.answer.with_commas(), needed.with_commas())
  figures = match found.answer {
    :assured => "At least {least} will be {attending(rules)}{caveat}, of {required} required."
    :out_of_reach =>
      "At most {most.with_commas()} can be {attending(rules)}, of {required} required."
    :at_risk => {
      way = if rules.abstainers_make_quorum { "staying away" } else { "not voting" }
      "Only {least} of the {required} required can be relied on{caveat}. {members(most - needed + 1)} could break it by {way}."
    }
  }

  Report { state: found.answer, headline: "{label(found.answer)}{headline_caveat}.", figures }
}
