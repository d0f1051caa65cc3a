// The count as plain text, to paste into the reply to whoever asked.
import ./rules/chamber { Chamber, Stance }
import ./rules/combinations { Combination, max_blocs, smallest }
import ./rules/leanings { Basis, Counted, verdict_on }
import ./rules/power { Options, Power, powers }
import ./scenarios { scenarios }
import ./wording
import ./wording/notes
import ./wording/quorum
import ./wording/summary
import ./wording/verdict

const combinations_listed = 8

pub fn write(chamber: Chamber, basis: Basis = :firm_votes) -> Text {
  var sections: List<List<Text>> = [
    heading(chamber),
    assumptions(basis),
    prospects(chamber, basis),
    stances(chamber),
  ]
  if verdict_on(chamber, basis).answer == :open {
    sections += who_can_change_it(leanings.counted(chamber, basis))
  }

  sections.filter(lines => not lines.is_empty()).map(lines => lines.join("\n")).join("\n\n")
}

fn heading(chamber: Chamber) -> List<Text> {
  [
    wording.motion(chamber),
    wording.venue(chamber),
    summary.of_rules(chamber.rules, chamber.seats()),
  ]
}

fn assumptions(basis: Basis) -> List<Text> {
  if basis == :firm_votes { return [] }
  [
    "“Count the leanings” is on. Blocs that lean are counted as voting that way, so only the undecided are left to choose.",
  ]
}

fn prospects(chamber: Chamber, basis: Basis) -> List<Text> {
  rules = chamber.rules
  var lines: List<Text> = [
    "{verdict.headline(verdict_on(chamber, basis))}. {verdict.explanation(chamber, basis)}",
  ]
  for case in scenarios(chamber, basis) {
    outcome = wording.outcome_label(case.outcome)
    line = "- {case.title}: {outcome}, {case.score()} ({case.figures(rules)}). {case.premise}."
    lines.push(if case.why_defeated is some(why) { "{line} {why}" } else { line })
  }

  if quorum.report(chamber, basis) is some(report) { lines.push(report.text()) }
  lines
}

fn stances(chamber: Chamber) -> List<Text> {
  var lines: List<Text> = ["Where the blocs stand:"]
  for stance in Stance.all {
    blocs = chamber.blocs_that_are(stance).map(bloc => "{bloc.name} {bloc.seats.with_commas()}")
    if blocs.is_empty() { continue }
    lines.push(
      "- {stance.label}, {chamber.seats_that_are(stance).with_commas()}: {blocs.join("; ")}"
    )
  }

  lines
}

// One sentence gives the limit for both the counts and the combinations.
claim Options.for_or_against.max_blocs == max_blocs

fn who_can_change_it(counted: Counted) -> List<List<Text>> {
  Counted { chamber, basis } = counted
  if powers(chamber, :for_or_against) is some(voting) and smallest(chamber, :pass) is some(found) {
    return [decisive_blocs(counted, voting), winning_combinations(found, basis)]
  }

  blocs = chamber.uncommitted_blocs().size.with_commas()
  limit = "Decisive counts and combinations are worked out for up to {max_blocs}."
  [["{blocs} blocs are {wording.choosers(basis)}. {limit}"]]
}

fn decisive_blocs(counted: Counted, voting: Map<Int, Power>) -> List<Text> {
  Counted { chamber, basis } = counted
  any_choice = powers(chamber, :any_choice)
  var lines = List<Text>()
  if notes.why_none_is_decisive(counted) is some(reason) { lines.push(reason) }
  lines.push("Line-ups in which each bloc is decisive, if each votes as one, for or against:")
  for bloc in chamber.uncommitted_blocs().sorted_by(bloc => -bloc.seats) {
    var line = "- {bloc.name}: {notes.times(voting.get(bloc.id) else panic("each is counted"))}"
    if any_choice?.get(bloc.id) is some(wider) {
      line += " ({notes.times(wider)} if blocs may sit it out)"
    }

    lines.push(line)
  }

  if any_choice is none {
    lines.push(
      "Abstaining and staying away aren't counted past {Options.any_choice.max_blocs} {wording.choosers(basis)} blocs, so a bloc with 0 may still matter."
    )
  }

  lines
}

fn winning_combinations(found: [Combination], basis: Basis) -> List<Text> {
  if found.is_empty() { return [] }
  var lines: List<Text> = [
    "Smallest combinations that would {wording.passing(basis)}{wording.proviso(basis)}:",
  ]
  for combination in found[..min(found.size, combinations_listed)] {
    lines.push("- {notes.partners(combination)} ({wording.seats(combination.seats())})")
  }

  if found.size > combinations_listed {
    lines.push("- and {found.size - combinations_listed} more")
  }

  lines
}
