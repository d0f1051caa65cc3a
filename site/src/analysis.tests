// The rules are proved, but no claim says that the page asks them about the right chamber, or draws
// their answers. These tests read the screen and the briefing back, for generated chambers.
import test_tabs { BrowserTab, css }
import ./briefing
import ./rules/chamber { Bloc, Chamber }
import ./rules/combinations { smallest }
import ./rules/drawn { Drawn, with_leaners_moved }
import ./rules/fixtures { chamber_of }
import ./rules/outlook { Goal, Verdict, verdict }
import ./rules/power { Options }
import ./rules/voting { Rules }
import ./steps { leanings_switch, open_with, text_of, totals }

table look_of(answer: Verdict) -> (Str, Str) {
  :certain(:passes)    => ("Certain to pass", "won")
  :certain(:tied)      => ("Up to the chair", "open")
  :certain(:defeated)  => ("Certain to be defeated", "lost")
  :certain(:no_quorum) => ("Certain to lack a quorum", "lost")
  :cannot_pass         => ("Cannot pass", "lost")
  :open                => ("Still open", "open")
}

fn power_text(chamber: Chamber, bloc: Bloc, options: Options) -> Text {
  power = powers(chamber, options)?.get(bloc.id) else panic("there are few blocs")
  "{power.decisive} of {power.line_ups}"
}

fn check_verdict(tab: BrowserTab, chamber: Chamber) {
  (headline, tone) = look_of(verdict(chamber.rules, chamber.count()))
  expect text_of(tab, ".verdict h2") == headline
  expect tab.attribute(css(".verdict"), "data-tone") == tone
  has_quorum = chamber.rules.quorum > 0 or chamber.rules.quorum_share is not none
  expect tab.count(css(".quorum")) == if has_quorum { 1 } else { 0 }

  text = briefing.write(chamber)
  expect text.contains("\n{headline}. ")
  expect text.contains("\nQuorum ") == has_quorum
  expect text.contains("\nLine-ups in which") == (headline == "Still open")
}

fn check_powers(tab: BrowserTab, chamber: Chamber) {
  var rows = List<Text>(), notes = List<Text>()
  if verdict(chamber.rules, chamber.count()) == :open {
    for bloc in chamber.uncommitted_blocs() {
      voting = power_text(chamber, bloc, :for_or_against)
      any_choice = power_text(chamber, bloc, :any_choice)
      rows.push("{bloc.name} {bloc.seats} {voting} {any_choice}")
      expect briefing.write(chamber).contains("\n- {bloc.name}: {voting} ({any_choice} if blocs")
      if not voting.starts_with("0 ") {
        notes.push("{bloc.name} {bloc.seats} Decisive {voting}")
      } else if not any_choice.starts_with("0 ") {
        notes.push("{bloc.name} {bloc.seats} Can still matter")
      }
    }
  }

  expect tab.texts(css("#power tbody tr")).sorted() == rows.sorted()
  expect tab.texts(css(".bloc .label:has(.sway)")).sorted() == notes.sorted()
}

// The last combination is the one with the most blocs. Trying it has to settle the vote.
fn check_combinations(tab: BrowserTab, chamber: Chamber, goal: Goal) {
  listed = (smallest(chamber, goal) else panic("there are few blocs")).filter(
    combination => not combination.blocs.is_empty()
  )
  tab.click("To {goal.name}")
  if listed.size > 8 { tab.click("Show all {listed.size}") }
  expect tab.texts(css("#coalitions .partners"))
    == listed.map(found => found.blocs.map(bloc => "{bloc.name} {bloc.seats}").join(" "))
  if goal == :pass {
    expect briefing.write(chamber).contains("\nSmallest combinations") == not listed.is_empty()
  }

  last = listed.last() else return
  tab.click("Try {last.blocs.map(bloc => bloc.name).join(" + ")}")
  expect tab.attribute(css(".verdict"), "data-tone") == if goal == :pass { "won" } else { "lost" }
  tab.click("Undo")
}

fn check_page(chamber: Chamber) {
  tab = open_with(chamber)
  check_verdict(tab, chamber)
  check_powers(tab, chamber)
  for goal in Goal.all { check_combinations(tab, chamber, goal) }
}

test "the page and the briefing give the rules' answers" (drawn: Drawn) with test_tabs {
  var chamber = drawn.chamber()
  if chamber.blocs.is_empty() { chamber.add("Alone", 1, :undecided) }
  check_page(chamber)
}

test "the page and the briefing give the rules' answers in cases that are rarely generated"
    with test_tabs {
  var voters_only = chamber_of(Rules { quorum: 13, abstainers_make_quorum: false }, 9, 1, [3])
  voters_only.add("Neutrals", 5, :abstaining)
  chair = Rules { tie: :chair_undeclared, quorum: 1 }
  check_page(
    each(
      voters_only,  // This would be certain to pass if abstainers made the quorum.
      chamber_of(Rules { quorum: 11 }, 1, 9, [2]),  // It can't pass.
      chamber_of(chair, 5, 5, []),
      chamber_of(chair, 4, 5, [1]),         // It's open, but no combination passes it.
      chamber_of(Rules {}, 5, 4, [1]),      // One vote settles it.
      chamber_of(Rules {}, 9, 5, [10, 1]),  // The single member can't matter.
      chamber_of(Rules {}, 5, 5, [1, 1, 1, 1, 1]),
    )
  )
}

test "the page says that only the quorum is in doubt when its counts are all 0" with test_tabs {
  (blocs, ayes) = (each(9, 12, 13), each(15, 40))
  tab = open_with(chamber_of(Rules { quorum: ayes + 15 }, ayes, 10, List.filled(blocs, 1)))
  counts = tab.texts(css("#power .meter"))
  expect text_of(tab, "#power").contains("only the loss of the quorum can")
    == (not counts.is_empty() and counts.all(count => count.starts_with("0 of ")))
}

fn answers(tab: BrowserTab) -> List<Text> {
  var shown = tab.texts(css(".result, .figures, .missed, .label:has(.sway), #power tbody tr"))
  shown.push(tab.attribute(css(".verdict"), "data-tone") else panic("a verdict has a tone"))
  shown.push(text_of(tab, ".quorum").replace(" if leanings hold", ""))
  for goal in Goal.all {
    tab.click("To {goal.name}")
    shown.push(text_of(tab, "#coalitions .answer").replace(", so long as leanings hold", ""))
  }

  shown
}

test "the switch shows what moving the leaning blocs would, and moves none" (drawn: Drawn)
    with test_tabs {
  var chamber = drawn.chamber()
  chamber.add("Waverers", 2, :leaning_for)
  moved = open_with(with_leaners_moved(chamber))
  expected = answers(moved)
  moved.close()

  tab = open_with(chamber)
  (columns, stored) = (totals(tab), tab.stored(:local, "chamber"))
  tab.click(leanings_switch)
  expect answers(tab) == expected
  expect briefing.write(chamber, :leanings).contains("\n{text_of(tab, ".quorum")}\n")
  expect totals(tab) == columns and tab.stored(:local, "chamber") == stored
}
