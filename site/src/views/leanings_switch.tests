// The switch that counts the leanings, and how each part of the page follows it.
import test_tabs { css, open_blank_tab, open_tab }
import ../rules/fixtures { chamber_of, with_leaners }
import ../rules/voting { Members, Rules }
import ../samples { Sample }
import ../steps {
  cards, choose, drag, leanings_switch, open_with, starting_totals, switched_on, text_of, totals,
}

with test_tabs

test "the first chamber's prospects follow the switch, and its board doesn't" {
  tab = open_tab("/")
  (page, seats) = (text_of(tab, "main"), tab.count(css("path[data-stance^=leaning]")))
  tab.click(leanings_switch)
  expect text_of(tab, ".verdict")
    == "Still open With the leanings counted, 21 members are undecided. 8 more in favour would pass it. 14 more against would stop it."
  expect tab.texts(css(".scenarios li")) == [
    "Best case The undecided all vote for 78 to pass, 157 present 91–64 Passes",
    "If leanings hold The undecided abstain 68 to pass, 157 present 70–64 Passes",
    "Worst case The undecided all vote against 78 to pass, 157 present 70–85 Defeated",
  ]
  expect text_of(tab, ".quorum")
    == "Quorum assured. At least 136 will be present if leanings hold, of 81 required."

  expect totals(tab) == starting_totals and cards(tab, :leaning_for) == ["Coastal League 9"]
  expect seats == 2 and tab.count(css("path[data-stance^=leaning]")) == 2
  expect text_of(tab, "figcaption") == "61–57 37 uncommitted"
  tab.click(leanings_switch)
  expect text_of(tab, "main") == page
}

test "with the switch on, only the undecided are decisive, or in a combination" {
  tab = switched_on(open_tab("/"))
  expect tab.texts(css("#power tbody tr")) == [
    "Centre Party 12 3 of 4 15 of 16",
    "Farmers' List 6 1 of 4 7 of 16",
    "Islanders 3 1 of 4 3 of 16",
  ]
  expect text_of(tab, ".sway") == "Decisive 3 of 4 | Decisive 1 of 4 | Decisive 1 of 4"
  expect text_of(tab, "#coalitions p")
    == "With 8 more votes in favour it passes, whatever the rest do, so long as leanings hold."
  expect text_of(tab, ".partners") == "Centre Party 12 | Farmers' List 6 Islanders 3"
  tab.click("To block")
  expect text_of(tab, ".partners")
    == "Centre Party 12 Islanders 3 | Centre Party 12 Farmers' List 6"
}

test "the figures keep up with a drag, and the switch isn't a step for Undo" {
  tab = switched_on(open_tab("/"))
  expect tab.is_disabled("Undo")
  drag(tab, "Islanders", :leaning_for)
  expect totals(tab) == "61 12 18 7 57 2 3"
  expect text_of(tab, ".verdict").contains(" 5 more in favour")
  expect text_of(tab, ".label:has(.sway)")
    == "Centre Party 12 Decisive 1 of 2 | Farmers' List 6 Decisive 1 of 2"
  tab.click("Undo")
  expect totals(tab) == starting_totals and text_of(tab, ".verdict").contains(" 8 more in favour")
  expect tab.is_checked(leanings_switch) and tab.is_disabled("Undo")
  tab.click(leanings_switch)
  expect not tab.is_disabled("Redo")
}

test "the switch isn't saved, and belongs to its tab" {
  (tab, other) = (open_tab("/"), open_tab("/"))
  tab.click("Save to a file")
  tab.click(leanings_switch)
  tab.click("Save to a file")
  [off, on] = tab.downloads() else panic("two files are saved")
  expect off.body == on.body

  choose(other, "Islanders", "Remove")
  expect not other.is_checked(leanings_switch) and text_of(other, ".score").starts_with("95–57")
  expect tab.is_checked(leanings_switch) and text_of(tab, ".score").starts_with("88–64")
  tab.reload()
  expect not tab.is_checked(leanings_switch) and text_of(tab, "main") == text_of(other, "main")
}

test "with the switch on, Try moves only the blocs that it names" {
  tab = switched_on(open_tab("/"))
  tab.click("Try Centre Party")
  expect totals(tab) == "73 9 9 7 57 2 3"
  expect text_of(tab, ".verdict h2") == "Passes if leanings hold"
  expect text_of(tab, "#power p")
    == "Nobody. No undecided bloc can change whether the motion passes, so long as leanings hold."
  expect text_of(tab, "#coalitions p")
    == "The motion already has all the votes it needs, so long as leanings hold."
}

test "the switch stays on for the double majority example" {
  tab = switched_on(open_tab("/"))
  tab.click("Examples")
  tab.click(Sample.convention.label)
  expect text_of(tab, ".verdict")
    == "Still open With the leanings counted, 16 members are undecided. 9 more in favour would pass it. 8 more against would stop it."
  expect text_of(tab, ".result") == "74–26 Passes | 58–26 Defeated | 58–42 Defeated"
  expect text_of(tab, ".scenarios li:last-child .missed")
    == "Missed: at least two thirds of the votes cast (67 needed); more than half of all seats (61 needed)."
  expect text_of(tab, "#power td:is(:nth-child(1), :nth-child(3))")
    == "Guild Members | 2 of 2 | Northern List | 0 of 2"
}

test "with the switch on, leaning blocs don't use up the limit of 12" {
  chamber = chamber_of(Rules {}, 40, 40, [4, 3, 2])
  tab = open_with(with_leaners(chamber, List.filled(6, 1), List.filled(4, 1)))
  expect text_of(tab, "#power p").starts_with("13 blocs are uncommitted")
  expect tab.count(css(".partners")) == 0
  tab.click(leanings_switch)
  expect tab.texts(css("#power tbody tr"))
    == ["Bloc 1 4 3 of 4 13 of 16", "Bloc 2 3 1 of 4 9 of 16", "Bloc 3 2 1 of 4 7 of 16"]
  expect text_of(tab, ".partners") == "Bloc 1 4 | Bloc 2 3 Bloc 3 2"
}

test "with the switch on, the limits of 8 and 12 blocs apply to the undecided" {
  (undecided, meters) = each((8, 16), (9, 9), (12, 12), (13, 0))
  chamber = with_leaners(chamber_of(Rules {}, 5, 5, List.filled(undecided, 1)), [1], [1])
  tab = switched_on(open_with(chamber))
  expect tab.count(css("#power .meter")) == meters
  too_many =
    "13 blocs are undecided, and this is worked out for up to 12. Place or join some of them."
  expect tab.count(css(".findings p", text: too_many)) == if undecided == 13 { 2 } else { 0 }
}

test "a result that the leaners can't change is certain with the switch on or off" {
  tab = open_with(with_leaners(chamber_of(Rules {}, 60, 20, [5]), [], [5]))
  certain =
    "Certain to pass Nothing that the 10 members still uncommitted can do would change that."
  expect text_of(tab, ".verdict") == certain and text_of(tab, ".score") == "70–20 | 60–25 | 60–30"
  tab.click(leanings_switch)
  expect text_of(tab, ".verdict") == certain and text_of(tab, ".score") == "65–25 | 60–25 | 60–30"
}

test "a result that the leaners could change isn't called certain" {
  unmoved = "Nothing that the 2 members still undecided can do would change that."
  caveat = "The 5 members only leaning may yet do otherwise."
  (chamber, expected) = each(
    (
      with_leaners(chamber_of(Rules {}, 10, 10, [2]), [5], []),
      "Passes if leanings hold {unmoved} {caveat}",
    ),
    (
      with_leaners(chamber_of(Rules {}, 10, 10, [2]), [], [5]),
      "Defeated if leanings hold {unmoved} {caveat}",
    ),
    (
      with_leaners(chamber_of(Rules { tie: :chair_undeclared }, 10, 11, []), [3], [2]),
      "Chair decides if leanings hold The vote is tied. Nobody is undecided. {caveat}",
    ),
    (
      with_leaners(chamber_of(Rules { quorum: 26 }, 10, 10, [2]), [], [5]),
      "Cannot pass if leanings hold It's defeated if there's a quorum, even with every undecided member for it. {caveat}",
    ),
    (
      with_leaners(chamber_of(Rules { quorum: 25 }, 1, 20, [2]), [5], []),
      "Defeated if leanings hold {unmoved} It can't pass even if leanings don't hold.",
    ),
  )
  expect text_of(switched_on(open_with(chamber)), ".verdict") == expected
}

test "the switch works from the keyboard, and Undo's keys still do" {
  tab = open_tab("/")
  choose(tab, "Greens", "Remove")
  tab.press_in("Add a bloc", "shift+tab")
  tab.press("space")
  expect tab.is_checked(leanings_switch) and tab.is_focused(leanings_switch)
  tab.press("ctrl+z")
  expect text_of(tab, ".score") == "91–64 | 70–64 | 70–85"
}

test "the switch works on a phone, where the verdict is repeated with its proviso" {
  tab = open_blank_tab()
  tab.add_touch_screen()
  tab.resize(each(340, 390), 800)
  tab.visit("/")
  tab.tap(leanings_switch)
  choose(tab, "Heritage", "Remove")
  choose(tab, "Centre Party", "Remove")
  expect text_of(tab, ".ticker") == "Passes if leanings hold"
  expect not tab.overflows_horizontally(css("html"))
}

test "the switch puts out the spotlight on a combination that it takes away" {
  tab = open_tab("/")
  tab.focus(leanings_switch)
  tab.hover(css("#coalitions li:last-child"))
  expect tab.count(css(".bloc.lit")) == 3
  tab.press("space")
  expect tab.count(css(".bloc.lit")) == 0
}
