import test_tabs { open_tab, role }
import ../rules/fixtures { chamber_of }
import ../rules/voting { Rules }
import ../steps { cards, choose, open_with, starting_totals, text_of, totals }

with test_tabs

test "rebels split off to the other side, and rejoin, in a chamber of the same size" {
  tab = open_tab("/")
  choose(tab, "Labour Union", "Split off rebels…")
  tab.type("Members", "8")
  expect text_of(tab, "#split-preview") == "Labour Union keeps 42 of its 50 seats."
  tab.click("Split")
  expect cards(tab, :firmly_for) == ["Labour Union 42", "Greens 11"]
  expect cards(tab, :firmly_against)
    == ["National Party 45", "Heritage 12", "Labour Union rebels 8"]
  expect text_of(tab, "#chamber") == "Assembly of Valmere, 160 seats"

  choose(tab, "Labour Union rebels", "Rejoin Labour Union")
  expect cards(tab, :firmly_for) == ["Labour Union 50", "Greens 11"]
  expect totals(tab) == starting_totals
}

test "a second group of abstainers gets a name of its own" {
  tab = open_tab("/")
  for members in ["2", "3"] {
    choose(tab, "Heritage", "Split off abstainers…")
    tab.type("Members, by slider", members)
    tab.click("Split")
  }

  expect cards(tab, :abstaining)
    == ["Speaker's panel 2", "Heritage abstainers 2", "Heritage abstainers (2) 3"]
  expect totals(tab) == "61 9 21 7 52 7 3"
}

test "a whole bloc can't split off from itself" {
  tab = open_tab("/")
  choose(tab, "Islanders", "Split off rebels…")
  tab.type("Members", each("3", "4"))
  expect text_of(tab, "#split-preview") == "Up to 2 can split off."
  tab.click("Split")
  expect text_of(tab, "dialog [role=alert]") == "At least one member has to stay in the bloc."
  expect totals(tab) == starting_totals
}

test "a single member can't be split" {
  tab = open_with(chamber_of(Rules {}, 1, 2, []))
  tab.click("Options for Ayes")
  expect tab.is_disabled("Split off rebels…") and tab.is_disabled("Split off abstainers…")
}

test "rebels can't rejoin a bloc that has gone" {
  tab = open_tab("/")
  choose(tab, "Greens", "Split off rebels…")
  tab.click("Split")
  choose(tab, "Greens", "Remove")
  tab.click("Options for Greens rebels")
  expect tab.is_visible("Edit…") and not tab.is_visible("Rejoin Greens")
}

test "rebels from a bloc that's against start out for" {
  tab = open_tab("/")
  choose(tab, "Heritage", "Split off rebels…")
  tab.click("Split")
  expect totals(tab) == "62 9 21 7 56 2 3"
}

test "rebels who have split again, moved and been joined can still rejoin" {
  tab = open_tab("/")
  choose(tab, "Greens", "Split off rebels…")
  tab.type("Members", "5")
  tab.type("Name", "Deep Greens")
  tab.click("Split")
  choose(tab, "Deep Greens", "Split off abstainers…")
  tab.click("Split")
  choose(tab, "Deep Greens", "Move to")
  tab.click(role(:menuitemradio, "Absent"))
  choose(tab, "Deep Greens abstainers", "Rejoin Deep Greens")
  expect cards(tab, :absent) == ["On leave 3", "Deep Greens 5"]

  choose(tab, "Deep Greens", "Rejoin Greens")
  expect cards(tab, :firmly_for) == ["Labour Union 50", "Greens 11"]
  expect totals(tab) == starting_totals
}

test "rebels need a name of their own" {
  tab = open_tab("/")
  choose(tab, "Greens", "Split off rebels…")
  tab.type("Name", " greens ")
  tab.click("Split")
  expect text_of(tab, "dialog [role=alert]") == "There's already a bloc called Greens."
  expect totals(tab) == starting_totals
}

test "the name that's offered for rebels is never too long to use" {
  var chamber = chamber_of(Rules {}, 1, 2, [])
  chamber.add("x".repeat(58), 5, :absent)
  tab = open_with(chamber)
  choose(tab, "x".repeat(58), "Split off rebels…")
  tab.click("Split")
  expect totals(tab) == "2 0 0 0 2 0 4"
}
