import test_tabs { css, open_tab }
import ../rules/fixtures { chamber_of }
import ../rules/voting { Rules }
import ../steps { open_with, text_of, totals }

with test_tabs

// The uncommitted have 12, 9, 7, 6 and 3 seats.
test "the combinations that reach 17 for, and 21 against, with no bloc to spare" {
  tab = open_tab("/")
  expect text_of(tab, "#coalitions p")
    == "With 17 more votes in favour it passes, whatever the rest do."
  expect tab.texts(css("#coalitions li")) == [
    "Centre Party 12 Farmers' List 6 18 seats Try",
    "Centre Party 12 Liberal Reform 7 19 seats Try",
    "Centre Party 12 Coastal League 9 21 seats Try",
    "Coastal League 9 Farmers' List 6 Islanders 3 18 seats Try",
    "Coastal League 9 Liberal Reform 7 Islanders 3 19 seats Try",
    "Coastal League 9 Liberal Reform 7 Farmers' List 6 22 seats Try",
  ]

  tab.click("To block")
  expect text_of(tab, "#coalitions p")
    == "With 21 more votes against it is stopped, whatever the rest do."
  expect text_of(tab, "#coalitions b")
    == "12 | 9 | 12 | 6 | 3 | 12 | 7 | 3 | 9 | 7 | 6 | 12 | 7 | 6"
}

test "trying a combination settles the vote, in one step that can be undone" {
  tab = open_tab("/")
  tab.click("Try Centre Party + Farmers' List")
  expect totals(tab) == "79 9 3 7 57 2 3" and text_of(tab, ".verdict h2") == "Certain to pass"
  expect text_of(tab, "#coalitions p") == "The motion already has all the votes it needs."
  tab.click("To block")
  expect text_of(tab, "#coalitions p")
    == "No combination can be sure of stopping the motion by voting against."

  tab.click("Undo")
  tab.click("Try Centre Party + Coastal League")
  expect totals(tab) == "61 0 9 7 78 2 3"
    and text_of(tab, ".verdict h2") == "Certain to be defeated"
  expect text_of(tab, "#coalitions p") == "The motion is already stopped."
}

test "a long list of combinations shows eight, until all are asked for" {
  tab = open_with(chamber_of(Rules {}, 5, 5, List.filled(5, 1)))
  expect tab.count(css("#coalitions li")) == 8
  tab.click("Show all 10")
  expect tab.count(css("#coalitions li")) == 10
}

test "with too many blocs to list, the votes needed are still given" {
  tab = open_with(chamber_of(Rules {}, 5, 5, List.filled(13, 1)))
  expect tab.texts(css("#coalitions p")) == [
    "With 7 more votes in favour it passes, whatever the rest do.",
    "13 blocs are uncommitted, and this is worked out for up to 12. Place or join some of them.",
  ]
}

test "pointing at a combination picks out its blocs" {
  tab = open_tab("/")
  tab.hover(css("#coalitions li:first-child"))
  expect text_of(tab, ".bloc.lit .name") == "Centre Party | Farmers' List"
  expect text_of(tab, "figcaption") == "18 in 2 blocs"
}
