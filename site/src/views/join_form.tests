import test_tabs { open_tab }
import ../steps { cards, choose, starting_totals, text_of, totals }

with test_tabs

test "a bloc that joins another takes its stance, and Undo parts them" {
  tab = open_tab("/")
  choose(tab, "Islanders", "Join another bloc…")
  tab.click("Join")
  expect text_of(tab, "dialog [role=alert]") == "Choose the bloc to join."

  tab.type("Bloc to join", "Coastal League")
  expect text_of(tab, "#join-preview") == "Coastal League will have 12 seats, under “Leaning for”."
  tab.click("Join")
  expect cards(tab, :leaning_for) == ["Coastal League 12"] and totals(tab) == "61 12 18 7 57 2 3"
  tab.click("Undo")
  expect totals(tab) == starting_totals
}
