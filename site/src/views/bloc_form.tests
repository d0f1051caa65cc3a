import test_tabs { css, open_tab, role }
import ../rules/chamber { Chamber }
import ../steps { cards, choose, open_with, starting_totals, text_of, totals }

with test_tabs

test "an empty chamber gives no verdict until a bloc is added" {
  tab = open_with(Chamber("Senate"))
  expect tab.count(css(".verdict")) == 0 and tab.is_visible("The chamber is empty")
  tab.click("Add a bloc")
  tab.type("Name", "  Whigs ")
  tab.type("Seats", "1")
  tab.type("Stance", "For")
  tab.click("Add")
  expect cards(tab, :firmly_for) == ["Whigs 1"] and tab.count(role(:dialog)) == 0
  expect text_of(tab, "#chamber") == "Senate, 1 seat"
  expect text_of(tab, ".verdict h2") == "Certain to pass"
}

test "a mistake in the form is explained, and changes nothing" {
  (name, seats, expected) = each(
    (" ", "5", "Give the bloc a name."),
    ("GREENS", "5", "There's already a bloc called Greens."),
    ("Whigs", "", "Say how many seats the bloc has."),
    ("Whigs", "9841", "A chamber can have at most 10,000 seats."),
  )
  tab = open_tab("/")
  tab.click("Add a bloc")
  tab.type("Name", name)
  tab.type("Seats", seats)
  tab.click("Add")
  expect text_of(tab, "dialog [role=alert]") == expected
  tab.click("Cancel")
  expect totals(tab) == starting_totals and tab.is_disabled("Undo")
}

test "seats that aren't a whole number above zero aren't taken" {
  tab = open_tab("/")
  choose(tab, "Greens", "Edit…")
  tab.type("Seats", each("0", "-3", "2.5", "many"))
  tab.click("Save")
  expect tab.count(role(:dialog)) == 1 and totals(tab) == starting_totals
}

test "a bloc is edited under its own name, moved from its menu and removed" {
  tab = open_tab("/")
  choose(tab, "Greens", "Edit…")
  expect tab.value("Name") == "Greens" and tab.value("Seats") == "11"
  tab.type("Seats", "14")
  tab.click("Save")
  expect cards(tab, :firmly_for) == ["Labour Union 50", "Greens 14"]

  choose(tab, "Greens", "Move to")
  tab.click(role(:menuitemradio, "Abstaining"))
  expect totals(tab) == "50 9 21 7 57 16 3" and tab.is_focused("Options for Greens")

  choose(tab, "Greens", "Remove")
  expect text_of(tab, "#chamber") == "Assembly of Valmere, 149 seats"
  expect tab.is_visible("Removed Greens and its 14 seats.")
}

test "the focus follows a bloc that's edited into another column" {
  tab = open_tab("/")
  choose(tab, "Greens", "Edit…")
  tab.type("Stance", "Absent")
  tab.press_in("Save", "enter")
  expect tab.is_focused("Options for Greens")
}
