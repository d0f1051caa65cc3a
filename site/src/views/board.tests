import test_tabs { css, open_tab }
import ../steps { cards, choose, drag, starting_totals, totals }

with test_tabs

test "the first chamber's blocs are sorted from for to against" {
  tab = open_tab("/")
  expect tab.texts(css(".column h3"))
    == ["For", "Leaning for", "Undecided", "Leaning against", "Against", "Abstaining", "Absent"]
  expect totals(tab) == starting_totals
  expect cards(tab, :undecided) == ["Centre Party 12", "Farmers' List 6", "Islanders 3"]
}

test "a drag is saved, and can be undone and redone" {
  tab = open_tab("/")
  expect tab.is_disabled("Undo")
  drag(tab, "Centre Party", :absent)
  expect totals(tab) == "61 9 9 7 57 2 15"
  tab.click("Undo")
  expect totals(tab) == starting_totals and tab.is_disabled("Undo")
  tab.click("Redo")
  tab.reload()
  expect totals(tab) == "61 9 9 7 57 2 15"
}

test "a drag that's called off changes nothing" {
  tab = open_tab("/")
  tab.hover(css(".name", text: "Greens"))
  tab.pointer_down()
  tab.point_at(css("#column-firmly_against ul"), 40.0, 20.0)
  tab.press("escape")
  tab.pointer_up()
  expect totals(tab) == starting_totals and tab.is_disabled("Undo")
}

test "a bloc can be moved by the keys" {
  tab = open_tab("/")
  tab.press_in("Move Coastal League", "space")
  tab.press("left")
  tab.press("space")
  expect totals(tab) == "70 0 21 7 57 2 3"
  expect cards(tab, :firmly_for) == ["Coastal League 9", "Labour Union 50", "Greens 11"]
}

test "a bloc that's removed while it's held can't be dropped" {
  (first, second) = (open_tab("/"), open_tab("/"))
  first.press_in("Move Coastal League", "space")
  first.press("left")
  choose(second, "Coastal League", "Remove")
  first.press("space")
  expect totals(first) == "61 0 21 7 57 2 3"
}

test "a phone repeats the verdict over the board" {
  tab = open_tab("/")
  expect tab.texts(css(".ticker")).is_empty()
  tab.resize(390, 800)
  choose(tab, "Labour Union", "Remove")
  expect tab.texts(css(".ticker")) == ["Cannot pass"]
}
