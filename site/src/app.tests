import test_tabs { css, open_blank_tab, open_tab, role }
import ./steps { cards, choose, drag, starting_totals, totals }

with test_tabs

test "the first chamber's blocs are sorted from for to against" {
  tab = open_tab("/")
  expect tab.texts(css(".column h3"))
    == ["For", "Leaning for", "Undecided", "Leaning against", "Against", "Abstaining", "Absent"]
  expect totals(tab) == starting_totals
  expect cards(tab, :undecided) == ["Centre Party 12", "Farmers' List 6", "Islanders 3"]
}

test "a drag is saved, and can be undone and redone" {
  tab = open_tab("/")
  expect tab.is_disabled("Undo")
  drag(tab, "Centre Party", :absent)
  expect totals(tab) == "61 9 9 7 57 2 15"
  tab.click("Undo")
  expect totals(tab) == starting_totals and tab.is_disabled("Undo")
  tab.click("Redo")
  tab.reload()
  expect totals(tab) == "61 9 9 7 57 2 15"
}

test "a drag that's called off changes nothing" {
  tab = open_tab("/")
  tab.hover(css(".name", text: "Greens"))
  tab.pointer_down()
  tab.point_at(css("#column-firmly_against ul"), 40.0, 20.0)
  tab.press("escape")
  tab.pointer_up()
  expect totals(tab) == starting_totals and tab.is_disabled("Undo")
}

test "a bloc can be moved by the keys" {
  tab = open_tab("/")
  tab.press_in("Move Coastal League", "space")
  tab.press("left")
  tab.press("space")
  expect totals(tab) == "70 0 21 7 57 2 3"
  expect cards(tab, :firmly_for) == ["Coastal League 9", "Labour Union 50", "Greens 11"]
}

test "two tabs share a chamber, and Undo in one can't erase the other's work" {
  (first, second) = (open_tab("/"), open_tab("/"))
  drag(first, "Islanders", :firmly_for)
  drag(second, "Heritage", :absent)
  expect totals(first) == "64 9 18 7 45 2 15" and first.is_disabled("Undo")
}

test "the keys undo and redo, but not behind a form" {
  tab = open_tab("/")
  choose(tab, "Greens", "Remove")
  tab.press("ctrl+z")
  expect totals(tab) == starting_totals
  tab.press("ctrl+shift+z")
  tab.click("Add a bloc")
  tab.press_in("Cancel", "ctrl+z")
  expect totals(tab) == "50 9 21 7 57 2 3"
}

test "a bloc that's removed while it's held can't be dropped" {
  (first, second) = (open_tab("/"), open_tab("/"))
  first.press_in("Move Coastal League", "space")
  first.press("left")
  choose(second, "Coastal League", "Remove")
  first.press("space")
  expect totals(first) == "61 0 21 7 57 2 3"
}

test "a saved chamber that can't be read is replaced by an example, with a warning" {
  tab = open_blank_tab()
  tab.store(:local, "chamber", "\{ damaged")
  tab.visit("/")
  expect tab.texts(role(:alert)) == ["The saved chamber couldn't be read, so this is an example."]
  expect totals(tab) == starting_totals
}

test "the board goes on working when the browser can't save it" {
  tab = open_tab("/")
  tab.set_storage_full(true)
  choose(tab, "Greens", "Remove")
  expect totals(tab) == "50 9 21 7 57 2 3"
}

test "the page fits a phone and a tablet" {
  tab = open_tab("/")
  tab.resize(each(340, 390, 700, 1024), 800)
  expect not tab.overflows_horizontally(css("html"))
  tab.click("Edit the motion and rules")
  expect not tab.overflows_horizontally(css("dialog"))
}

test "the page fits a small phone, whose buttons are larger for a finger" {
  tab = open_blank_tab()
  tab.add_touch_screen()
  tab.resize(each(340, 360, 385), 800)
  tab.visit("/")
  expect not tab.overflows_horizontally(css("html"))
}

test "a phone repeats the verdict over the board" {
  tab = open_tab("/")
  expect tab.texts(css(".ticker")).is_empty()
  tab.resize(390, 800)
  choose(tab, "Labour Union", "Remove")
  expect tab.texts(css(".ticker")) == ["Cannot pass"]
}

test "random use never breaks the page" {
  set_time_limit(2m)
  open_tab("/").run_random_steps(80)
}
