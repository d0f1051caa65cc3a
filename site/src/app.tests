import test_tabs { css, open_blank_tab, open_tab }
import ./steps { choose, starting_totals, totals }

with test_tabs

test "the keys undo and redo, but not behind a form" {
  tab = open_tab("/")
  choose(tab, "Greens", "Remove")
  tab.press("ctrl+z")
  expect totals(tab) == starting_totals
  tab.press("ctrl+shift+z")
  tab.click("Add a bloc")
  tab.press_in("Cancel", "ctrl+z")
  expect totals(tab) == "50 9 21 7 57 2 3"
}

test "the page fits a phone and a tablet" {
  tab = open_tab("/")
  tab.resize(each(340, 390, 700, 1024), 800)
  expect not tab.overflows_horizontally(css("html"))
  tab.click("Edit the motion and rules")
  expect not tab.overflows_horizontally(css("dialog"))
}

test "the page fits a small phone, whose buttons are larger for a finger" {
  tab = open_blank_tab()
  tab.add_touch_screen()
  tab.resize(each(340, 360, 385), 800)
  tab.visit("/")
  expect not tab.overflows_horizontally(css("html"))
}

test "random use never breaks the page" {
  set_time_limit(2m)
  open_tab("/").run_random_steps(80)
}
