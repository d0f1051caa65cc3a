import test_tabs { css, open_tab }
import ../steps { text_of }

with test_tabs

test "an example takes the board's place, and Undo brings the last chamber back" {
  tab = open_tab("/")
  tab.click("Examples")
  tab.click("A tie and the casting vote")
  expect text_of(tab, "#chamber") == "Eastwick Town Council, 14 seats"
  expect text_of(tab, ".result") == "9–5 Passes | 6–6 Chair decides | 5–9 Defeated"
  tab.click("Undo")
  expect text_of(tab, "#chamber") == "Assembly of Valmere, 160 seats"
}

// Of 120 seats, 61 are a majority. Two thirds is 67 of 100 votes, and 56 of 84.
test "the example of a double majority shows each of its tests being missed" {
  tab = open_tab("/")
  tab.click("Examples")
  tab.click("A double majority")
  expect text_of(tab, "#rules").ends_with("more than half of all seats, which comes to 61 present.")
  expect text_of(tab, ".result") == "78–22 Passes | 58–26 Defeated | 52–48 Defeated"
  expect tab.texts(css(".missed")) == [
    "Missed: more than half of all seats (61 needed).",
    "Missed: at least two thirds of the votes cast (67 needed); more than half of all seats (61 needed).",
  ]
  tab.click("Edit the motion and rules")
  expect text_of(tab, ".presets [aria-pressed=true]") == "Double majority"
}
