import test_tabs { css, open_tab }
import ../rules/fixtures { chamber_of }
import ../rules/voting { Rules }
import ../steps { choose, open_with, text_of }

with test_tabs

// The motion needs 17 of the uncommitted. The Centre Party's 12 decide it when the others bring 5
// to 16, which 10 of their 16 line-ups do. The last column was worked out by a separate script.
test "the first chamber's blocs are ranked by seats, with their counts" {
  tab = open_tab("/")
  expect tab.texts(css("#power tbody tr")) == [
    "Centre Party 12 10 of 16 190 of 256",
    "Coastal League 9 6 of 16 138 of 256",
    "Liberal Reform 7 4 of 16 116 of 256",
    "Farmers' List 6 4 of 16 92 of 256",
    "Islanders 3 2 of 16 42 of 256",
  ]
  expect text_of(tab, "#column-undecided .sway")
    == "Decisive 10 of 16 | Decisive 4 of 16 | Decisive 2 of 16"
}

test "a bar is as long as its share of the line-ups" {
  tab = open_tab("/")
  well = tab.bounding_box(css("#power tbody tr:first-child td:nth-child(3) .well"))
  bar = tab.bounding_box(css("#power tbody tr:first-child td:nth-child(3) .well span"))
  expect (bar.width / well.width * 16.0).round() == 10.0
}

test "a bloc that can only break the quorum shows in the last column" {
  tab = open_with(chamber_of(Rules { quorum: 75 }, 60, 10, [30]))
  expect text_of(tab, "#power tbody tr") == "Bloc 1 30 0 of 1 1 of 1"
  expect text_of(tab, ".sway") == "Can still matter"
}

test "nobody is decisive once the vote is settled" {
  tab = open_with(chamber_of(Rules {}, 60, 10, [30]))
  expect text_of(tab, "#power p")
    == "Nobody. No uncommitted bloc can change whether the motion passes."
  expect tab.count(css(".sway")) == 0
}

// One of twelve single votes breaks a tie when exactly six of the other eleven are for.
test "thirteen blocs are too many, until one is placed" {
  tab = open_with(chamber_of(Rules {}, 5, 5, List.filled(13, 1)))
  expect text_of(tab, "#power p")
    == "13 blocs are uncommitted, and this is worked out for up to 12. Place or join some of them."
  choose(tab, "Bloc 13", "Remove")
  expect tab.count(css("#power tbody tr")) == 12
  expect tab.texts(css("#power .meter")) == List.filled(12, Text("462 of 2,048"))
}

test "sitting out is counted once only eight blocs are uncommitted" {
  tab = open_with(chamber_of(Rules {}, 5, 5, List.filled(9, 1)))
  expect text_of(tab, "#power tbody tr:first-child") == "Bloc 1 1 70 of 256"
  expect tab.count(css("#power th")) == 3
  choose(tab, "Bloc 9", "Remove")

  // One vote matters when the other seven are level or one ahead: 3,432 ways and 3,003.
  expect text_of(tab, "#power tbody tr:first-child") == "Bloc 1 1 35 of 128 6,435 of 16,384"
}

test "the table can be sorted by how often a bloc is decisive" {
  tab = open_tab("/")
  tab.click("Or sitting it out")
  expect text_of(tab, "#power .who")
    == "Islanders | Farmers' List | Liberal Reform | Coastal League | Centre Party"
}
