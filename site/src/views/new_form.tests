import json
import test_tabs { BrowserTab, css, open_tab, role }
import ../rules/voting { Rules }
import ../steps { cards, chamber_of, open_file, open_with, text_of }

with test_tabs

fn form_with(list: Str) -> BrowserTab {
  tab = open_tab("/")
  tab.click("New chamber")
  tab.type(css("#list"), list)
  tab
}

test "a table with a total gives the chamber that it lists, whether typed or opened" {
  table = "Labour, 48, for\nTories, 40, against\nTotal, 88"
  is_typed = each(true, false)
  tab = if is_typed { form_with(table) } else { open_tab("/") }
  if not is_typed { open_file(tab, "table.csv", table) }
  expect tab.has_text(css("#list-preview"), "88 seats in 2 blocs.")
  tab.click("Start")
  expect text_of(tab, ".verdict h2") == "Certain to pass"
  expect tab.texts(css(".result")) == List.filled(3, Text("48–40 Passes"))
}

test "a saved chamber isn't a list, so it keeps a bloc whatever that's called" {
  var chamber = chamber_of(Rules {}, 48, 40, [])
  chamber.add("Total", 88, :undecided)
  from_file = open_tab("/", browser: "office")
  open_file(from_file, "saved.json", json.encode(chamber))
  for tab in [from_file, open_with(chamber)] { expect cards(tab, :undecided) == ["Total 88"] }
}

test "a heading doesn't leave a settled vote open" {
  tab = form_with("Name\nAnn,,for\nBob,,for\nCy,,against")
  tab.click("Start")
  expect text_of(tab, "#chamber") == "3 seats" and text_of(tab, ".verdict h2") == "Certain to pass"
  expect tab.texts(css(".result")) == List.filled(3, Text("2–1 Passes"))
}
