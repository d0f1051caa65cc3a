// Steps and questions that the page tests share.
import json
import test_tabs { BrowserTab, css, open_blank_tab }
import ./rules/chamber { Chamber, Stance }

// A column's cards, each as its name and its seats.
pub fn cards(tab: BrowserTab, stance: Stance) -> List<Text> {
  seats = tab.texts(css("#column-{stance.name} .seats"))
  names = tab.texts(css("#column-{stance.name} .name"))
  List.filled_by(names.size, at => "{names[at]} {seats[at]}")
}

// The seats in each column, in the board's order.
pub fn totals(tab: BrowserTab) -> Text { tab.texts(css(".column .total")).join(" ") }

// Those of the first example, which is what a new tab shows.
pub const starting_totals = "61 9 21 7 57 2 3"

pub fn drag(tab: BrowserTab, bloc: Str, to: Stance) {
  tab.drag(css(".bloc .name", text: bloc), css("#column-{to.name} ul"))
}

pub fn open_with(chamber: Chamber) -> BrowserTab {
  tab = open_blank_tab()
  tab.store(:local, "chamber", json.encode(chamber))
  tab.visit("/")
  tab
}

pub const leanings_switch = "Count the leanings"

pub fn switched_on(tab: BrowserTab) -> BrowserTab {
  tab.click(leanings_switch)
  tab
}

pub fn text_of(tab: BrowserTab, selector: Str) -> Text { tab.texts(css(selector)).join(" | ") }

// Picks an item from a bloc's menu.
pub fn choose(tab: BrowserTab, bloc: Str, item: Str) {
  tab.click("Options for {bloc}")
  tab.click(item)
}

pub fn open_file(tab: BrowserTab, name: Str, bytes: [u8]) {
  tab.add_file(name, "text/plain", bytes)
  tab.type(css("input[type=file]"), name)
}
