// Steps and questions that the page tests share.
import test_tabs { BrowserTab, css }
import ./rules/chamber { Stance }

// A column's cards, each as its name and its seats.
pub fn cards(tab: BrowserTab, stance: Stance) -> List<Text> {
  seats = tab.texts(css("#column-{stance.name} .seats"))
  names = tab.texts(css("#column-{stance.name} .name"))
  List.filled_by(names.size, at => "{names[at]} {seats[at]}")
}

// The seats in each column, in the board's order.
pub fn totals(tab: BrowserTab) -> Text { tab.texts(css(".column .total")).join(" ") }

pub fn drag(tab: BrowserTab, bloc: Str, to: Stance) {
  tab.drag(css(".bloc .name", text: bloc), css("#column-{to.name} ul"))
}
