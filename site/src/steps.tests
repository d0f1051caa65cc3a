// Steps and questions that the page tests share.
import json
import test_tabs { BrowserTab, css, open_blank_tab }
import ./rules/chamber { Chamber, Stance }
import ./rules/drawn { at_least, more_than }
import ./rules/voting { Rules, Share }

// A column's cards, each as its name and its seats.
pub fn cards(tab: BrowserTab, stance: Stance) -> List<Text> {
  seats = tab.texts(css("#column-{stance.name} .seats"))
  names = tab.texts(css("#column-{stance.name} .name"))
  List.filled_by(names.size, at => "{names[at]} {seats[at]}")
}

// The seats in each column, in the board's order.
pub fn totals(tab: BrowserTab) -> Text { tab.texts(css(".column .total")).join(" ") }

pub fn drag(tab: BrowserTab, bloc: Str, to: Stance) {
  tab.drag(css(".bloc .name", text: bloc), css("#column-{to.name} ul"))
}

pub fn open_with(chamber: Chamber) -> BrowserTab {
  tab = open_blank_tab()
  tab.store(:local, "chamber", json.encode(chamber))
  tab.visit("/")
  tab
}

// A chamber whose blocs are called Ayes, Noes, Bloc 1, Bloc 2 and so on.
pub fn chamber_of(rules: Rules, ayes: Int, noes: Int, undecided: [Int]) -> Chamber {
  var chamber = Chamber("Senate", "The motion", rules)
  chamber.add("Ayes", ayes, :firmly_for)
  chamber.add("Noes", noes, :firmly_against)
  for at, seats in undecided { chamber.add("Bloc {at + 1}", seats, :undecided) }
  chamber
}

// The same, with a bloc called Away.
pub fn with_absent(take chamber: Chamber, absent: Int) -> Chamber {
  chamber.add("Away", absent, :absent)
  chamber
}

// The same, with blocs called Leaning for 1, Leaning against 1 and so on.
pub fn with_leaners(take chamber: Chamber, toward: [Int], against: [Int]) -> Chamber {
  for at, seats in toward { chamber.add("Leaning for {at + 1}", seats, :leaning_for) }
  for at, seats in against {
    chamber.add("Leaning against {at + 1}", seats, :leaning_against)
  }

  chamber
}

pub const leanings_switch = "Count the leanings"

pub const double_majority = Rules {
  share: Share { numerator: 2, denominator: 3 },
  tie: :carries,
  conditions: [:share(more_than(1, 2), :all_seats)],
}

pub const three_conditions = Rules {
  conditions: [
    :share(at_least(3, 5), :members_present),
    :share(at_least(1, 2), :all_seats),
    :votes(65),
  ],
}

pub fn text_of(tab: BrowserTab, selector: Str) -> Text { tab.texts(css(selector)).join(" | ") }

// Picks an item from a bloc's menu.
pub fn choose(tab: BrowserTab, bloc: Str, item: Str) {
  tab.click("Options for {bloc}")
  tab.click(item)
}

pub fn open_file(tab: BrowserTab, name: Str, bytes: [u8]) {
  tab.add_file(name, "text/plain", bytes)
  tab.type(css("input[type=file]"), name)
}
