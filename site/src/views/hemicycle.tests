import test_tabs { BrowserTab, css, open_tab }
import ../steps { drag, text_of }

with test_tabs

// The dots of the bloc that sits at this place, counting from 1 on the left.
fn bench(tab: BrowserTab, place: Int) -> Text {
  path = css(".hemicycle path:nth-child({place})")
  drawn = (tab.attribute(path, "d") else "").bytes.count(byte => byte == 'M')
  "{drawn} {tab.attribute(path, "data-stance") else ""}"
}

test "each bloc has a dot for each seat, and changes place with its stance" {
  tab = open_tab("/")
  expect tab.count(css(".hemicycle path")) == 11
  expect [1, 3, 4, 8, 11].map(place => bench(tab, place))
    == ["50 firmly_for", "9 leaning_for", "12 undecided", "45 firmly_against", "3 absent"]
  expect text_of(tab, "figcaption") == "61–57 37 uncommitted"
  drag(tab, "Heritage", :leaning_for)
  expect tab.count(css(".hemicycle [data-stance=leaning_for]")) == 2
  expect bench(tab, 9) == "45 firmly_against"
  tab.hover(css("h1"))
  expect text_of(tab, "figcaption") == "61–45 49 uncommitted"
}

test "pointing at a card picks out its seats" {
  tab = open_tab("/")
  tab.hover(css(".bloc .name", text: "Centre Party"))
  expect text_of(tab, "figcaption") == "12 Centre Party"
  expect tab.count(css("path.lit")) == 1 and tab.count(css("path.lit:nth-child(4)")) == 1
  tab.hover(css("h1"))
  expect tab.count(css("path.lit")) == 0
}
