import test_tabs { BrowserTab, css, open_tab, role }
import ../rules/chamber { Stance }
import ../steps { cards, open_file, starting_totals, text_of, totals }

with test_tabs

fn form_with(list: Str) -> BrowserTab {
  tab = open_tab("/")
  tab.click("New chamber")
  tab.type(css("#list"), list)
  tab
}

test "a chamber starts from a list, once its mistake is mended" {
  tab = open_tab("/")
  tab.click("New chamber")
  tab.type("Chamber", "Diet")
  tab.type(css("#list"), "Hats, 30, for\nCaps, lots")
  tab.click("Start")
  expect tab.texts(role(:alert)) == ["Line 2: “lots” isn't a number of seats from 1 to 10,000."]

  tab.type(css("#list"), "Hats, 30, for\nCaps, 31")
  expect tab.has_text(css("#list-preview"), "61 seats in 2 blocs.")
  tab.click("Start")
  expect text_of(tab, "hgroup") == "Untitled motion Diet, 61 seats"
  expect totals(tab) == "30 0 31 0 0 0 0"
}

test "a chamber can start with a motion and no blocs" {
  tab = open_tab("/")
  tab.click("New chamber")
  tab.type("Motion", " Budget ")
  tab.click("Start")
  expect text_of(tab, "hgroup") == "Budget 0 seats"
}

test "a click outside the form doesn't lose what was typed" {
  tab = open_tab("/")
  tab.click("New chamber")
  tab.type(css("#list"), "Hats, 30")
  tab.hover(css("dialog h2"))
  tab.pointer_down()
  tab.point_at(css("dialog"), -100.0, 50.0)
  tab.pointer_up()
  tab.pointer_down()
  tab.pointer_up()
  expect tab.value(css("#list")) == "Hats, 30"
  tab.press("escape")
  expect tab.count(css("dialog")) == 0 and tab.is_disabled("Undo")
}

test "a table with a total gives the chamber that it lists, whether typed or opened" {
  table = "Labour, 48, for\nTories, 40, against\nTotal, 88"
  is_typed = each(true, false)
  tab = if is_typed { form_with(table) } else { open_tab("/") }
  if not is_typed { open_file(tab, "table.csv", table) }
  expect tab.has_text(css("#list-preview"), "88 seats in 2 blocs.")
  tab.click("Start")
  expect text_of(tab, ".verdict h2") == "Certain to pass"
  expect tab.texts(css(".result")) == List.filled(3, Text("48–40 Passes"))
}

test "a heading doesn't leave a settled vote open" {
  tab = form_with("Name\nAnn,,for\nBob,,for\nCy,,against")
  tab.click("Start")
  expect text_of(tab, "#chamber") == "3 seats" and text_of(tab, ".verdict h2") == "Certain to pass"
  expect tab.texts(css(".result")) == List.filled(3, Text("2–1 Passes"))
}

test "a line without commas is refused, and the board is unchanged" {
  tab = form_with("Labour, 48, for\nTories 40 leaning against")
  tab.click("Start")
  expect tab.texts(role(:alert))
    == ["Line 2: Put commas between the name, the seats and the stance."]
  expect totals(tab) == starting_totals and tab.is_disabled("Undo")
}

test "the form says which lines gave only a name, before they become members" {
  tab = form_with("Labour 48\nWard 3\nAnn\nBob\nCy, 1")
  expect text_of(tab, "#lone-names")
    == "4 lines gave only a name, and each counts as one undecided member: “Labour 48”, “Ward 3”, “Ann” and 1 more."
  expect tab.has_text(css("#list-preview"), "5 seats in 5 blocs.")
  tab.click("Start")
  expect cards(tab, :undecided) == ["Labour 48 1", "Ward 3 1", "Ann 1", "Bob 1", "Cy 1"]
}

// Whether a line gives its seats, and whether it gives a stance.
type Givens = List<(Bool, Bool)> where it.size <= 8

test "the form owns up to every member that it made of a name alone" (givens: Givens) {
  var list: Text = "Name\n", alone = List<Text>()
  for at, (has_seats, has_stance) in givens {
    list += "M{at},{if has_seats { "1" } else { "" }},{if has_stance { "undecided" } else { "" }}\n"
    if not has_seats and not has_stance { alone.push("M{at}") }
  }

  notice = text_of(form_with(list), "#lone-names")
  expect if alone.is_empty() { notice.is_empty() } else { notice.starts_with("{alone.size} line") }
  for at in 0..givens.size {
    expect notice.contains("“M{at}”") == alone[..min(alone.size, 3)].has("M{at}")
  }
}

test "the notice of lone names is worded for few, and there's none for a heading or a total" {
  (list, notice) = each(
    ("Ann", "1 line gave only a name, and counts as one undecided member: “Ann”."),
    (
      "Ann\nBob\nCy",
      "3 lines gave only a name, and each counts as one undecided member: “Ann”, “Bob”, “Cy”.",
    ),
    ("Name\nAnn,,for", ""),
    ("Labour, 48, for\nTories, 40, against\nTotal, 88", ""),
    ("TOTALS:, 88\nLabour, 48, for\nTories, 40, against", ""),
  )
  expect text_of(form_with(list), "#lone-names") == notice
}

test "the longest name in the notice of lone names fits a phone" {
  tab = form_with("W".repeat(60))
  tab.resize(340, 800)
  expect not tab.overflows_horizontally(css("#lone-names"))
}

test "the form warns of a total that it took for a bloc, and still starts" {
  tab = form_with("Red, 60, for\nBlue, 28, against\nGrand Total, 88")
  expect tab.texts(css("dialog .warning"))
    == ["1 line gave seats but no stance, and counts as undecided: “Grand Total” with 88 seats."]
  expect text_of(tab, "#list-preview").starts_with("176 seats in 3 blocs.")
  tab.click("Start")
  expect totals(tab) == "60 0 88 0 28 0 0"
}

test "a total that's skipped brings no warning" {
  tab = form_with("Red, 60, for\nBlue, 28, against\nTotal, 88")
  expect text_of(tab, "#list-preview").starts_with("88 seats in 2 blocs.")
  expect tab.count(css("dialog .warning")) == 0
}

test "the notice of lines with no stance names the three largest, and equals in the list's order" {
  (last_line, lines, largest) = each(
    (
      "Grand Total, 100",
      5,
      "“Grand Total” with 100 seats, “Red” with 60 seats, “Blue” with 28 seats",
    ),
    ("", 4, "“Red” with 60 seats, “Blue” with 28 seats, “Green” with 6 seats"),
  )
  expect text_of(form_with("Green, 6\nRed, 60\nGold, 6\nBlue, 28\n{last_line}"), "#no-stance")
    == "{lines} lines gave seats but no stance, and count as undecided: {largest} and {lines - 3} more."
}

test "a name alone keeps its own notice, and a bloc that's said to be undecided has none" {
  tab = form_with("Red, 60\nBlue, 28, undecided\nAnn\nTotal, 89")
  expect text_of(tab, "#list-preview").starts_with("89 seats in 3 blocs.")
  expect tab.texts(css("dialog .warning")) == [
    "1 line gave seats but no stance, and counts as undecided: “Red” with 60 seats.",
    "1 line gave only a name, and counts as one undecided member: “Ann”.",
  ]
}

// There are few sizes, so that some are equal.
type Small = Int where 1 <= it <= 3
type Entries = List<(Small?, Stance?)> where it.size <= 8

test "no bloc is made undecided without a notice, unless its line says so" (entries: Entries) {
  var list = "", seated = List<(Text, Int)>(), alone = 0
  for at, (seats, stance) in entries {
    list += "M{at},{seats.map(count => "{count}") else ""},{stance?.label else ""}\n"
    if stance is not none { continue }
    if seats is some(count) { seated.push(("M{at}", count)) } else { alone += 1 }
  }

  tab = form_with(list)
  for (selector, lines) in [("#no-stance", Int(seated.size)), ("#lone-names", alone)] {
    notice = text_of(tab, selector)
    expect if lines == 0 { notice.is_empty() } else { notice.starts_with("{lines} line") }
  }

  var largest = List<Text>()
  for size in reverse 1..=3 {
    largest += seated.filter(line => line.1 == size).map(line => "{line.0}” with {size} seat")
  }

  named = text_of(tab, "#no-stance").split_text("“").list()[1..]
  expect named.size == min(seated.size, 3)
  for at, mention in named { expect mention.starts_with(largest[at]) }
}

test "names with quotation marks are counted like any others" {
  tab = form_with("Robert \"Bob\" Smith\t1\tfor\nש\"ס\t11\tfor\n\"Unity\" Party\t12\tagainst")
  tab.click("Start")
  expect cards(tab, :firmly_for) == [`Robert "Bob" Smith 1`, `ש"ס 11`]
  expect text_of(tab, ".verdict h2") == "Certain to be defeated"
  expect tab.texts(css(".score")) == List.filled(3, Text("12–12"))
}

test "two stray marks don't make one bloc of three lines, and the board is unchanged" {
  tab = form_with("\"Red\t40\tfor\nBlue\t30\tagainst\nGreen\"\t5\tfor")
  tab.click("Start")
  expect text_of(tab, "#problem").starts_with("Line 1: A quotation mark opens a cell")
  expect totals(tab) == starting_totals and tab.is_disabled("Undo")
}

test "a list that mixes separators and quoted lines gives its blocs, with both notices" {
  tab = form_with("Red\t4\n\"Blue, 30, against\"\n\"Vote, Yes\"\nGreen|1,200|for")
  expect text_of(tab, "#list-preview").starts_with("1,235 seats in 4 blocs.")
  expect tab.texts(css("dialog .warning")) == [
    "1 line gave seats but no stance, and counts as undecided: “Red” with 4 seats.",
    "1 line gave only a name, and counts as one undecided member: “Vote, Yes”.",
  ]
  tab.click("Start")
  expect cards(tab, :undecided) == ["Red 4", "Vote, Yes 1"]
  expect cards(tab, :firmly_against) == ["Blue 30"] and cards(tab, :firmly_for) == ["Green 1,200"]
}

test "blank seats and a first line like a heading get no notice, but a year taken for seats does" {
  (list, size, notice) = each(
    ("Red, 40, for\nBlue, , against", "41 seats in 2 blocs.", ""),
    ("Bloc, 12 seats, in favour\nBlue, 8, against", "8 seats in 1 bloc.", ""),
    (
      "Party, 2024\nBlue, 8, against",
      "2,032 seats in 2 blocs.",
      "1 line gave seats but no stance, and counts as undecided: “Party” with 2,024 seats.",
    ),
  )
  tab = form_with(list)
  expect text_of(tab, "#list-preview").starts_with(size)
  expect text_of(tab, "dialog .warning") == notice
}

test "a typed list's mistake waits for Start, but an opened one's shows at once" {
  (typed, opened) = (form_with("Hats, lots"), open_tab("/"))
  open_file(opened, "diet.csv", "Hats, lots")
  expect text_of(typed, "#problem") == "" and text_of(opened, "#problem").starts_with("Line 1: ")
}

test "a long motion is refused ahead of the list's mistake, and a good list keeps its preview" {
  tab = form_with("Hats, lots")
  tab.type("Motion", "x".repeat(121))
  tab.click("Start")
  expect text_of(tab, "#problem").starts_with("The motion has 121 characters.")
  tab.type(css("#list"), "Hats, 30")
  expect text_of(tab, "#list-preview").starts_with("30 seats in 1 bloc.")
}
