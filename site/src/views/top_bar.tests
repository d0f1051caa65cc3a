import json
import test_tabs { BrowserTab, css, open_tab, role }
import ../rules/fixtures { chamber_of }
import ../samples { Sample }
import ../rules/voting { Rules }
import ../steps { cards, choose, open_file, open_with, starting_totals, text_of, totals }

with test_tabs

test "an example takes the board's place, and Undo brings the last chamber back" {
  tab = open_tab("/")
  tab.click("Examples")
  tab.click("A tie and the casting vote")
  expect text_of(tab, "#chamber") == "Eastwick Town Council, 14 seats"
  expect text_of(tab, ".result") == "9–5 Passes | 6–6 Chair decides | 5–9 Defeated"
  tab.click("Undo")
  expect text_of(tab, "#chamber") == "Assembly of Valmere, 160 seats"
}

test "a chamber starts from a list, once its mistake is mended" {
  tab = open_tab("/")
  tab.click("New chamber")
  tab.type("Chamber", "Diet")
  tab.type(css("#list"), "Hats, 30, for\nCaps, lots")
  tab.click("Start")
  expect tab.texts(role(:alert)) == ["Line 2: “lots” isn't a number of seats from 1 to 10,000."]

  tab.type(css("#list"), "Hats, 30, for\nCaps, 31")
  expect tab.has_text(css("#list-preview"), "61 seats in 2 blocs.")
  tab.click("Start")
  expect text_of(tab, "hgroup") == "Untitled motion Diet, 61 seats"
  expect totals(tab) == "30 0 31 0 0 0 0"
}

test "a click outside the form doesn't lose what was typed" {
  tab = open_tab("/")
  tab.click("New chamber")
  tab.type(css("#list"), "Hats, 30")
  tab.hover(css("dialog h2"))
  tab.pointer_down()
  tab.point_at(css("dialog"), -100.0, 50.0)
  tab.pointer_up()
  tab.pointer_down()
  tab.pointer_up()
  expect tab.value(css("#list")) == "Hats, 30"
  tab.press("escape")
  expect tab.count(css("dialog")) == 0 and tab.is_disabled("Undo")
}

test "a saved file opens in another browser, with its rules" {
  tab = open_tab("/")
  tab.click("Save to a file")
  [saved] = tab.downloads() else panic("one file is saved")
  expect saved.name == "Harbour Bridge Bill.json"

  other = open_tab("/", browser: "office")
  open_file(other, "senate.json", json.encode(Sample.senate.chamber()))
  expect text_of(other, "#rules")
    == "Needs at least two thirds of all seats. The quorum is 46 present."
  open_file(other, "bridge.json", saved.body)
  expect text_of(other, "main") == text_of(tab, "main")
}

test "a CSV file is shown in the form before it's used" {
  tab = open_tab("/")
  open_file(tab, "diet.csv", "Party,Seats\nHats,30\nCaps,31\n")
  tab.click("Start")
  expect cards(tab, :undecided) == ["Hats 30", "Caps 31"]
}

test "a file that isn't a chamber leaves the board alone" {
  tab = open_tab("/")
  open_file(tab, "notes.json", `{"name": "Diet"}`)
  expect tab.is_visible("notes.json isn't a chamber that this page saved.")
  open_file(tab, "photo.txt", [0xff, 0xd8])
  expect tab.is_visible("photo.txt isn't UTF-8 text.")
  crowded = json.encode(Sample.senate.chamber()).replace(`"seats":33`, `"seats":9999`)
  open_file(tab, "crowd.json", crowded)
  expect tab.is_visible("crowd.json isn't a chamber that this page saved.")
  expect totals(tab) == starting_totals and tab.is_disabled("Undo")
}

test "a file whose bloc is split from itself, and whose ids have run out, can still be worked on" {
  tab = open_tab("/")
  open_file(tab, "edited.json", concat([
    `{"name":"Diet","motion":"","rules":{},"next_id":9223372036854775807,"blocs":[`,
    `{"id":7,"name":"Hats","seats":30,"stance":"firmly_for","split_from":7}]}`,
  ]))
  tab.click("Options for Hats")
  expect not tab.is_visible("Rejoin Hats")
  tab.click("Split off rebels…")
  tab.click("Split")
  tab.reload()
  expect totals(tab) == "29 0 0 0 1 0 0"
  choose(tab, "Hats rebels", "Rejoin Hats")
  expect cards(tab, :firmly_for) == ["Hats 30"]
}

fn with_bad_names() -> Text {
  var blocs = List<Text>()
  for id, name in ["A", "a", "", "x".repeat(80)] {
    blocs.push(json.fill(`{"id":?,"name":?,"seats":?,"stance":"absent"}`, id, name, id + 1))
  }

  `{"name":"Diet","motion":"","rules":{},"next_id":4,"blocs":[` + blocs.join(",") + "]}"
}

const renamed = "Blocs whose names were blank, too long or repeated have been renamed."

test "a file's repeated, blank and long names are mended, and the page says so" {
  tab = open_tab("/")
  open_file(tab, "senate.json", json.encode(Sample.senate.chamber()))
  expect not tab.is_visible(renamed)
  open_file(tab, "edited.json", with_bad_names())
  expect cards(tab, :absent) == ["A 1", "a (2) 2", "Unnamed 3", "{"x".repeat(59)}… 4"]
  expect tab.is_visible(renamed)
}

test "a chamber that was kept in the browser with such names isn't lost" {
  tab = open_tab("/")
  tab.store(:local, "chamber", with_bad_names())
  tab.reload()
  expect cards(tab, :absent) == ["A 1", "a (2) 2", "Unnamed 3", "{"x".repeat(59)}… 4"]
}

test "a file with the same blocs still brings its rules, but the same chamber is no change" {
  tab = open_tab("/")
  var chamber = Sample.assembly.chamber()
  open_file(tab, "same.json", json.encode(chamber))
  expect tab.is_disabled("Undo")
  chamber.rules.quorum = 159
  open_file(tab, "stricter.json", json.encode(chamber))
  expect text_of(tab, ".verdict h2") == "Certain to lack a quorum"
}

test "a chamber can start with a motion and no blocs" {
  tab = open_tab("/")
  tab.click("New chamber")
  tab.type("Motion", " Budget ")
  tab.click("Start")
  expect text_of(tab, "hgroup") == "Budget 0 seats"
}

const not_a_chamber = "edited.json isn't a chamber that this page saved."

test "a file whose quorum is misspelt isn't opened as if it had none" {
  tab = open_tab("/")
  edited = json.encode(Sample.walkout.chamber()).replace(`"quorum"`, `"quorom"`)
  open_file(tab, "edited.json", edited)
  expect text_of(tab, ".verdict h2") == "Still open" and tab.is_visible(not_a_chamber)
}

test "a list that's being typed isn't lost when another tab changes the chamber" {
  (first, second) = (open_tab("/"), open_tab("/"))
  first.click("New chamber")
  first.type(css("#list"), "Hats, 30")
  choose(second, "Greens", "Remove")
  expect first.count(role(:dialog)) == 1 and first.value(css("#list")) == "Hats, 30"
}

test "a look at an example in another tab doesn't lose the chamber" {
  first = open_with(chamber_of(Rules {}, 9, 7, [5]))
  second = open_tab("/")
  second.click("Examples")
  second.click("A tie and the casting vote")
  second.close()
  expect text_of(first, "#chamber") == "Senate, 21 seats"
}

// How the chamber on the board came about, and whether it could be had again without this browser.
table Origin         | has_copy: Bool {
  example            | true
  changed_example    | false
  changed_rules      | false
  typed              | false
  reloaded           | false
  saved              | true
  changed_after_save | false
  opened             | true
  changed_after_open | false
}

fn Origin.make(self, tab: BrowserTab) {
  match self {
    :example | :changed_rules => {}
    :changed_example | :reloaded | :saved => choose(tab, "Greens", "Remove")
    :changed_after_save => tab.click("Save to a file")
    :opened | :changed_after_open =>
      open_file(tab, "mine.json", json.encode(chamber_of(Rules {}, 9, 7, [5])))
    :typed => {
      tab.click("New chamber")
      tab.type(css("#list"), "Mine, 3")
      tab.click("Start")
    }
  }

  if self == :reloaded { tab.reload() }
  if self == :saved { tab.click("Save to a file") }
  if self is :changed_rules | :changed_after_save | :changed_after_open {
    tab.click("Edit the motion and rules")
    tab.click("Two thirds")
    tab.click("Save")
  }
}

// Each brings in a chamber of 14 seats.
type Replacement = from_examples | from_form | from_saved_file | from_csv_file

fn Replacement.ask_for(self, tab: BrowserTab) {
  match self {
    :from_examples => {
      tab.click("Examples")
      tab.click(Sample.council.label)
    }
    :from_form => {
      tab.click("New chamber")
      tab.type(css("#list"), "Hats, 14")
      tab.click("Start")
    }
    :from_saved_file => open_file(tab, "other.json", json.encode(Sample.council.chamber()))
    :from_csv_file => {
      open_file(tab, "other.csv", "Hats, 14")
      tab.click("Start")
    }
  }
}

test "a chamber that has no other copy is replaced only if its owner agrees" {
  (origin, replacement) = (each(Origin.all), each(Replacement.all))
  tab = open_tab("/")
  origin.make(tab)
  (kept, shown) = (tab.stored(:local, "chamber"), text_of(tab, "#chamber"))
  replacement.ask_for(tab)
  if not origin.has_copy {
    expect tab.stored(:local, "chamber") == kept
    tab.click("Keep it")
    expect tab.stored(:local, "chamber") == kept

    // The list isn't lost either.
    if replacement is :from_form | :from_csv_file {
      expect tab.value(css("#list")) == "Hats, 14"
      tab.click("Cancel")
    }

    replacement.ask_for(tab)
    tab.click("Replace")
  }

  expect text_of(tab, "#chamber").ends_with("14 seats") and tab.count(css("dialog")) == 0
  tab.click("Undo")
  expect text_of(tab, "#chamber") == shown
}

// Of 120 seats, 61 are a majority. Two thirds is 67 of 100 votes, and 56 of 84.
test "the example of a double majority shows each of its tests being missed" {
  tab = open_tab("/")
  tab.click("Examples")
  tab.click("A double majority")
  expect text_of(tab, "#rules").ends_with("more than half of all seats, which comes to 61 present.")
  expect text_of(tab, ".result") == "78–22 Passes | 58–26 Defeated | 52–48 Defeated"
  expect tab.texts(css(".missed")) == [
    "Missed: more than half of all seats (61 needed).",
    "Missed: at least two thirds of the votes cast (67 needed); more than half of all seats (61 needed).",
  ]
  tab.click("Edit the motion and rules")
  expect text_of(tab, ".presets [aria-pressed=true]") == "Double majority"
}
