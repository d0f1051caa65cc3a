import json
import test_tabs { BrowserTab, css, open_blank_tab, open_tab, role }
import ./rules/chamber { Stance }
import ./rules/fixtures { chamber_of }
import ./rules/voting { Rules }
import ./samples { Sample }
import ./steps { cards, choose, drag, open_file, open_with, starting_totals, text_of, totals }

with test_tabs

// Changes are made through the menus and forms, and set beside a plain list of blocs. A Pick is a
// position in that list.
type Pick = Size

type Step =
  | add(Int, Stance)
  | revise(Pick, Int, Stance)
  | move(Pick, Stance)
  | split(Pick, Int, Stance)
  | join(Pick, Pick)
  | take_back

data Entry { name: Text, seats: Int, stance: Stance }

fn fill_in(tab: BrowserTab, entry: Entry, seats_field: Str, button: Str) {
  tab.type("Name", entry.name)
  tab.type(seats_field, "{entry.seats}")
  tab.type("Stance", entry.stance.label)
  tab.click(button)
}

// Takes the step on the page and in the list. A bloc that needs a name gets `name`.
fn take_step(tab: BrowserTab, edit list: List<Entry>, step: Step, name: Str) {
  match step {
    :add(seats, stance) => {
      entry = Entry { name, seats, stance }
      tab.click("Add a bloc")
      fill_in(tab, entry, "Seats", "Add")
      list.push(entry)
    }
    :revise(at, seats, stance) => {
      entry = Entry { name, seats, stance }
      choose(tab, list[at].name, "Edit…")
      fill_in(tab, entry, "Seats", "Save")
      list[at] = entry
    }
    :move(at, stance) => {
      choose(tab, list[at].name, "Move to")
      tab.click(role(:menuitemradio, stance.label))
      if list[at].stance == stance { return }
      moved = list.remove(at)
      list.push(Entry { ..moved, stance })
    }
    :split(at, seats, stance) => {
      entry = Entry { name, seats, stance }
      choose(tab, list[at].name, "Split off rebels…")
      fill_in(tab, entry, "Members", "Split")
      list[at].seats -= entry.seats
      list.push(entry)
    }
    :join(from, to) => {
      choose(tab, list[from].name, "Join another bloc…")
      tab.type("Bloc to join", list[to].name)
      tab.click("Join")
      list[to].seats += list[from].seats
      _ = list.remove(from)
    }
    :take_back => {}
  }
}

fn check_steps(taken: [Step]) {
  tab = open_with(chamber_of(Rules {}, 9, 7, [5]))
  var earlier = List<List<Entry>>()
  var list: List<Entry> = [
    Entry { name: "Ayes", seats: 9, stance: :firmly_for },
    Entry { name: "Noes", seats: 7, stance: :firmly_against },
    Entry { name: "Bloc 1", seats: 5, stance: :undecided },
  ]
  for at, step in taken {
    if step == :take_back {
      list = earlier.pop() else continue
      tab.click("Undo")
    } else {
      was = copy list
      take_step(tab, edit list, step, "Step {at}")
      if list != was { earlier.push(was) }
    }

    expect tab.is_disabled("Undo") == earlier.is_empty()
    expect text_of(tab, "#chamber").starts_with("Senate, {list.sum(entry => entry.seats)} seat")
    for stance in Stance.all {
      standing = list.filter(entry => entry.stance == stance)
      expect cards(tab, stance) == standing.map(entry => "{entry.name} {entry.seats}")
    }
  }
}

test "the board agrees with a plain list through every kind of step, and back again" {
  check_steps([
    :split(0, 2, :leaning_for),
    :revise(1, 3, :absent),
    :add(1, :leaning_for),
    :move(3, :leaning_for),
    :move(0, :leaning_for),
    :join(2, 0),
    :take_back,
    :take_back,
    :take_back,
    :take_back,
    :take_back,
  ])
}

test "the last 200 changes can be undone" {
  set_time_limit(2m)
  tab = open_with(chamber_of(Rules {}, 1, 1, []))
  for at in 0..200 {
    tab.click("Edit the motion and rules")
    tab.type("Motion", "Motion {at}")
    tab.click("Save")
  }

  for _ in 0..200 { tab.click("Undo") }
  expect text_of(tab, "h1") == "The motion"
}

test "two tabs share a chamber, and Undo in one can't erase the other's work" {
  (first, second) = (open_tab("/"), open_tab("/"))
  drag(first, "Islanders", :firmly_for)
  drag(second, "Heritage", :absent)
  expect totals(first) == "64 9 18 7 45 2 15" and first.is_disabled("Undo")
}

test "a saved chamber that can't be read is replaced by an example, with a warning" {
  tab = open_blank_tab()
  tab.store(:local, "chamber", "\{ damaged")
  tab.visit("/")
  expect tab.texts(role(:alert)) == ["The saved chamber couldn't be read, so this is an example."]
  expect totals(tab) == starting_totals
}

test "the board goes on working when the browser can't save it" {
  tab = open_tab("/")
  tab.set_storage_full(true)
  choose(tab, "Greens", "Remove")
  expect totals(tab) == "50 9 21 7 57 2 3"
}

test "a look at an example in another tab doesn't lose the chamber" {
  first = open_with(chamber_of(Rules {}, 9, 7, [5]))
  second = open_tab("/")
  second.click("Examples")
  second.click("A tie and the casting vote")
  second.close()
  expect text_of(first, "#chamber") == "Senate, 21 seats"
}

// How the chamber on the board came about, and whether it could be had again without this browser.
table Origin         | has_copy: Bool {
  example            | true
  changed_example    | false
  changed_rules      | false
  typed              | false
  reloaded           | false
  saved              | true
  changed_after_save | false
  opened             | true
  changed_after_open | false
}

fn Origin.make(self, tab: BrowserTab) {
  match self {
    :example | :changed_rules => {}
    :changed_example | :reloaded | :saved => choose(tab, "Greens", "Remove")
    :changed_after_save => tab.click("Save to a file")
    :opened | :changed_after_open =>
      open_file(tab, "mine.json", json.encode(chamber_of(Rules {}, 9, 7, [5])))
    :typed => {
      tab.click("New chamber")
      tab.type(css("#list"), "Mine, 3")
      tab.click("Start")
    }
  }

  if self == :reloaded { tab.reload() }
  if self == :saved { tab.click("Save to a file") }
  if self is :changed_rules | :changed_after_save | :changed_after_open {
    tab.click("Edit the motion and rules")
    tab.click("Two thirds")
    tab.click("Save")
  }
}

// Each brings in a chamber of 14 seats.
type Replacement = from_examples | from_form | from_saved_file | from_csv_file

fn Replacement.ask_for(self, tab: BrowserTab) {
  match self {
    :from_examples => {
      tab.click("Examples")
      tab.click(Sample.council.label)
    }
    :from_form => {
      tab.click("New chamber")
      tab.type(css("#list"), "Hats, 14")
      tab.click("Start")
    }
    :from_saved_file => open_file(tab, "other.json", json.encode(Sample.council.chamber()))
    :from_csv_file => {
      open_file(tab, "other.csv", "Hats, 14")
      tab.click("Start")
    }
  }
}

test "a chamber that has no other copy is replaced only if its owner agrees" {
  (origin, replacement) = (each(Origin.all), each(Replacement.all))
  tab = open_tab("/")
  origin.make(tab)
  (kept, shown) = (tab.stored(:local, "chamber"), text_of(tab, "#chamber"))
  replacement.ask_for(tab)
  if not origin.has_copy {
    expect tab.stored(:local, "chamber") == kept
    tab.click("Keep it")
    expect tab.stored(:local, "chamber") == kept

    // The list isn't lost either.
    if replacement is :from_form | :from_csv_file {
      expect tab.value(css("#list")) == "Hats, 14"
      tab.click("Cancel")
    }

    replacement.ask_for(tab)
    tab.click("Replace")
  }

  expect text_of(tab, "#chamber").ends_with("14 seats") and tab.count(css("dialog")) == 0
  tab.click("Undo")
  expect text_of(tab, "#chamber") == shown
}
