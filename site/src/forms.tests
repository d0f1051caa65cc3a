import test_tabs { BrowserTab, css, open_tab, role }
import ./steps { choose, totals }

with test_tabs

// What a form shows of the chamber, or what a change alters.
type Subject = nothing | greens | heritage | terms

// Those that are about a bloc are opened for the Greens.
table Opening | control: Str                | field: Str     | typed: Str | about: Subject {
  new_chamber | "New chamber"               | "Motion"       | "Budget"   | :nothing
  add_bloc    | "Add a bloc"                | "Name"         | "Whigs"    | :nothing
  edit_bloc   | "Edit…"                     | "Name"         | "Whigs"    | :greens
  split       | "Split off rebels…"         | "Name"         | "Whigs"    | :greens
  join        | "Join another bloc…"        | "Bloc to join" | "On leave" | :greens
  rules       | "Edit the motion and rules" | "Motion"       | "Budget"   | :terms
}

table Change | bloc: Str  | control: Str                | field: Str           | about: Subject {
  other_bloc | "Heritage" | "Edit…"                     | "Seats"              | :heritage
  seats      | "Greens"   | "Edit…"                     | "Seats"              | :greens
  bloc_name  | "Greens"   | "Edit…"                     | "Name"               | :greens
  motion     | ""         | "Edit the motion and rules" | "Motion"             | :terms
  venue      | ""         | "Edit the motion and rules" | "Chamber"            | :terms
  quorum     | ""         | "Edit the motion and rules" | "Quorum, in members" | :terms
}

const closed = "The form was closed, because what it showed has changed."

fn Change.make(self, tab: BrowserTab) {
  if @bloc.is_empty() { tab.click(@control) } else { choose(tab, @bloc, @control) }
  tab.type(@field, "7")
  tab.click("Save")
}

test "a form keeps what was typed, unless another tab changes what it's about" {
  (opening, change) = (each(Opening.all), each(Change.all))
  (first, second) = (open_tab("/"), open_tab("/"))
  if opening.about == :greens { first.click("Options for Greens") }
  first.click(opening.control)
  first.type(opening.field, opening.typed)
  entered = first.value(opening.field)
  change.make(second)

  is_outdated = opening.about == change.about
  expect first.count(role(:dialog)) == if is_outdated { 0 } else { 1 }
  expect is_outdated or first.value(opening.field) == entered
  expect first.is_visible(closed) == is_outdated and not second.is_visible(closed)
}

test "a form that stayed open adds to the other tab's work" {
  (first, second) = (open_tab("/"), open_tab("/"))
  first.click("Edit the motion and rules")
  first.type("Motion", "Budget")
  choose(second, "Greens", "Remove")
  first.click("Save")
  expect second.texts(css("hgroup")) == ["Budget Assembly of Valmere, 149 seats"]
}

test "the rules form closes when another tab adds a condition, and reopens with it" {
  (first, second) = (open_tab("/"), open_tab("/"))
  for tab in [first, second] { tab.click("Edit the motion and rules") }
  second.click("Add a condition")
  second.click("Save")
  expect first.count(role(:dialog)) == 0 and first.is_visible(closed)
  first.click("Edit the motion and rules")
  expect first.count(css(".condition")) == 1
}

test "a list that's being typed isn't lost when another tab changes the chamber" {
  (first, second) = (open_tab("/"), open_tab("/"))
  first.click("New chamber")
  first.type(css("#list"), "Hats, 30")
  choose(second, "Greens", "Remove")
  expect first.count(role(:dialog)) == 1 and first.value(css("#list")) == "Hats, 30"
}

test "a bloc's form closes if another tab removes that bloc" {
  (first, second) = (open_tab("/"), open_tab("/"))
  choose(first, "Greens", "Edit…")
  expect first.count(role(:dialog)) == 1
  choose(second, "Greens", "Remove")
  expect first.count(role(:dialog)) == 0 and totals(first) == "50 9 21 7 57 2 3"
}
