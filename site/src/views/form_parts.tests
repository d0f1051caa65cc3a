// The fields for the motion and the chamber's name, in both of the forms that have them.
import json
import test_tabs { BrowserTab, css, open_tab, wait }
import ../rules/chamber { Chamber }
import ../steps { open_file, open_with, text_of }

with test_tabs

table Form    | opener: Str                 | accept: Str {
  new_chamber | "New chamber"               | "Start"
  rules       | "Edit the motion and rules" | "Save"
}

table Field | label: Str | noun: Str        | limit: Int | shown_in: Str {
  motion    | "Motion"   | "motion"         | 120        | "h1"
  name      | "Chamber"  | "chamber's name" | 80         | "#chamber"
}

fn sent_with(form: Form, field: Field, text: Str) -> BrowserTab {
  tab = open_tab("/")
  tab.click(form.opener)
  tab.type(field.label, "")
  tab.paste(field.label, text)
  tab.click(form.accept)
  tab
}

fn check_refused(tab: BrowserTab, field: Field, text: Str, length: Int) {
  expect text_of(tab, "#problem")
    == "The {field.noun} has {length.with_commas()} characters. Keep it to {field.limit}."
  expect tab.value(field.label) == text
  expect text_of(tab, "hgroup") == "Harbour Bridge Bill Assembly of Valmere, 160 seats"
  expect tab.is_disabled("Undo")
}

fn check_kept(tab: BrowserTab, field: Field, text: Str) {
  expect tab.count(css("dialog")) == 0 and text_of(tab, field.shown_in).cut(',').0 == text
}

test "a motion or a name that's too long is refused, and stays whole in the form" {
  (field, length) = each((Field.motion, 150), (Field.name, 81))
  text = "x".repeat(length)
  check_refused(sent_with(each(Form.all), field, text), field, text, length)
}

test "a motion or a name at its limit is accepted, with or without a space after it" {
  field = each(Field.all)
  text = "x".repeat(field.limit)
  check_kept(sent_with(each(Form.all), field, text + each("", " ")), field, text)
}

test "a saved chamber keeps an over-long motion and name, even as its rules are changed" {
  chamber = Chamber("n".repeat(90), "m".repeat(150))
  from_file = open_tab("/", browser: "office")
  open_file(from_file, "long.json", json.encode(chamber))
  for tab in [from_file, open_with(chamber)] {
    tab.click(Form.rules.opener)
    tab.click("Two thirds")
    tab.click("Save")
    expect text_of(tab, "#rules").contains("two thirds")
    check_kept(tab, :motion, chamber.motion)
    check_kept(tab, :name, chamber.name)
  }
}

// Each is one character, of one to four bytes.
const letters: List<Text> = ["a", "ж", "议", "𠀀"]

test "what's pasted reaches the board whole, or is refused whole" {
  (form, field, letter) = (each(Form.all), each(Field.all), each(letters))
  (length, padding) = (each(field.limit, field.limit + 1, 5000), each("", " \u{3000}"))
  text = letter.repeat(length)
  tab = sent_with(form, field, padding + text + padding)
  if length <= field.limit {
    check_kept(tab, field, text)
  } else {
    check_refused(tab, field, padding + text + padding, length)
  }
}

test "a saved motion that's over the limit has to fit once it's edited" {
  tab = open_with(Chamber("Senate", "m".repeat(150)))
  tab.click(Form.rules.opener)
  tab.type("Motion", "m".repeat(149))
  tab.click("Save")
  expect text_of(tab, "#problem") == "The motion has 149 characters. Keep it to 120."
}

test "a long motion's refusal comes into sight on a small screen" {
  tab = open_tab("/")
  tab.resize(390, 420)
  tab.click(each(Form.all).opener)
  tab.paste("Motion", "x".repeat(150))
  tab.press_in("Motion", "enter")
  wait(1s)
  (problem, dialog) = (tab.bounding_box(css("#problem")), tab.bounding_box(css("dialog")))
  expect dialog.y <= problem.y and problem.y + problem.height <= dialog.y + dialog.height
}
