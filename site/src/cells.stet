// What the cells of a list's line say. A bloc's line has its name, then its seats and its stance.
import unicode
import ./rows
import ./rules/chamber { Seats, Stance }
import ./rules/voting { max_seats }

pub type Cells { all: List<Text> }

// Why a line's cells don't make a bloc.
pub data Fault { message: Text }

table stance_called(word: Str) -> Stance? {
  "for" or "yes" or "aye"   => :firmly_for
  "leaning for"             => :leaning_for
  "undecided" or ""         => :undecided
  "leaning against"         => :leaning_against
  "against" or "no"         => :firmly_against
  "abstaining" or "abstain" => :abstaining
  "absent"                  => :absent
  _                         => none
}

pub fn Cells.new(untrimmed: [Text]) -> Cells {
  Cells { all: untrimmed.map(cell => Text(unicode.trim(cell))) }
}

// A cell that a line leaves off is the same as a blank one.
pub fn Cells.name(self) -> Str { @all.get(0) else "" }
fn Cells.seats(self) -> Str { @all.get(1) else "" }
fn Cells.stance(self) -> Str { @all.get(2) else "" }
fn Cells.after_name(self) -> [Text] { @all[min(1, @all.size)..] }
fn Cells.after_stance(self) -> [Text] { @all[min(3, @all.size)..] }

// Blank seats are one member, and a blank stance is undecided. The name isn't checked here, since
// that takes the other lines.
pub fn Cells.seats_and_stance(self) -> (Seats, Stance) fails Fault {
  if not are_blank(@after_stance()) {
    fail Fault { message: "Give only a name, the seats and a stance." }
  }

  seats = parse_seats(@seats()) else fail Fault {
    message: "“{@seats()}” isn't a number of seats from 1 to {max_seats.with_commas()}.",
  }

  stance = stance_called(unicode.lower(@stance())) else fail Fault {
    message: "“{@stance()}” isn't a stance. Use a column's name, such as For or Leaning against.",
  }

  (seats, stance)
}

pub fn Cells.is_bloc(self) -> Bool {
  _ = @seats_and_stance() catch _ { return false }
  true
}

pub fn Cells.is_blank(self) -> Bool { are_blank(@all) }
pub fn Cells.is_name_alone(self) -> Bool { are_blank(@after_name()) }

pub fn Cells.has_seats_but_no_stance(self) -> Bool {
  not @seats().is_empty() and @stance().is_empty()
}

// They may be in the wrong cell, or out of range. Such a line has still been cut where it was meant
// to be, and has to be refused for its mistake.
pub fn Cells.has_seats_or_stance(self) -> Bool {
  @after_name().any(cell => parse_number(cell) is not none or is_stance(cell))
}

pub fn Cells.has_thousands_of_seats(self) -> Bool {
  @seats().has(',') and parse_number(@seats()) is not none
}

// A bloc may be called Group or Member, so only the first line with text is judged by its name.
pub fn Cells.is_heading(self, is_first: Bool) -> Bool {
  if unicode.lower(@seats()) is "seats" | "members" | "votes" { return true }
  is_first
    and unicode.lower(@name()) is "name" | "party" | "bloc" | "group" | "member"
    and not @after_name().any(cell => is_number(cell) or is_stance(cell))
}

pub fn Cells.is_total(self) -> Bool {
  unicode.lower(unicode.trim(@name().strip_suffix(":") else @name())) is "total" | "totals"
}

// It's given as it was written.
pub fn Cells.first_number(self) -> Text? { @all.first_where(is_number) }

// A number with no stance after it is left alone, since "Labour 48" can't be told from "Ward 3".
pub fn Cells.lacks_separators(self) -> Bool {
  if not @is_name_alone() { return false }
  words = unicode
    .split_where(@name(), char => char.is_space() or rows.is_separator(char))
    .filter(word => not word.is_empty())
  number_at =
    words.find_last_where(word => word.bytes.all(byte => byte.is_digit())) else return false
  is_stance(words[number_at + 1..].join(" "))
}

fn are_blank(cells: [Text]) -> Bool { cells.all(cell => cell.is_empty()) }

fn is_stance(cell: Str) -> Bool {
  not cell.is_empty() and stance_called(unicode.lower(cell)) is not none
}

// This takes in numbers that can't be seats, such as 2.5, and those with spaces for the thousands.
fn is_number(cell: Text) -> Bool {
  unicode.words(cell).join("").replace(",", "").to_float() is not none
}

fn parse_seats(cell: Str) -> Seats? {
  if cell.is_empty() { return 1 }
  Seats.of(try parse_number(cell))
}

// A comma may mark the thousands, and nothing else.
pub fn parse_number(cell: Str) -> Int? {
  number = try cell.replace(",", "").to_int()
  if cell.has(',') and cell != number.with_commas() { none } else { number }
}
