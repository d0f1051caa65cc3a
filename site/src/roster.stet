// Reads a list of blocs that was typed, or pasted from a spreadsheet or a CSV file. Each line has a
// name, then the seats and the stance. A name alone is one undecided member.
import csv
import unicode
import ./rows { Row }
import ./rules/chamber { Bloc, Chamber, Seats, Stance }
import ./rules/names
import ./rules/voting { max_seats }
import ./wording

// Every bloc is drawn as a card, and the board is slow with many more than this.
pub const max_blocs = 1000

// The comma is tried last, since it may only mark the thousands.
const other_separators: List<csv.Separator> = [';', '|', ',']
const all_separators: List<csv.Separator> = ['\t', ';', '|', ',']

// `lone_names` are those of the lines that gave nothing else, and so were taken for single members.
// `without_stance` are the blocs whose lines gave seats but no stance, as a misnamed total does.
pub data Roster { chamber: Chamber, lone_names: List<Text>, without_stance: List<Bloc> }

pub data Mistake { line: Int, message: Text }

// A table's own sum of its seats, with the number as it was written.
data Total { line: Int, number: Text? }

table stance_called(word: Str) -> Stance? {
  "for" or "yes" or "aye"   => :firmly_for
  "leaning for"             => :leaning_for
  "undecided" or ""         => :undecided
  "leaning against"         => :leaning_against
  "against" or "no"         => :firmly_against
  "abstaining" or "abstain" => :abstaining
  "absent"                  => :absent
  _                         => none
}

pub fn read(text: Str) -> Roster fails Mistake {
  separator = main_separator(text)
  var rest = text, next_line = 1
  var chamber = Chamber(""), lone_names = List<Text>(), without_stance = List<Bloc>()
  var taken = chamber.taken_names(), totals = List<Total>(), is_first = true
  while not rest.is_empty() {
    invariant every bloc in chamber.blocs { taken.has_key(names.key_of(bloc.name)) }

    row = first_row(rest, separator, is_first)
    (cells, line) = (row.cells, next_line)
    next_line += rows.line_breaks_in(rest[..row.size])
    if row.marks == :left_open {
      fail Mistake {
        line: next_line,
        message: "A quotation mark opens a cell that isn't closed on this line. Remove the mark, or close the cell on the same line and double any mark inside it.",
      }
    }

    rest = rest[row.size..]
    if cells.all(cell => cell.is_empty()) { continue }
    is_skipped = chamber.blocs.is_empty() and is_heading(cells, is_first)
    is_first = false
    if is_skipped { continue }
    if is_total(cells[0]) {
      totals.push(Total { line, number: cells.first_where(is_number) })
      continue
    }

    if is_name_alone(cells) {
      if ends_in_seats_and_stance(cells[0]) {
        fail Mistake { line, message: "Put commas between the name, the seats and the stance." }
      }

      lone_names.push(cells[0])
    }

    if taken.problem(cells[0]) is some(message) { fail Mistake { line, message } }
    taken.add(cells[0])
    add_row(edit chamber, cells, line)
    if not is_name_alone(cells) and (cells.get(2) else "").is_empty() {
      without_stance.push(chamber.blocs.last() else panic("one has just been added"))
    }
  }

  seats = chamber.seats()
  for total in totals { total.check(seats) }
  Roster { chamber, lone_names, without_stance }
}

fn Total.check(self, seats: Int) fails Mistake {
  listed = "list's blocs have {wording.seats(seats)}"
  number = @number
    else fail Mistake { line: @line, message: "The total has no number. The {listed}." }
  if parse_number(number) != seats {
    fail Mistake { line: @line, message: "The total is {number}, but the {listed}." }
  }
}

// The guess is misled by a space beside a quoted cell.
fn main_separator(text: Str) -> csv.Separator {
  if text.has('\t') { return '\t' }
  csv.guess_separator(text.replace(` "`, `"`).replace(`" `, `"`))
}

// The row at the start of `text`, with its cells trimmed.
fn first_row(text: Str, separator: csv.Separator, is_first: Bool) -> Row {
  row = rows.first(text, separator)
  if row.marks is :loose | :left_open { return row_by_own_separator(text, separator, is_first) }

  // A spreadsheet quotes a whole line that was typed into one of its cells. Anything else that's
  // quoted stays in one piece.
  cells = cells_in(row.cells, separator, is_first)
  if row.marks == :unmarked or is_bloc(cells) or is_heading_or_total(cells, is_first) {
    Row { ..row, cells }
  } else {
    trimmed(row)
  }
}

// Marks that make no sense with the list's separator may do with another, so each is tried.
fn row_by_own_separator(text: Str, separator: csv.Separator, is_first: Bool) -> Row {
  tried = all_separators.map(other => trimmed(rows.first(text, other)))
  quoted = tried.filter(row => row.marks == :quoting)
  if quoted.first_where(row => has_seats_or_stance(row.cells)) is some(row) { return row }

  for row in tried {
    // If the search went on, Red;"1,200 would be 200 seats.
    if row.marks == :left_open { break }
    if has_seats_or_stance(row.cells) { return row }
  }

  if quoted.first() is some(row) { return row }
  if tried.filter(row => row.marks == :left_open).max_by(row => row.size) is some(row) {
    return row
  }

  own = trimmed(rows.first(text, separator))
  if not is_name_alone(own.cells) { return own }
  tried.first_where(row => is_heading_or_total(row.cells, is_first)) else own
}

fn trimmed(row: Row) -> Row {
  Row { ..row, cells: row.cells.map(cell => Text(unicode.trim(cell))) }
}

// A line may not have the separator that the rest of the list has, as when it's typed under lines
// from a spreadsheet. It then looks like a name alone, so it's split again if that finds the seats
// or a stance, or else a heading or a total.
fn cells_in(row: [Text], separator: csv.Separator, is_first: Bool) -> List<Text> {
  if separator == ',' and with_thousands_restored(row) is some(restored) { return restored }
  cells = row.map(cell => Text(unicode.trim(cell)))
  if not is_name_alone(cells) { return cells }

  // If the list's own separator is in the name, it was quoted.
  splits = other_separators.filter(other => other != separator).map(other => split(cells[0], other))
  splits.first_where(parts => has_seats_or_stance(parts))
    else splits.first_where(parts => is_heading_or_total(parts, is_first))
    else cells
}

// In a list that has commas, a line such as "Red|1,200" has been cut inside its seats.
fn with_thousands_restored(row: [Text]) -> List<Text>? {
  line = row.join(",")
  [split(line, ';'), split(line, '|')].first_where(
    parts => parts.get(1) is some(seats) and seats.has(',') and parse_number(seats) is not none
  )
}

fn split(line: Str, separator: csv.Separator) -> List<Text> {
  line.split(separator).list().map(part => Text(unicode.trim(part)))
}

fn is_name_alone(cells: [Text]) -> Bool {
  not cells.is_empty() and cells[1..].all(cell => cell.is_empty())
}

// A number with no stance after it is left alone, since "Labour 48" can't be told from "Ward 3".
fn ends_in_seats_and_stance(name: Str) -> Bool {
  words = unicode
    .split_where(name, char => char.is_space() or char is ',' | ';' | '|')
    .filter(word => not word.is_empty())
  number_at =
    words.find_last_where(word => word.bytes.all(byte => byte.is_digit())) else return false
  is_stance(words[number_at + 1..].join(" "))
}

fn has_seats_or_stance(cells: [Text]) -> Bool {
  cells[1..].any(cell => parse_number(cell) is not none or is_stance(cell))
}

fn is_bloc(cells: [Text]) -> Bool {
  parse_seats(cells.get(1) else "") is not none
    and stance_called(unicode.lower(cells.get(2) else "")) is not none
    and (cells.size <= 3 or cells[3..].all(cell => cell.is_empty()))
}

fn is_heading_or_total(cells: [Text], is_first: Bool) -> Bool {
  is_heading(cells, is_first) or is_total(cells[0])
}

fn is_stance(cell: Str) -> Bool {
  not cell.is_empty() and stance_called(unicode.lower(cell)) is not none
}

// A bloc may be called Group or Member, so only the first line with text is judged by its name.
fn is_heading(cells: [Text], is_first: Bool) -> Bool {
  if unicode.lower(cells.get(1) else "") is "seats" | "members" | "votes" { return true }
  is_first
    and unicode.lower(cells[0]) is "name" | "party" | "bloc" | "group" | "member"
    and not cells[1..].any(cell => is_number(cell) or is_stance(cell))
}

fn is_total(name: Str) -> Bool {
  unicode.lower(unicode.trim(name.strip_suffix(":") else name)) is "total" | "totals"
}

// This takes in numbers that can't be seats, such as 2.5, and those with spaces for the thousands.
fn is_number(cell: Text) -> Bool {
  unicode.words(cell).join("").replace(",", "").to_float() is not none
}

fn add_row(edit chamber: Chamber, cells: [Text], line: Int) fails Mistake {
  proved require cells.size > 0 and chamber.allows_name(cells[0], except: none)

  (name, size, standing) = (cells[0], cells.get(1) else "", cells.get(2) else "")
  if cells.size > 3 and cells[3..].any(cell => not cell.is_empty()) {
    fail Mistake { line, message: "Give only a name, the seats and a stance." }
  }

  seats = parse_seats(size) else fail Mistake {
    line,
    message: "“{size}” isn't a number of seats from 1 to {max_seats.with_commas()}.",
  }

  stance = stance_called(unicode.lower(standing)) else fail Mistake {
    line,
    message: "“{standing}” isn't a stance. Use a column's name, such as For or Leaning against.",
  }

  if chamber.blocs.size >= max_blocs {
    fail Mistake { line, message: "A list can have at most {max_blocs.with_commas()} blocs." }
  }

  chamber.add_with_checked_name(name, seats, stance) catch _ {
    fail Mistake { line, message: "That makes more than {max_seats.with_commas()} seats." }
  }
}

fn parse_seats(cell: Str) -> Seats? {
  if cell.is_empty() { return 1 }
  Seats.of(try parse_number(cell))
}

// A comma may mark the thousands, and nothing else.
fn parse_number(cell: Str) -> Int? {
  number = try cell.replace(",", "").to_int()
  if cell.has(',') and cell != number.with_commas() { none } else { number }
}
