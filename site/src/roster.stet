// Reads a list of blocs that was typed, or pasted from a spreadsheet or a CSV file. Each line has a
// name, then the seats and the stance. A name alone is one undecided member.
import csv
import ./cells { Cells, parse_number }
import ./rows { Marks }
import ./rules/chamber { Bloc, Chamber }
import ./rules/names
import ./rules/voting { max_seats }
import ./wording

// Every bloc is drawn as a card, and the board is slow with many more than this.
pub const max_blocs = 1000

// The comma is tried last, since it may only mark the thousands.
const other_separators: List<csv.Separator> = [';', '|', ',']
const all_separators: List<csv.Separator> = ['\t', ';', '|', ',']

// `lone_names` are those of the lines that gave nothing else, and so were taken for single members.
// `without_stance` are the blocs whose lines gave seats but no stance, as a misnamed total does.
pub data Roster { chamber: Chamber, lone_names: List<Text>, without_stance: List<Bloc> }

pub data Mistake { line: Int, message: Text }

// A table's own sum of its seats, with the number as it was written.
data Total { line: Int, number: Text? }

pub fn read(text: Str) -> Roster fails Mistake {
  separator = main_separator(text)
  var rest = text, next_line = 1
  var chamber = Chamber(""), lone_names = List<Text>(), without_stance = List<Bloc>()
  var taken = chamber.taken_names(), totals = List<Total>(), is_first = true
  while not rest.is_empty() {
    invariant every bloc in chamber.blocs { taken.has_key(names.key_of(bloc.name)) }

    row = first_row(rest, separator, is_first)
    (cells, line) = (row.cells, next_line)
    next_line += rows.line_breaks_in(rest[..row.size])
    if row.marks == :left_open {
      fail Mistake {
        line: next_line,
        message: "A quotation mark opens a cell that isn't closed on this line. Remove the mark, or close the cell on the same line and double any mark inside it.",
      }
    }

    rest = rest[row.size..]
    if cells.is_blank() { continue }
    is_skipped = chamber.blocs.is_empty() and cells.is_heading(is_first)
    is_first = false
    if is_skipped { continue }
    if cells.is_total() {
      totals.push(Total { line, number: cells.first_number() })
      continue
    }

    if cells.lacks_separators() {
      fail Mistake { line, message: "Put commas between the name, the seats and the stance." }
    }

    if taken.problem(cells.name()) is some(message) { fail Mistake { line, message } }
    taken.add(cells.name())
    add_row(edit chamber, cells, line)
    if cells.is_name_alone() { lone_names.push(cells.name()) }
    if cells.has_seats_but_no_stance() {
      without_stance.push(chamber.blocs.last() else panic("one has just been added"))
    }
  }

  seats = chamber.seats()
  for total in totals { total.check(seats) }
  Roster { chamber, lone_names, without_stance }
}

fn Total.check(self, seats: Int) fails Mistake {
  listed = "list's blocs have {wording.seats(seats)}"
  number = @number
    else fail Mistake { line: @line, message: "The total has no number. The {listed}." }
  if parse_number(number) != seats {
    fail Mistake { line: @line, message: "The total is {number}, but the {listed}." }
  }
}

// The guess is misled by a space beside a quoted cell.
fn main_separator(text: Str) -> csv.Separator {
  if text.has('\t') { return '\t' }
  csv.guess_separator(text.replace(` "`, `"`).replace(`" `, `"`))
}

// A row, with its cells trimmed.
data Cut { cells: Cells, marks: Marks, size: Int }

fn first_row(text: Str, separator: csv.Separator, is_first: Bool) -> Cut {
  row = rows.first(text, separator)
  if row.marks is :loose | :left_open { return row_by_own_separator(text, separator, is_first) }

  // A spreadsheet quotes a whole line that was typed into one of its cells. Anything else that's
  // quoted stays in one piece.
  cells = cells_in(row.cells, separator, is_first)
  if row.marks == :unmarked or cells.is_bloc() or is_heading_or_total(cells, is_first) {
    Cut { cells, marks: row.marks, size: row.size }
  } else {
    trimmed(row)
  }
}

// Marks that make no sense with the list's separator may do with another, so each is tried.
fn row_by_own_separator(text: Str, separator: csv.Separator, is_first: Bool) -> Cut {
  tried = all_separators.map(other => trimmed(rows.first(text, other)))
  quoted = tried.filter(row => row.marks == :quoting)
  if quoted.first_where(row => row.cells.has_seats_or_stance()) is some(row) { return row }

  for row in tried {
    // If the search went on, Red;"1,200 would be 200 seats.
    if row.marks == :left_open { break }
    if row.cells.has_seats_or_stance() { return row }
  }

  if quoted.first() is some(row) { return row }
  if tried.filter(row => row.marks == :left_open).max_by(row => row.size) is some(row) {
    return row
  }

  own = trimmed(rows.first(text, separator))
  if not own.cells.is_name_alone() { return own }
  tried.first_where(row => is_heading_or_total(row.cells, is_first)) else own
}

fn trimmed(row: rows.Row) -> Cut {
  Cut { cells: Cells(row.cells), marks: row.marks, size: row.size }
}

// A line may not have the separator that the rest of the list has, as when it's typed under lines
// from a spreadsheet. It then looks like a name alone, so it's split again if that finds the seats
// or a stance, or else a heading or a total.
fn cells_in(row: [Text], separator: csv.Separator, is_first: Bool) -> Cells {
  if separator == ',' and with_thousands_restored(row) is some(restored) { return restored }
  cells = Cells(row)
  if not cells.is_name_alone() { return cells }

  // If the list's own separator is in the name, it was quoted.
  splits =
    other_separators.filter(other => other != separator).map(other => split(cells.name(), other))
  splits.first_where(parts => parts.has_seats_or_stance())
    else splits.first_where(parts => is_heading_or_total(parts, is_first))
    else cells
}

// In a list that has commas, a line such as "Red|1,200" has been cut inside its seats.
fn with_thousands_restored(row: [Text]) -> Cells? {
  line = row.join(",")
  [split(line, ';'), split(line, '|')].first_where(parts => parts.has_thousands_of_seats())
}

fn split(line: Str, separator: csv.Separator) -> Cells {
  Cells(line.split(separator).list().map(part => Text(part)))
}

fn is_heading_or_total(cells: Cells, is_first: Bool) -> Bool {
  cells.is_heading(is_first) or cells.is_total()
}

fn add_row(edit chamber: Chamber, cells: Cells, line: Int) fails Mistake {
  proved require chamber.allows_name(cells.name(), except: none)

  (seats, stance) = cells.seats_and_stance() catch fault {
    fail Mistake { line, message: fault.message }
  }

  if chamber.blocs.size >= max_blocs {
    fail Mistake { line, message: "A list can have at most {max_blocs.with_commas()} blocs." }
  }

  chamber.add_with_checked_name(cells.name(), seats, stance) catch _ {
    fail Mistake { line, message: "That makes more than {max_seats.with_commas()} seats." }
  }
}
