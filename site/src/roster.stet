// Reads a list of blocs that was typed, or pasted from a spreadsheet or a CSV file. Each line has a
// name, then the seats and the stance. A name alone is one undecided member.
import ./cells { Cells, parse_number }
import ./rows
import ./rules/chamber { Bloc, Chamber }
import ./rules/names
import ./rules/voting { max_seats }
import ./separators
import ./wording

// Every bloc is drawn as a card, and the board is slow with many more than this.
pub const max_blocs = 1000

// `lone_names` are those of the lines that gave nothing else, and so were taken for single members.
// `without_stance` are the blocs whose lines gave seats but no stance, as a misnamed total does.
pub data Roster { chamber: Chamber, lone_names: List<Text>, without_stance: List<Bloc> }

pub data Mistake { line: Int, message: Text }

// A table's own sum of its seats, with the number as it was written.
data Total { line: Int, number: Text? }

pub fn read(text: Str) -> Roster fails Mistake {
  separator = separators.usual_in(text)
  var rest = text, next_line = 1
  var chamber = Chamber(""), lone_names = List<Text>(), without_stance = List<Bloc>()
  var taken = chamber.taken_names(), totals = List<Total>(), is_first = true
  while not rest.is_empty() {
    invariant every bloc in chamber.blocs { taken.has_key(names.key_of(bloc.name)) }

    row = separators.cut_line(rest, separator, is_first)
    (cells, line) = (row.cells, next_line)
    next_line += rows.line_breaks_in(rest[..row.size])
    if row.marks == :left_open {
      fail Mistake {
        line: next_line,
        message: "A quotation mark opens a cell that isn't closed on this line. Remove the mark, or close the cell on the same line and double any mark inside it.",
      }
    }

    rest = rest[row.size..]
    if cells.is_blank() { continue }
    is_skipped = chamber.blocs.is_empty() and cells.is_heading(is_first)
    is_first = false
    if is_skipped { continue }
    if cells.is_total() {
      totals.push(Total { line, number: cells.first_number() })
      continue
    }

    if cells.lacks_separators() {
      fail Mistake { line, message: "Put commas between the name, the seats and the stance." }
    }

    if taken.problem(cells.name()) is some(message) { fail Mistake { line, message } }
    taken.add(cells.name())
    add_row(edit chamber, cells, line)
    if cells.is_name_alone() { lone_names.push(cells.name()) }
    if cells.has_seats_but_no_stance() {
      without_stance.push(chamber.blocs.last() else panic("one has just been added"))
    }
  }

  seats = chamber.seats()
  for total in totals { total.check(seats) }
  Roster { chamber, lone_names, without_stance }
}

fn Total.check(self, seats: Int) fails Mistake {
  listed = "list's blocs have {wording.seats(seats)}"
  number = @number
    else fail Mistake { line: @line, message: "The total has no number. The {listed}." }
  if parse_number(number) != seats {
    fail Mistake { line: @line, message: "The total is {number}, but the {listed}." }
  }
}

fn add_row(edit chamber: Chamber, cells: Cells, line: Int) fails Mistake {
  proved require chamber.allows_name(cells.name(), except: none)

  (seats, stance) = cells.seats_and_stance() catch fault {
    fail Mistake { line, message: fault.message }
  }

  if chamber.blocs.size >= max_blocs {
    fail Mistake { line, message: "A list can have at most {max_blocs.with_commas()} blocs." }
  }

  chamber.add_with_checked_name(cells.name(), seats, stance) catch _ {
    fail Mistake { line, message: "That makes more than {max_seats.with_commas()} seats." }
  }
}
