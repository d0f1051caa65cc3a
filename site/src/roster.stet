// Reads a list of blocs that was typed, or pasted from a spreadsheet or a CSV file. Each line has a
// name, then the seats and the stance. A name alone is one undecided member.
import csv { Separator }
import ./cells { Cells, parse_number }
import ./rows
import ./rules/chamber { Bloc, Chamber }
import ./rules/names { Taken }
import ./rules/voting { max_seats }
import ./separators
import ./wording

// Every bloc is drawn as a card, and the board is slow with many more than this.
pub const max_blocs = 1000

// `lone_names` are those of the lines that gave nothing else, and so were taken for single members.
// `without_stance` are the blocs whose lines gave seats but no stance, as a misnamed total does.
pub data Roster { chamber: Chamber, lone_names: List<Text>, without_stance: List<Bloc> }

pub data Mistake { line: Int, message: Text }

// A line's cells, and its place in the list.
data Source { line: Int, cells: Cells }

// A table's own sum of its seats, with the number as it was written.
data Total { line: Int, number: Text? }

type Item = bloc(Source) | total(Total)

// Gives the first mistake in a bloc's line, or else the first total that's wrong.
pub fn read(text: Str) -> Roster fails Mistake {
  var reader = Reader { rest: text, usual_separator: separators.usual_in(text) }
  var draft = Draft { chamber: Chamber(""), taken: Taken() }, totals = List<Total>()
  while reader.next() is some(item) {
    match take item {
      :bloc(source) => draft.add(source)
      :total(total) => totals.push(total)
    }
  }

  seats = draft.chamber.seats()
  for total in totals { total.check(seats) }
  draft.roster()
}

// Goes through a list one line at a time, so that a long one is read no further than its mistake.
type Reader {
  rest: Str,
  usual_separator: Separator,
  line: Int = 1,
  is_first: Bool = true,
  is_above_blocs: Bool = true,
}

// Skips blank lines, and the headings above the blocs.
fn Reader.next(edit self) -> Item? fails Mistake {
  while not @rest.is_empty() {
    Source { line, cells } = @take_line()
    if cells.is_blank() { continue }
    is_heading = @is_above_blocs and cells.is_heading(@is_first)
    @is_first = false
    if is_heading { continue }
    if cells.is_total() { return :total(Total { line, number: cells.first_number() }) }
    @is_above_blocs = false
    return :bloc(Source { line, cells })
  }

  none
}

// A quoted cell may have line breaks, so this can move on by several lines.
fn Reader.take_line(edit self) -> Source fails Mistake {
  (line, cut) = (@line, separators.cut_line(@rest, @usual_separator, @is_first))
  @line += rows.line_breaks_in(@rest[..cut.size])
  if cut.marks == :left_open {
    fail Mistake {
      line: @line,
      message: "A quotation mark opens a cell that isn't closed on this line. Remove the mark, or close the cell on the same line and double any mark inside it.",
    }
  }

  @rest = @rest[cut.size..]
  Source { line, cells: cut.cells }
}

// The blocs that have been read so far, and the cells that each came from. The names are kept in
// `taken`, since going through the blocs afresh for each line would be slow.
type Draft { chamber: Chamber, taken: Taken, cells: List<Cells> = [] }
  claim every bloc in @chamber.blocs { @taken.has_key(names.key_of(bloc.name)) }

fn Draft.add(edit self, take source: Source) fails Mistake {
  Source { line, cells } = take source
  if cells.lacks_separators() {
    fail Mistake { line, message: "Put commas between the name, the seats and the stance." }
  }

  name = cells.name()
  if @taken.problem(name) is some(message) { fail Mistake { line, message } }
  (seats, stance) = cells.seats_and_stance() catch fault {
    fail Mistake { line, message: fault.message }
  }

  if @chamber.blocs.size >= max_blocs {
    fail Mistake { line, message: "A list can have at most {max_blocs.with_commas()} blocs." }
  }

  @chamber.add_with_checked_name(name, seats, stance) catch _ {
    fail Mistake { line, message: "That makes more than {max_seats.with_commas()} seats." }
  }

  @taken.add(name)
  @cells.push(cells)
}

fn Draft.roster(take self) -> Roster {
  var lone_names = List<Text>(), without_stance = List<Bloc>()
  for at, bloc in @chamber.blocs {
    if @cells[at].is_name_alone() { lone_names.push(bloc.name) }
    if @cells[at].has_seats_but_no_stance() { without_stance.push(bloc) }
  }

  Roster { chamber: @chamber, lone_names, without_stance }
}

fn Total.check(self, seats: Int) fails Mistake {
  listed = "list's blocs have {wording.seats(seats)}"
  number = @number
    else fail Mistake { line: @line, message: "The total has no number. The {listed}." }
  if parse_number(number) != seats {
    fail Mistake { line: @line, message: "The total is {number}, but the {listed}." }
  }
}
