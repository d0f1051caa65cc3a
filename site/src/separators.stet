// Which separator a list's line is cut at. The lines needn't agree, since one may be typed under
// others that were pasted from a spreadsheet. So each is cut at the list's usual separator, its
// rival cuts are gathered, and the numbered rules in `better_cut` choose among them.
import csv { Separator }
import ./cells { Cells }
import ./rows { Marks, Row }

// One way to read a line. Its marks and size are as in a Row.
pub data Cut { cells: Cells, marks: Marks, size: Int }

pub fn usual_in(list: Str) -> Separator {
  if list.has('\t') { return '\t' }

  // The guess is misled by a space beside a quoted cell.
  csv.guess_separator(list.replace(` "`, `"`).replace(`" `, `"`))
}

// Cuts the line at the start of `text`. `is_first` says that only blank lines are above it.
pub fn cut_line(text: Str, usual_separator: Separator, is_first: Bool) -> Cut {
  row = rows.first(text, usual_separator)
  usual = cut_of(row)
  rivals = if row.marks is :loose | :left_open {
    // Marks that make no sense with the usual separator may do with another.
    rows.separators.map(separator => cut_of(rows.first(text, separator)))
  } else {
    splits_of(row, usual.cells, usual_separator)
  }

  better_cut(usual, rivals, is_first) else usual
}

// The first rule that applies decides, and within a rule the earlier rival wins. Returns none if
// the usual cut stands.
fn better_cut(usual: Cut, rivals: [Cut], is_first: Bool) -> Cut? {
  // 1. A cut that makes sense of every mark, and finds seats or a stance, as the commas do in
  // `Ward;3;East, "4"`.
  quoted = rivals.filter(cut => cut.marks == :quoting)
  if quoted.first_where(cut => cut.cells.has_seats_or_stance()) is some(cut) { return cut }

  // 2. Any other that finds seats or a stance, as in `Red;4` or `Party "Unity", 12`. This stops at
  // a rival that leaves a cell open, or else `Red;"1,200` would be 200 seats.
  for cut in rivals {
    if cut.marks == :left_open { break }
    if cut.cells.has_seats_or_stance() { return unless_it_spoils_a_name(cut, usual, is_first) }
  }

  // 3. One that only makes sense of every mark, so that `"Red";many` is refused for its seats.
  if quoted.first() is some(cut) { return cut }

  // 4. One that leaves a cell open, so that the list is refused. The one that got furthest has
  // passed the cells that are closed, and so gives the line of the mark that's at fault.
  if rivals.filter(cut => cut.marks == :left_open).max_by(cut => cut.size) is some(cut) {
    return cut
  }

  // 5. The usual cut, if it finds anything beside a name.
  if not usual.cells.is_name_alone() { return none }

  // 6. One that finds a heading or a total, as in `Party;Seats`. Otherwise the line is just a name.
  rivals.first_where(cut => is_heading_or_total(cut.cells, is_first))
}

// A spreadsheet quotes a whole line that was typed into one of its cells, so "Blue, 30, against" is
// split. Any other quoted text, such as "Vote, Yes", stays in one piece.
fn unless_it_spoils_a_name(cut: Cut, usual: Cut, is_first: Bool) -> Cut? {
  if usual.marks != :quoting or cut.cells.is_bloc() or is_heading_or_total(cut.cells, is_first) {
    cut
  } else {
    none
  }
}

// The rivals of a row whose marks are all accounted for, so that only its cells' text is left to
// split.
fn splits_of(row: Row, cells: Cells, usual_separator: Separator) -> List<Cut> {
  var found = List<Cells>()

  // Commas cut `Red|1,200` inside its seats, so the line is put together again.
  if usual_separator == ',' {
    found += split(row.cells.join(","), except: ',').filter(it => it.has_thousands_of_seats())
  }

  // A line with another separator looks like a name alone. If the usual one is in that name, it was
  // quoted.
  if cells.is_name_alone() { found += split(cells.name(), except: usual_separator) }
  found.map(parts => Cut { cells: parts, marks: :unmarked, size: row.size })
}

// The text's parts by each separator that it has.
fn split(text: Str, except: Separator) -> List<Cells> {
  rows.separators
    .filter(separator => separator != except and text.has(separator))
    .map(separator => Cells(text.split(separator).list().map(part => Text(part))))
}

fn cut_of(row: Row) -> Cut {
  Cut { cells: Cells(row.cells), marks: row.marks, size: row.size }
}

fn is_heading_or_total(cells: Cells, is_first: Bool) -> Bool {
  cells.is_heading(is_first) or cells.is_total()
}
