// Cuts the first row of a text into its cells. The csv library can't do this for a list, since it
// takes one separator for all the lines, and lets a quoted cell run on over any number of them.
import csv
import unicode

// What a row's quotation marks do. They're `loose` if any is left in a cell that isn't quoted. A
// row with more than one kind has the last of these.
pub type Marks = unmarked | quoting | loose | left_open

// `size` counts the bytes to the end of the row's line break, or else up to the cell that's left
// open.
pub data Row { cells: List<Text>, marks: Marks, size: Int }

// `size` counts the bytes up to the separator or the line break.
data Cell { text: Text, marks: Marks, size: Int }

// They're tried in this order. The comma is last, since it may only mark the thousands.
pub const separators: List<csv.Separator> = ['\t', ';', '|', ',']
const separator_bytes = ascii_set_where(byte => separators.any(separator => separator == byte))
const line_ends = ascii_set("\r\n")

pub fn first(text: Str, separator: csv.Separator) -> Row {
  var row = Row { cells: [], marks: :unmarked, size: 0 }
  loop {
    cell = first_cell(text[row.size..], separator) else return Row { ..row, marks: :left_open }
    row.cells.push(cell.text)
    if Int(cell.marks) > Int(row.marks) { row.marks = cell.marks }
    row.size += cell.size
    rest = text[row.size..]
    if rest.is_empty() { return row }
    row.size += if rest.starts_with("\r\n") { 2 } else { 1 }
    if line_ends.has(rest[0]) { return row }
  }
}

pub fn is_separator(char: Char) -> Bool { separators.any(separator => Char(separator) == char) }

// A line may end in CR LF, or in either by itself.
pub fn line_breaks_in(text: Str) -> Int {
  text.replace("\r\n", "\n").bytes.count(byte => line_ends.has(byte))
}

// Returns none if a mark opens the cell, and none closes it.
fn first_cell(text: Str, separator: csv.Separator) -> Cell? {
  opened =
    without_padding(text, separator).strip_prefix(`"`) else return unquoted(text, 0, separator)
  end = try closing_mark(opened)
  (inside, after) = (opened[..end], opened[end + 1..])

  // A cell that has both would swallow other blocs' lines, so the second mark is another stray.
  has_line_break = inside.bytes.find_in(line_ends) is not none
  if has_line_break and inside.bytes.find_in(separator_bytes) is not none { return none }

  rest = without_padding(after, separator)
  if rest.is_empty() or ends_cell(rest[0], separator) {
    return Cell { text: inside.replace(`""`, `"`), marks: :quoting, size: text.size - rest.size }
  }

  // The pair is around a name's first words, unless its second mark is opening another word.
  opens_word = rest.size == after.size and ends_between_words(inside)
  if has_line_break or opens_word { return none }
  unquoted(text, text.size - after.size, separator)
}

// No separator before `from` ends the cell.
fn unquoted(text: Str, from: Int, separator: csv.Separator) -> Cell {
  end = from
    + (text.bytes[from..].find_where(byte => ends_cell(byte, separator)) else text.size - from)
  marks = if text[..end].has('"') { Marks.loose } else { :unmarked }
  Cell { text: text[..end], marks, size: end }
}

// A doubled mark stands for one, and closes nothing.
fn closing_mark(opened: Str) -> Int? {
  var at = try opened.find('"')
  while opened[at + 1..].starts_with(`"`) { at += 2 + try opened[at + 2..].find('"') }
  at
}

fn ends_cell(byte: u8, separator: csv.Separator) -> Bool {
  byte == separator or line_ends.has(byte)
}

fn ends_between_words(text: Str) -> Bool {
  last = text.bytes.last() else return true
  separator_bytes.has(last)
    or not unicode.split_suffix_where(text, char => char.is_space()).1.is_empty()
}

fn without_padding(text: Str, separator: csv.Separator) -> Str {
  unicode.split_prefix_where(
    text,
    char => (char.is_space() or char == '\u{feff}')
      and char is not '\r' | '\n'
      and char != Char(separator),
  ).1
}
