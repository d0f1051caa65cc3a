// An example of each of the rules that choose a line's cut. roster.tests tries them in whole lists.

fn cells_of(line: Str, usual: Separator) -> Text {
  cut = cut_line(line, usual, is_first: false)
  if cut.marks == :left_open {
    "left open after {cut.size} bytes"
  } else {
    cut.cells.all.join(" / ")
  }
}

test "a cut that makes sense of every mark beats an earlier one that finds seats" {
  expect cells_of(`Ward;3;East, "4"`, '\t') == "Ward;3;East / 4"
  expect cells_of(`"Ward;3;for", 2`, '\t') == "Ward;3;for / 2"
}

test "the first separator that finds seats or a stance is taken, unless a cell is left open" {
  expect cells_of("Red;4", ',') == "Red / 4" and cells_of("Red|4;5", '\t') == "Red|4 / 5"
  expect cells_of(`Party "Unity", 12`, '\t') == `Party "Unity" / 12`
  expect cells_of(`Red;"1,200`, ',') == "left open after 4 bytes"
}

test "a cut that makes sense of every mark is taken even if it finds no seats" {
  expect cells_of(`"Red";many`, '\t') == "Red / many"
}

test "of the cuts that leave a cell open, the one that got furthest is taken" {
  expect cells_of("\"A\nB\",\"3", '\t') == "left open after 6 bytes"
}

test "a heading or a total is looked for only if the usual cut finds just a name" {
  expect cells_of("Party;Seats", ',') == "Party / Seats"
  expect cells_of(`Total;"all" here,x`, ',') == `Total;"all" here / x`
}

test "commas don't cut the thousands of a line that has another separator" {
  expect cells_of("Red|1,200", ',') == "Red / 1,200" and cells_of("Red|1,20", ',') == "Red|1 / 20"
}

test "a quoted cell is split only into a bloc, a heading or a total" {
  expect cells_of(`"Blue, 30, against"`, '\t') == "Blue / 30 / against"
  expect cells_of(`"Total, 30, all"`, '\t') == "Total / 30 / all"
  expect cells_of(`"Vote, Yes"`, '\t') == "Vote, Yes"
    and cells_of("Vote, Yes", '\t') == "Vote / Yes"
}
