type Symbols = List<u8> where it.size <= 12

const symbols: List<Text> = [`"`, `"`, ",", ";", " ", "é", "\n", "\r\n"]

test "a row that's strict CSV has the cells that the csv library gives it" (picks: Symbols) {
  text = "A," + picks.map(pick => symbols[Int(pick) % symbols.size]).join("")
  row = first(text, ',')
  var reader = csv.reader(text, ',')
  _ = reader.next() catch _ { return }
  if reader.row.any(cell => cell.has('\n') and (cell.has(',') or cell.has(';'))) {
    expect row.marks == :left_open
  } else {
    expect row.cells == reader.row and row.marks is :unmarked | :quoting
  }
}
