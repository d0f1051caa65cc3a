fn listing(text: Str) -> List<Text> {
  var chamber = Chamber("Senate")
  read_into(edit chamber, text)
  chamber.blocs.map(bloc => "{bloc.name}|{bloc.seats}|{bloc.stance.label}")
}

test "commas, semicolons and tabs all separate the cells" {
  text = "Party, Seats, Stance\r\nRed, 40, for\r\n\r\n Blue ,35,Leaning Against\r\nGreen,25\r\n"
  expect listing(text.replace(",", each(",", ";", "\t")))
    == ["Red|40|For", "Blue|35|Leaning against", "Green|25|Undecided"]
}

test "every column's name is read as its stance" {
  stance = each(Stance.all)
  expect listing("Red,1,{stance.label}") == ["Red|1|{stance.label}"]
}

test "a name alone is one undecided member" {
  expect listing("Ann\nBob,,no") == ["Ann|1|Undecided", "Bob|1|Against"]
  expect listing("").is_empty()
}

test "a name may have a comma if it's quoted or comes from a spreadsheet" {
  expect listing(`"Smith, Ann",2`) == ["Smith, Ann|2|Undecided"]
  expect listing(`"Ward, 3"`) == ["Ward, 3|1|Undecided"]
  expect listing("Smith, Ann\t2") == ["Smith, Ann|2|Undecided"]
  expect listing("Smith, Ann\t\nWard, 3\t2") == ["Smith, Ann|1|Undecided", "Ward, 3|2|Undecided"]
}

test "a mistake is reported with its line" {
  bad = each(
    "Blue,many",
    "Blue,0",
    `Bl"ue,3`,
    "{"x".repeat(61)},3",
    "Blue,2.5",
    "Blue,3,maybe",
    "red,3",
    ",3",
    "Blue,1,200",
    "Blue,3,for,4",
    "Blue,9961",
  )
  expect listing("Red,40\n\n{bad}\nGreen,1") fails Mistake { line: 3, .. }
}

test "a list may have a thousand blocs, and no more" {
  lines = List.filled_by(1001, at => "Member {at}")
  expect listing(lines.join("\n")) fails Mistake { line: 1001, .. }
}

test "any text is either read or refused" (text: Text) {
  _ = listing(text) catch Mistake(mistake) { expect mistake.line >= 1 }
}

test "a stance may be given as a vote" {
  expect listing("A,1,yes\nB,1,Aye\nC,1,no\nD,1,abstain")
    == ["A|1|For", "B|1|For", "C|1|Against", "D|1|Abstaining"]
}

test "only a line above the blocs is taken for a heading" {
  expect listing("Red,40\nBlue,seats") fails Mistake { line: 2, .. }
}

test "a stray tab doesn't turn a typed list into single members" {
  expect listing("Labour, 48, for\t\nTories, 40, against") == ["Labour|48|For", "Tories|40|Against"]
}

test "a line can be typed under those that were pasted from a spreadsheet" {
  expect listing("Labour\t48\tfor\nGreens, 5, against") == ["Labour|48|For", "Greens|5|Against"]
}

// How a line is written, whatever the lines around it look like.
table Style   | separator: Str | ending: Str {
  typed       | ", "           | ""
  stray_tab   | ", "           | "\t"
  commas      | ","            | ""
  semicolons  | ";"            | ""
  bars        | "|"            | ""
  spreadsheet | "\t"           | ""
}

type Few = Int where 1 <= it <= 99
data Line { style: Style, seats: Few?, stance: Stance? }
type Lines = List<Line> where it.size <= 30

fn Style.write(self, cells: [Text]) -> Text { "{cells.join(@separator)}{@ending}\n" }

test "every line gives the bloc that was written on it" (heading: Style?, lines: Lines) {
  var text = heading.map(style => style.write(["Party", "Seats", "Stance"])) else ""
  var expected = List<Text>()
  for at, line in lines {
    var cells: List<Text> = ["Bloc {at}", line.seats.map(seats => "{seats}") else ""]
    cells.push(line.stance?.label else "")
    while cells.last() == "" { _ = cells.pop() }
    text += line.style.write(cells)
    expected.push("Bloc {at}|{line.seats else 1}|{(line.stance else :undecided).label}")
  }

  expect listing(text) == expected
}

test "a mistake is reported however its line and the others are written" {
  (others, style) = (each(Style.all), each(Style.all))
  (seats, stance) = each(("0", "for"), ("many", "for"), ("5", "maybe"), ("for", ""))
  text = others.write(["Red", "4"]) + style.write(["Blue", seats, stance])
  expect listing(text) fails Mistake { line: 2, .. }
}

test "seats may have a comma for the thousands, as a spreadsheet shows them" {
  expect listing("Red\t1,200\tfor") == ["Red|1200|For"]
}

test "any number of seats is read back as the page writes it" {
  for seats in 1..=max_seats {
    expect listing("Red\t{seats.with_commas()}") == ["Red|{seats}|Undecided"]
  }
}

test "a decimal comma isn't taken for thousands" {
  expect listing("Red\t" + each("2,5", "12,00", "0,120", ",120", "120,")) fails Mistake { .. }
}

test "a table's total isn't a bloc" {
  text = each(
    "Labour, 48, for\nTories, 40, against\nTotal, 88",
    "TOTALS:, 88\nLabour, 48, for\nTories, 40, against",
  )
  expect listing(text) == ["Labour|48|For", "Tories|40|Against"]
}
