import ./rules/chamber { Seats, Stance }

fn listing(text: Str) -> List<Text> {
  read(text).chamber.blocs.map(bloc => "{bloc.name}|{bloc.seats}|{bloc.stance.label}")
}

fn mistake_in(text: Str) -> Mistake {
  blocs = listing(text) catch Mistake(mistake) { return mistake }
  panic("it was read as {blocs.join(", ")}")
}

test "commas, semicolons and tabs all separate the cells" {
  text = "Party, Seats, Stance\r\nRed, 40, for\r\n\r\n Blue ,35,Leaning Against\r\nGreen,25\r\n"
  expect listing(text.replace(",", each(",", ";", "\t")))
    == ["Red|40|For", "Blue|35|Leaning against", "Green|25|Undecided"]
}

test "every column's name is read as its stance" {
  stance = each(Stance.all)
  expect listing("Red,1,{stance.label}") == ["Red|1|{stance.label}"]
}

test "a name alone is one undecided member" {
  expect listing("Ann\nBob,,no") == ["Ann|1|Undecided", "Bob|1|Against"]
  expect listing("").is_empty()
}

test "a name may have a comma if it's quoted or comes from a spreadsheet" {
  expect listing(`"Smith, Ann",2`) == ["Smith, Ann|2|Undecided"]
  expect listing(`"Ward, 3"`) == ["Ward, 3|1|Undecided"]
  expect listing("Smith, Ann\t2") == ["Smith, Ann|2|Undecided"]
  expect listing("Smith, Ann\t\nWard, 3\t2") == ["Smith, Ann|1|Undecided", "Ward, 3|2|Undecided"]
}

test "a mistake is reported with its line" {
  bad = each(
    "Blue,many",
    "Blue,0",
    `"Blue,3`,
    "{"x".repeat(61)},3",
    "Blue,2.5",
    "Blue,3,maybe",
    "red,3",
    ",3",
    "Blue,1,200",
    "Blue,3,for,4",
    "Blue,9961",
  )
  expect listing("Red,40\n\n{bad}\nGreen,1") fails Mistake { line: 3, .. }
}

test "a list may have a thousand blocs, and no more" {
  lines = List.filled_by(1001, at => "Member {at}")
  expect listing(lines.join("\n")) fails Mistake { line: 1001, .. }
}

test "any text is either read or refused" (text: Text) {
  _ = listing(text) catch Mistake(mistake) { expect mistake.line >= 1 }
}

test "a stance may be given as a vote" {
  expect listing("A,1,yes\nB,1,Aye\nC,1,no\nD,1,abstain")
    == ["A|1|For", "B|1|For", "C|1|Against", "D|1|Abstaining"]
}

test "only a line above the blocs is taken for a heading" {
  expect listing("Red,40\nBlue,seats") fails Mistake { line: 2, .. }
}

test "a stray tab doesn't turn a typed list into single members" {
  expect listing("Labour, 48, for\t\nTories, 40, against") == ["Labour|48|For", "Tories|40|Against"]
}

test "a line can be typed under those that were pasted from a spreadsheet" {
  expect listing("Labour\t48\tfor\nGreens, 5, against") == ["Labour|48|For", "Greens|5|Against"]
}

// How a line is written, whatever the lines around it look like.
table Style   | separator: Str | ending: Str {
  typed       | ", "           | ""
  stray_tab   | ", "           | "\t"
  commas      | ","            | ""
  semicolons  | ";"            | ""
  bars        | "|"            | ""
  spreadsheet | "\t"           | ""
}

type Few = Int where 1 <= it <= 99
data Line { style: Style, seats: Few?, stance: Stance? }
type Lines = List<Line> where it.size <= 30

fn Style.write(self, cells: [Text]) -> Text { "{cells.join(@separator)}{@ending}\n" }

fn Line.write(self, name: Str) -> Text {
  var cells: List<Text> = [name, @seats.map(seats => "{seats}") else "", @stance?.label else ""]
  while cells.last() == "" { _ = cells.pop() }
  @style.write(cells)
}

fn Line.listed(self, name: Str) -> Text {
  "{name}|{@seats else 1}|{(@stance else :undecided).label}"
}

fn written(lines: [Line]) -> List<Text> {
  List.filled_by(lines.size, at => lines[at].write("Bloc {at}"))
}

fn listed(lines: [Line]) -> List<Text> {
  List.filled_by(lines.size, at => lines[at].listed("Bloc {at}"))
}

test "every line gives the bloc that was written on it" (heading: Style?, lines: Lines) {
  top = heading.map(style => style.write(["Party", "Seats", "Stance"])) else ""
  expect listing(top + written(lines).join("")) == listed(lines)
}

test "a mistake is reported however its line and the others are written" {
  (others, style) = (each(Style.all), each(Style.all))
  (seats, stance) = each(("0", "for"), ("many", "for"), ("5", "maybe"), ("for", ""))
  text = others.write(["Red", "4"]) + style.write(["Blue", seats, stance])
  expect listing(text) fails Mistake { line: 2, .. }
}

test "seats may have a comma for the thousands, as a spreadsheet shows them" {
  expect listing("Red\t1,200\tfor") == ["Red|1200|For"]
}

test "any number of seats is read back as the page writes it" {
  for seats in 1..=max_seats {
    expect listing("Red\t{seats.with_commas()}") == ["Red|{seats}|Undecided"]
  }
}

test "a decimal comma isn't taken for thousands" {
  expect listing("Red\t" + each("2,5", "12,00", "0,120", ",120", "120,")) fails Mistake { .. }
}

test "a table's total isn't a bloc" {
  text = each(
    "Labour, 48, for\nTories, 40, against\nTotal, 88",
    "TOTALS:, 88\nLabour, 48, for\nTories, 40, against",
  )
  expect listing(text) == ["Labour|48|For", "Tories|40|Against"]
}

test "a total that's wrong is refused with both figures, and one with no number with the list's" {
  (total, message) = each(
    ("Total, 90", "The total is 90, but the list's blocs have 88 seats."),
    ("Total, 20000", "The total is 20000, but the list's blocs have 88 seats."),
    ("Total, 88.5", "The total is 88.5, but the list's blocs have 88 seats."),
    ("Total", "The total has no number. The list's blocs have 88 seats."),
    ("Total, all", "The total has no number. The list's blocs have 88 seats."),
  )
  expect mistake_in("Labour, 48, for\nTories, 40, against\n{total}") == Mistake { line: 3, message }
}

test "every total is checked, so a subtotal is refused" {
  expect listing("Total, 9\nRed, 4\nBlue, 5\nTotal, 9").size == 2
  expect listing("Red, 4\nTotal, 4\nBlue, 5\nTotal, 9") fails Mistake { line: 2, .. }
}

test "a total's number may be in any column, and its other cells don't matter" {
  expect listing("Ann,,for\nBob,,for\n" + each("Total,,2", "Total,2,100%,all")).size == 2
}

test "a name that only has Total in it is a bloc" {
  name = each("Total Reform", "Subtotal", "Totality", "Total: Red")
  expect listing("Red, 88\n{name}, 5") == ["Red|88|Undecided", "{name}|5|Undecided"]
}

test "a total doesn't count toward the limits on seats and blocs" {
  expect listing("Red, 6000\nBlue, 4000\nTotal, 10000")
    == ["Red|6000|Undecided", "Blue|4000|Undecided"]
  members = List.filled_by(1000, at => "Member {at}").join("\n")
  expect listing("Party, Seats\n{members}\nTotal, 1000").size == 1000
}

type Figure = right | too_high | too_low | missing | in_words

test "a total is skipped if it's right, and otherwise refused" (
  lines: Lines,
  place: u8,
  style: Style,
) {
  (name, figure) = (each("Total", "TOTALS:", "total:", "toTals"), each(Figure.all))
  seats = lines.sum(line => line.seats else 1)
  cell: Text = match figure {
    :right => "{seats}"
    :too_high => "{seats + 1}"
    :too_low => "{seats - 1}"
    :missing => ""
    :in_words => "all"
  }

  var text = written(lines)
  at = Int(place) % (lines.size + 1)
  text.insert(at, style.write([name, cell]))
  if figure == :right {
    expect listing(text.join("")) == listed(lines)
  } else {
    mistake = mistake_in(text.join(""))
    expect mistake.line == at + 1 and mistake.message.contains(" {seats.with_commas()} seat")
    expect mistake.message.contains("is {cell},") == (figure is :too_high | :too_low)
  }
}

test "a heading isn't a member" {
  expect listing("Name\nAnn,,for\nBob,,for\nCy,,against")
    == ["Ann|1|For", "Bob|1|For", "Cy|1|Against"]
  expect listing("Party, MPs, Stance\nRed, 3, for") == ["Red|3|For"]
}

test "a line that's named like a heading is a bloc if it has seats, or isn't first" {
  expect listing("Group, 4, for\nMember") == ["Group|4|For", "Member|1|Undecided"]
  above = each("Name", "Party, Seats", "Total, 1")
  expect listing("{above}\nMember") == ["Member|1|Undecided"]
  expect listing("Red\t4\nGroup, The") == ["Red|4|Undecided", "Group, The|1|Undecided"]
  expect listing("Group, The; 2\nRed\t4") == ["Group, The|2|Undecided", "Red|4|Undecided"]
}

test "a first line with a number that can't be seats is refused, and isn't skipped" {
  rest = each("0", "-4", "2.5", "2,5", "1 200", "20,000", "9".repeat(30), "MPs\t4", "for")
  expect listing("Group\t{rest}\nRed\t3") fails Mistake { line: 1, .. }
}

test "a heading that names the seats may come under another heading" {
  expect listing("Name\nList, Votes\nRed, 3") == ["Red|3|Undecided"]
}

table Heading | first_cell: Str {
  names       | "Name"
  parties     | "PARTY"
  blocs       | "bloc"
  groups      | "gRoup"
  members     | "Member"
}

test "a heading adds no seat, however it's written" (heading: Heading, style: Style, lines: Lines) {
  blank = each("", "\n \n")
  others: List<Text> = each([], ["", ""], ["MPs"], ["", "Stance"], ["2024 seats", "Vote", "Notes"])
  top = blank + style.write([Text(heading.first_cell)] + others)
  expect listing(top + written(lines).join("")) == listed(lines)
}

test "a bloc's line isn't taken for a heading, unless it's first and only a heading's word" (
  heading: Heading,
  line: Line,
  lines: Lines,
  place: u8,
) {
  name = each(heading.first_cell, "{heading.first_cell} A")
  at = Int(place) % (lines.size + 1)
  var text = written(lines), expected = listed(lines)
  text.insert(at, line.write(name))
  is_bare = name == heading.first_cell and line.seats is none and line.stance is none
  if not (at == 0 and is_bare) { expected.insert(at, line.listed(name)) }
  expect listing(text.join("")) == expected
}

test "seats and a stance never end up in a name" (
  lines: Lines,
  place: u8,
  style: Style,
  seats: Seats,
) {
  stance = each(Stance.all.map(stance => Text(stance.label)) + ["YES", "aye", "no", "abstain"])
  gap = each(" ", "  ", "\u{a0}")
  var text = written(lines)
  at = Int(place) % (lines.size + 1)
  text.insert(at, style.write(["Ward 3 party {seats} {stance}".replace(" ", gap), ""]))
  expect mistake_in(text.join(""))
    == Mistake { line: at + 1, message: "Put commas between the name, the seats and the stance." }
}

test "a line that lacks its commas is refused, whatever its whole number and its name" {
  line = each(
    "Red 1,200 for",
    "Red 0 no",
    "Red {"9".repeat(30)} no",
    "48 for",
    "Red 48 for,",
    "Red,48 for",
    "{"x".repeat(60)} 4 no",
  )
  expect mistake_in("Blue\t3\n{line}").message.starts_with("Put commas between")
}

test "a name that doesn't end in a whole number and a stance is kept" {
  name =
    each("Labour 48", "Labour for", "Vote for 48", "Ward 3 leaning", "Route 2.5 no", "M25 against")
  expect listing(name) == ["{name}|1|Undecided"]
}

test "a name may end in a number and a stance, if its line gives more than the name" {
  expect listing("Prop 8 No, 3\nProp 8 Yes,, for") == ["Prop 8 No|3|Undecided", "Prop 8 Yes|1|For"]
}

test "a heading above bars doesn't cut seats at their thousands" {
  expect listing("Name\nRed|1,200\nTotal|1,200") == ["Red|1200|Undecided"]
}

type Thousands = Seats where 1000 <= it <= 7000

test "thousands are kept whole among any lines" (lines: Lines, seats: Thousands, stance: Stance?) {
  style = each(Style.semicolons, :bars, :spreadsheet)
  total = seats + lines.sum(line => line.seats else 1)
  var cells: List<Text> = ["Red", seats.with_commas()]
  if stance is some(given) { cells.push(given.label) }
  ending = style.write(cells) + style.write(["Total", total.with_commas()])
  expect listing(written(lines).join("") + ending)
    == listed(lines) + ["Red|{seats}|{(stance else :undecided).label}"]
}

test "a quoted cell is read among spaces, and under a line with another separator" {
  expect listing(`Labour, "1,200", "for"`) == ["Labour|1200|For"]
  greens = each("Greens\t11\tfor", "Greens;11;for")
  expect listing([greens, `Labour,"1,200",for`, `"Smith, Ann", 1, against`].join("\n"))
    == ["Greens|11|For", "Labour|1200|For", "Smith, Ann|1|Against"]
}

test "a name keeps its marks, unless it's wholly inside them" {
  expect listing("Robert \"Bob\" Smith\t1\tfor\nש\"ס\t11\tfor\n\"Unity\" Party\t12\tagainst")
    == [`Robert "Bob" Smith|1|For`, `ש"ס|11|For`, `"Unity" Party|12|Against`]
  expect listing(each(`Party "Unity", 12, for`, `"Party ""Unity""",12,for`))
    == [`Party "Unity"|12|For`]
}

const left_open = "A quotation mark opens a cell that isn't closed on this line. Remove the mark, or close the cell on the same line and double any mark inside it."

test "a cell that's left open is refused at its line, even if a later mark could close it" {
  (text, line) = each(
    ("\"Red\t40\tfor\nBlue\t30\tagainst\nGreen\"\t5\tfor", 1),
    ("\"Red, 40, for\nBlue, 30, against", 1),
    ("Red,1,for\n\"Blue,30,against\nGreen\",5,for", 2),
  )
  expect mistake_in(text) == Mistake { line, message: left_open }
}

test "a spreadsheet's cell may have a line break" {
  expect listing("Red\t40\tfor\n\"Social\nDemocrats\"\t30\tagainst")
    == ["Red|40|For", "Social\nDemocrats|30|Against"]
}

// A name is written as it stands, or else wholly in marks.
table Naming    | name: Str                 | needs_quotes: Bool {
  plain         | "Red"                     | false
  mark_inside   | `ש"ס`                     | false
  mark_at_end   | `Pipe 5"`                 | false
  pair_inside   | `Robert "Bob" Smith`      | false
  pair_at_end   | `Party "Unity"`           | false
  pair_first    | `"Unity" Party`           | false
  spaced_pair   | `" Unité " Parti`         | false
  pair_of_parts | `"Yes, we; can" Party`    | false
  comma         | "Smith, Ann"              | true
  comma_at_end  | "Smith,"                  | true
  separators    | "A;B|C\tD"                | true
  like_a_line   | "Ward;3;for"              | true
  mark_first    | `"Tis`                    | true
  mark_in_parts | `A,"B;"C`                 | true
  line_break    | "Social\nDemocrats"       | true
  both          | "\"Social\"\r\nDemocrats" | true
}

table Quoting | before: Str | after: Str {
  bare        | ""          | ""
  quoted      | `"`         | `"`
  spaced      | `  "`       | `" `
  wide_spaced | "\u{a0}\""  | "\"\u{3000}"
}

fn Quoting.write(self, cell: Str) -> Text {
  if self == :bare { cell } else { @before + cell.replace(`"`, `""`) + @after }
}

data Marked { style: Style, naming: Naming, seats: Few, stance: Stance, quotings: [Quoting; 3] }
type MarkedLines = List<Marked> where it.size <= 8

test "every line gives its bloc, however it and the others are quoted" (lines: MarkedLines) {
  var text = "", expected = List<Text>()
  for at, line in lines {
    // This keeps the names apart, and leaves their ends as they are.
    name = line.naming.name.first_chars(2)
      + "{at}"
      + line.naming.name[line.naming.name.first_chars(2).size..]
    is_forced = line.naming.needs_quotes and line.quotings[0] == :bare
    seats = if at == 0 and line.quotings[1] != :bare { line.seats + 1000 } else { line.seats }
    text += line.style.write([
      (if is_forced { Quoting.quoted } else { line.quotings[0] }).write(name),
      line.quotings[1].write(seats.with_commas()),
      line.quotings[2].write(line.stance.label),
    ])
    expected.push("{name}|{seats}|{line.stance.label}")
  }

  expect listing(text) == expected
}

// A mark goes at one end of a cell, or else at any place in the line.
data Stray { line: u8, place: u8, is_at_edge: Bool }
type Strays = List<Stray> where it.size <= 4
type FewLines = List<(Style, Few, Stance)> where 1 <= it.size <= 4

test "wherever marks stray, no line is swallowed" (lines: FewLines, strays: Strays) {
  var text = List.filled_by(lines.size, at => {
    (style, seats, stance) = lines[at]
    style.write(["Bloc {at}", "{seats}", stance.label])
  })

  for stray in strays {
    edit line = text[Int(stray.line) % lines.size]
    edges = [0, line.size - 1]
      + List.filled_by(line.size, at => at).filter(at => line[at] is ',' | ';' | '|' | '\t')
    place = if stray.is_at_edge {
      edges[Int(stray.place) % edges.size]
    } else {
      Int(stray.place) % line.size
    }

    line = "{line[..place]}\"{line[place..]}"
  }

  blocs = listing(text.join("")) catch Mistake(mistake) {
    expect text[mistake.line - 1].has('"')
    return
  }

  expect blocs.size == lines.size
  for at, (_, seats, stance) in lines {
    expect text[at].has('"') or blocs[at] == "Bloc {at}|{seats}|{stance.label}"
  }
}

test "a mark that opens any cell of any line has to be closed" {
  (others, style) = (each(Style.all), each(Style.all))
  cells: List<Text> = each(
    [`"Blue`, "3", "for"],
    [`"Blue`, `"3"`, "for"],
    [`"Blue "Sky" Party`, "3"],
    ["Blue", `"1,200`],
    ["Blue", "3", `"for`],
  )
  text = others.write(["Red", "4"]) + style.write(cells) + others.write([`"Green"`, "5"])
  expect mistake_in(text) == Mistake { line: 2, message: left_open }
}

test "lines are counted through a cell's line break, however they end" {
  (style, ending) = (each(Style.all), each("\n", "\r\n", "\r"))
  wrapped = style.write(["\"Social\nDemocrats\"", "3"])
  expect mistake_in("{wrapped}\nBlue;many;for".replace("\n", ending)).line == 4
  expect mistake_in(style.write(["\"Social\nDemocrats\"", `"3`]).replace("\n", ending)).line == 2
}

test "a heading and a total may be quoted, or have marks, under any separator" {
  (others, style) = (each(Style.all), each(Style.all))
  (heading, total): (List<Text>, List<Text>) = each(
    ([`"Party"`, `"Seats"`], [`"Total"`, `"4"`]),
    (["Party", "Seats", `The "whip"`], ["Total", "4", `all "present"`]),
  )
  text = style.write(heading) + others.write(["Red", "4"]) + style.write(total)
  expect listing(text) == ["Red|4|Undecided"]
}

test "a space before a quoted cell doesn't hide the list's separator" {
  expect listing("Red; \"1,200\"; for\nSmith, Ann;1;for") == ["Red|1200|For", "Smith, Ann|1|For"]
}

test "a line that's quoted as a whole is split only if that makes a bloc" {
  (line, bloc) = each(
    (`"Blue, 30, against"`, "Blue|30|Against"),
    (`"Vote, Yes"`, "Vote, Yes|1|Undecided"),
    (`"Smith, Ann",,`, "Smith, Ann|1|Undecided"),
    (`"Ward, 3", 1`, "Ward, 3|1|Undecided"),
  )
  expect listing("Red\t4\n{line}") == ["Red|4|Undecided", bloc]
}

test "a line with several mistakes is refused for its name, its cells, its seats, then its stance" {
  (line, message) = each(
    ("red, many, maybe", "There's already a bloc called Red."),
    ("Blue, many, maybe, x", "Give only a name, the seats and a stance."),
    ("Blue, many, maybe", "“many” isn't a number of seats from 1 to 10,000."),
    (
      "Blue, 30, maybe",
      "“maybe” isn't a stance. Use a column's name, such as For or Leaning against.",
    ),
  )
  expect mistake_in("Red, 40, for\n{line}") == Mistake { line: 2, message }
}

test "a wrong total is reported only if no bloc's line has a mistake" {
  expect mistake_in("Red, 40, for\nTotal, 7\nBlue, many").line == 3
  expect mistake_in("Red, 40, for\nTotal, 7\nBlue, 30")
    == Mistake { line: 2, message: "The total is 7, but the list's blocs have 70 seats." }
}

test "0 seats are refused, and so is a stance in the seats' place" {
  (text, seats) = each(("Red, 0, for", "0"), ("Ann, for", "for"))
  expect mistake_in(text)
    == Mistake { line: 1, message: "“{seats}” isn't a number of seats from 1 to 10,000." }
}

test "capitals can make a Turkish or Greek name different" {
  (capitals, usual) = each(("İYİ Parti", "İyi Parti"), ("ΝΕΑ ΔΗΜΟΚΡΑΤΙΑ", "Νέα Δημοκρατία"))
  expect listing("{capitals}, 30, for\n{usual}, 30, for") == ["{capitals}|30|For", "{usual}|30|For"]
}
