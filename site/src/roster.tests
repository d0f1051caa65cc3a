fn listing(text: Str) -> List<Text> {
  var chamber = Chamber("Senate")
  read_into(edit chamber, text)
  chamber.blocs.map(bloc => "{bloc.name}|{bloc.seats}|{bloc.stance.label}")
}

test "commas, semicolons and tabs all separate the cells" {
  text = "Party, Seats, Stance\r\nRed, 40, for\r\n\r\n Blue ,35,Leaning Against\r\nGreen,25\r\n"
  expect listing(text.replace(",", each(",", ";", "\t")))
    == ["Red|40|For", "Blue|35|Leaning against", "Green|25|Undecided"]
}

test "every column's name is read as its stance" {
  stance = each(Stance.all)
  expect listing("Red,1,{stance.label}") == ["Red|1|{stance.label}"]
}

test "a name alone is one undecided member" {
  expect listing("Ann\nBob,,no") == ["Ann|1|Undecided", "Bob|1|Against"]
  expect listing("").is_empty()
}

test "a name may have a comma if it's quoted or comes from a spreadsheet" {
  expect listing(`"Smith, Ann",2`) == ["Smith, Ann|2|Undecided"]
  expect listing("Smith, Ann\t2") == ["Smith, Ann|2|Undecided"]
}

test "a mistake is reported with its line" {
  bad = each(
    "Blue,many",
    "Blue,0",
    `Bl"ue,3`,
    "{"x".repeat(61)},3",
    "Blue,2.5",
    "Blue,3,maybe",
    "red,3",
    ",3",
    "Blue,1,200",
    "Blue,3,for,4",
    "Blue,9961",
  )
  expect listing("Red,40\n\n{bad}\nGreen,1") fails Mistake { line: 3, .. }
}

test "a list may have a thousand blocs, and no more" {
  lines = List.filled_by(1001, at => "Member {at}")
  expect listing(lines.join("\n")) fails Mistake { line: 1001, .. }
}

test "any text is either read or refused" (text: Text) {
  _ = listing(text) catch Mistake(mistake) { expect mistake.line >= 1 }
}

test "a stance may be given as a vote" {
  expect listing("A,1,yes\nB,1,Aye\nC,1,no\nD,1,abstain")
    == ["A|1|For", "B|1|For", "C|1|Against", "D|1|Abstaining"]
}

test "only a line above the blocs is taken for a heading" {
  expect listing("Red,40\nBlue,seats") fails Mistake { line: 2, .. }
}

test "a stray tab doesn't turn a typed list into single members" {
  expect listing("Labour, 48, for\t\nTories, 40, against") == ["Labour|48|For", "Tories|40|Against"]
}

test "a line can be typed under those that were pasted from a spreadsheet" {
  expect listing("Labour\t48\tfor\nGreens, 5, against") == ["Labour|48|For", "Greens|5|Against"]
}
