fn taken_by(names: [Str]) -> Taken {
  var taken = Taken()
  for name in names { taken.add(name) }
  taken
}

test "a name may have 60 characters, however many bytes they take" {
  letter = each("x", "é", "🗳")
  expect Taken().problem(letter.repeat(60)) is none
  expect Taken().problem(letter.repeat(61)) == "Keep the name to 60 characters."
}

test "a name can't be made of spaces" {
  expect Taken().problem(each("", " \t", "\u{a0}\u{3000}")) == "Give the bloc a name."
}

test "names differ by their accents, but not by their case or how an accent was typed" {
  taken = taken_by(["Écolo"])
  expect taken.problem(each("écolo", "E\u{301}COLO", " Écolo "))
    == "There's already a bloc called Écolo."
  expect taken.problem("Ecolo") is none
}

test "a name that can't be used is cut short or numbered" {
  (long, cut) = ("é".repeat(80), "{"é".repeat(59)}…")
  expect taken_by(["Red", "red (2)"]).unused("RED") == "RED (3)"
  expect Taken().unused(" ") == "Unnamed" and Taken().unused(long) == cut
  expect taken_by([cut]).unused(long) == "{"é".repeat(55)}… (2)"
}

test "any name can be given to several blocs in turn" (name: Text, length: u8) {
  var taken = Taken()
  for _ in 0..12 {
    found = taken.unused(name + "x".repeat(length))
    expect taken.problem(found) is none
    taken.add(found)
  }
}
