// The blocs' ids are 0, 1 and 2.
fn three_parties() -> Chamber {
  var chamber = Chamber("Senate")
  chamber.add("Red", 40, :firmly_for)
  chamber.add("Blue", 35, :firmly_against)
  chamber.add("Green", 25, :undecided)
  chamber
}

fn listing(chamber: Chamber) -> List<Text> {
  chamber.blocs.map(bloc => "{bloc.name} {bloc.seats} {bloc.stance.label}")
}

test "rebels split off, and join again" {
  var chamber = three_parties()
  chamber.split(0, "Rebels", 6, :leaning_against)
  expect listing(chamber)
    == ["Red 34 For", "Blue 35 Against", "Green 25 Undecided", "Rebels 6 Leaning against"]
  chamber.join(3, 0)
  expect chamber.blocs == three_parties().blocs
}

test "a bloc that joins a later one takes its stance" {
  var chamber = three_parties()
  chamber.join(0, 2)
  expect listing(chamber) == ["Blue 35 Against", "Green 65 Undecided"]
}

test "a moved bloc goes ahead of the one that's named, or else last" {
  var chamber = three_parties()
  chamber.move(2, :firmly_for, before: 0)
  chamber.move(0, :absent)
  expect listing(chamber) == ["Green 25 For", "Blue 35 Against", "Red 40 Absent"]
}

test "changes that make no sense are refused" {
  var chamber = three_parties()
  expect chamber.split(0, "Everyone", 40, :absent) fails Refusal.nobody_left
  expect chamber.join(1, 1) fails Refusal.same_bloc
  expect chamber.join(1, 9) fails Refusal.no_such_bloc
  expect chamber.add("Crowd", 9901, :absent) fails Refusal.too_many_seats
  expect chamber.revise(0, "Red", 9941, :absent) fails Refusal.too_many_seats
  expect chamber == three_parties()
  chamber.revise(0, "Crimson", 9940, :absent)
  chamber.remove(1)
  expect listing(chamber) == ["Crimson 9940 Absent", "Green 25 Undecided"]
}

test "no change can give a bloc a blank, long or repeated name" {
  var chamber = three_parties()
  name = each(" ", "x".repeat(61), "BLUE")
  expect chamber.add(name, 1, :absent) fails Refusal.bad_name(_)
  expect chamber.split(0, name, 1, :absent) fails Refusal.bad_name(_)
  expect chamber.revise(0, name, 1, :absent) fails Refusal.bad_name(_)
  expect chamber == three_parties()
  chamber.revise(1, "BLUE", 35, :absent)
  expect chamber.blocs[1].name == "BLUE"
}
