import json

// The blocs' ids are 0, 1 and 2.
fn three_parties() -> Chamber {
  var chamber = Chamber("Senate")
  chamber.add("Red", 40, :firmly_for)
  chamber.add("Blue", 35, :firmly_against)
  chamber.add("Green", 25, :undecided)
  chamber
}

fn listing(chamber: Chamber) -> List<Text> {
  chamber.blocs.map(bloc => "{bloc.name} {bloc.seats} {bloc.stance.label}")
}

test "each stance is counted in its place, and a lean isn't a commitment" {
  var chamber = Chamber("Senate")
  for at, stance in Stance.all { chamber.add(stance.label, 1 << at, stance) }
  firm = Division { ayes: 1, noes: 16, abstaining: 32, absent: 64 }
  expect chamber.count() == Count { firm, uncommitted: 14 }
  expect chamber.if_leanings_hold() == Division { ayes: 3, noes: 24, abstaining: 36, absent: 64 }
}

test "rebels split off, and join again" {
  var chamber = three_parties()
  chamber.split(0, "Rebels", 6, :leaning_against)
  expect listing(chamber)
    == ["Red 34 For", "Blue 35 Against", "Green 25 Undecided", "Rebels 6 Leaning against"]
  chamber.join(3, 0)
  expect chamber.blocs == three_parties().blocs
}

test "a bloc that joins a later one takes its stance" {
  var chamber = three_parties()
  chamber.join(0, 2)
  expect listing(chamber) == ["Blue 35 Against", "Green 65 Undecided"]
}

test "a moved bloc goes ahead of the one that's named, or else last" {
  var chamber = three_parties()
  chamber.move(2, :firmly_for, before: 0)
  chamber.move(0, :absent)
  expect listing(chamber) == ["Green 25 For", "Blue 35 Against", "Red 40 Absent"]
}

test "changes that make no sense are refused" {
  var chamber = three_parties()
  expect chamber.split(0, "Everyone", 40, :absent) fails Refusal.nobody_left
  expect chamber.join(1, 1) fails Refusal.same_bloc
  expect chamber.join(1, 9) fails Refusal.no_such_bloc
  expect chamber.add("Crowd", 9901, :absent) fails Refusal.too_many_seats
  expect chamber.revise(0, "Red", 9941, :absent) fails Refusal.too_many_seats
  expect chamber == three_parties()
  chamber.revise(0, "Crimson", 9940, :absent)
  chamber.remove(1)
  expect listing(chamber) == ["Crimson 9940 Absent", "Green 25 Undecided"]
}

test "a saved chamber reads back, unless it breaks a rule" {
  saved = json.encode(three_parties())
  expect json.try_decode<Chamber>(saved) == three_parties()
  expect json.try_decode<Chamber>(saved.replace(`"id":1`, `"id":0`)) is none
  expect json.try_decode<Chamber>(saved.replace(`"seats":40`, `"seats":9999`)) is none
}

// The first version of the page wrote this. The Orphans split from a bloc that has since gone.
const first_version = concat([
  `{"name":"Senate","motion":"A motion","rules":{"share":{"numerator":2,"denominator":3},`,
  `"base":"all_seats","tie":"chair_for","quorum":9,"abstainers_make_quorum":false},"blocs":[`,
  `{"id":1,"name":"Red","seats":34,"stance":"firmly_for"},`,
  `{"id":2,"name":"Orphans","seats":1,"stance":"leaning_for","split_from":0},`,
  `{"id":3,"name":"Rebels","seats":6,"stance":"undecided","split_from":1}],"next_id":4}`,
])

// The name of the bloc that each one could rejoin.
fn parents(chamber: Chamber) -> List<Text> {
  chamber.blocs.map(bloc => chamber.blocs.first_where(it => it.id == bloc.split_from)?.name else "")
}

test "a chamber of the first version is still read, and is written back with no conditions" {
  chamber = json.decode<Chamber>(first_version)
  expect listing(chamber) == ["Red 34 For", "Orphans 1 Leaning for", "Rebels 6 Undecided"]
  expect parents(chamber) == ["", "", "Red"]
  expect json.encode(chamber).bytes == first_version.replace(`"quorum"`, `"conditions":[],"quorum"`)
}

test "a saved bloc isn't split from itself, or from a bloc that's still to come" {
  edited = first_version.replace(`"split_from":0`, `"split_from":` + each("2", "4"))
  var chamber = json.decode<Chamber>(edited)
  chamber.add("Newcomers", 1, :absent)
  expect parents(chamber) == ["", "", "Red", ""]
}

test "a saved chamber whose ids have run out can be split, and saved again" {
  next_id = each(Int.max_value(), Int.max_value() - 1, max_read_id + 1, max_read_id, 3, -1)
  var chamber =
    json.decode<Chamber>(first_version.replace(`"next_id":4`, `"next_id":` + "{next_id}"))
  for name in ["Left", "Right"] { chamber.split(chamber.blocs[0].id, name, 2, :absent) }
  again = json.decode<Chamber>(json.encode(chamber))
  expect listing(again) == listing(chamber) and again.seats() == 41
  expect parents(again) == ["", "", "Red", "Red", "Red"]
}

test "no change can give a bloc a blank, long or repeated name" {
  var chamber = three_parties()
  name = each(" ", "x".repeat(61), "BLUE")
  expect chamber.add(name, 1, :absent) fails Refusal.bad_name(_)
  expect chamber.split(0, name, 1, :absent) fails Refusal.bad_name(_)
  expect chamber.revise(0, name, 1, :absent) fails Refusal.bad_name(_)
  expect chamber == three_parties()
  chamber.revise(1, "BLUE", 35, :absent)
  expect chamber.blocs[1].name == "BLUE"
}

test "the largest chamber can be read when all of its blocs have one name" {
  blocs = List.filled_by(10_000, id => Bloc { id, name: "A", seats: 1, stance: :undecided })
  written = Written { name: "", motion: "", rules: Rules {}, blocs, next_id: 10_000 }
  expect read(written)?.blocs.last()?.name == "A (10000)"
}

test "mending one bloc's name doesn't take another's" {
  given = ["A", "A", "A (2)", "", "Unnamed", "B".pad_end(61)]
  blocs = List.filled_by(6, id => Bloc { id, name: given[id], seats: 1, stance: :undecided })
  written = Written { name: "", motion: "", rules: Rules {}, blocs, next_id: 6 }
  expect read(written).map(chamber => chamber.blocs.map(bloc => bloc.name).join(", "))
    == "A, A (3), A (2), Unnamed (4), Unnamed, B"
}
