import json

test "a saved chamber reads back, unless it breaks a rule" {
  saved = json.encode(three_parties())
  expect json.try_decode<Chamber>(saved) == three_parties()
  expect json.try_decode<Chamber>(saved.replace(`"id":1`, `"id":0`)) is none
  expect json.try_decode<Chamber>(saved.replace(`"seats":40`, `"seats":9999`)) is none
}

// The first version of the page wrote this. The Orphans split from a bloc that has since gone.
const first_version = concat([
  `{"name":"Senate","motion":"A motion","rules":{"share":{"numerator":2,"denominator":3},`,
  `"base":"all_seats","tie":"chair_for","quorum":9,"abstainers_make_quorum":false},"blocs":[`,
  `{"id":1,"name":"Red","seats":34,"stance":"firmly_for"},`,
  `{"id":2,"name":"Orphans","seats":1,"stance":"leaning_for","split_from":0},`,
  `{"id":3,"name":"Rebels","seats":6,"stance":"undecided","split_from":1}],"next_id":4}`,
])

// The name of the bloc that each one could rejoin.
fn parents(chamber: Chamber) -> List<Text> {
  chamber.blocs.map(bloc => chamber.blocs.first_where(it => it.id == bloc.split_from)?.name else "")
}

test "a chamber of the first version is still read, and is written back with no conditions" {
  chamber = json.decode<Chamber>(first_version)
  expect listing(chamber) == ["Red 34 For", "Orphans 1 Leaning for", "Rebels 6 Undecided"]
  expect parents(chamber) == ["", "", "Red"]
  expect json.encode(chamber).bytes == first_version.replace(`"quorum"`, `"conditions":[],"quorum"`)
}

test "a saved bloc isn't split from itself, or from a bloc that's still to come" {
  edited = first_version.replace(`"split_from":0`, `"split_from":` + each("2", "4"))
  var chamber = json.decode<Chamber>(edited)
  chamber.add("Newcomers", 1, :absent)
  expect parents(chamber) == ["", "", "Red", ""]
}

test "a saved chamber whose ids have run out can be split, and saved again" {
  next_id = each(Int.max_value(), Int.max_value() - 1, max_read_id + 1, max_read_id, 3, -1)
  var chamber =
    json.decode<Chamber>(first_version.replace(`"next_id":4`, `"next_id":` + "{next_id}"))
  for name in ["Left", "Right"] { chamber.split(chamber.blocs[0].id, name, 2, :absent) }
  again = json.decode<Chamber>(json.encode(chamber))
  expect listing(again) == listing(chamber) and again.seats() == 41
  expect parents(again) == ["", "", "Red", "Red", "Red"]
}

test "the largest chamber can be read when all of its blocs have one name" {
  blocs = List.filled_by(10_000, id => Bloc { id, name: "A", seats: 1, stance: :undecided })
  written = Written { name: "", motion: "", rules: Rules {}, blocs, next_id: 10_000 }
  expect read(written)?.blocs.last()?.name == "A (10000)"
}

test "mending one bloc's name doesn't take another's" {
  given = ["A", "A", "A (2)", "", "Unnamed", "B".pad_end(61)]
  blocs = List.filled_by(6, id => Bloc { id, name: given[id], seats: 1, stance: :undecided })
  written = Written { name: "", motion: "", rules: Rules {}, blocs, next_id: 6 }
  expect read(written).map(chamber => chamber.blocs.map(bloc => bloc.name).join(", "))
    == "A, A (3), A (2), Unnamed (4), Unnamed, B"
}
