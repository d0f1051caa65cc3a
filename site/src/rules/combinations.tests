import ./chamber { Seats }
import ./voting { Base, TieRule }

// The undecided blocs are called A, B, C and so on.
fn chamber_of(rules: Rules, ayes: Seats, noes: Seats, undecided: [Int]) -> Chamber {
  var chamber = Chamber("Senate", rules: rules)
  chamber.add("Ayes", ayes, :firmly_for)
  chamber.add("Noes", noes, :firmly_against)
  for at, seats in undecided { chamber.add("ABCDEFGHIJKLM"[at..at + 1], seats, :undecided) }
  chamber
}

fn names(chamber: Chamber, goal: Goal) -> List<Text> {
  found = smallest(chamber, goal) else panic("there are too many blocs")
  found.map(combination => combination.blocs.map(bloc => bloc.name).sorted().join(""))
}

// Of 100 seats, 11 more make 51 for, and 8 more make 50 against.
test "combinations come with the fewest blocs first, and then the fewest seats" {
  chamber = chamber_of(Rules {}, 40, 42, [2, 8, 5, 3])
  expect names(chamber, :pass) == ["BD", "BC"]
  expect names(chamber, :block) == ["B", "CD"]
}

test "a winning combination has to make the quorum without the others" {
  expect names(chamber_of(Rules { quorum: 80 }, 60, 10, [4, 6, 20]), :pass) == ["C", "AB"]
}

test "a settled vote needs nobody on one side, and can't be won by the other" {
  chamber = chamber_of(Rules {}, 60, 10, [4, 6])
  expect names(chamber, :pass) == [""] and names(chamber, :block).is_empty()
}

test "twelve blocs are tried, and no more" {
  expect names(chamber_of(Rules {}, 5, 5, List.filled(12, 1)), :pass).size == 792
  expect smallest(chamber_of(Rules {}, 5, 5, List.filled(13, 1)), :pass) is none
}

type Few = Int where 1 <= it <= 9

// Whether the goal is secured once the blocs whose bits are set have been moved on the board.
fn secures(chamber: Chamber, goal: Goal, bits: Int) -> Bool {
  var moved = copy chamber
  for at, bloc in chamber.uncommitted_blocs() {
    if ((bits >> at) & 1) == 1 {
      moved.move(bloc.id, if goal == :pass { :firmly_for } else { :firmly_against })
    }
  }

  is_secured(moved.rules, moved.count(), goal)
}

test "every smallest combination is listed, and only once" (
  ayes: Few,
  noes: Few,
  sizes: [Few; 4],
  least: Few,
  base: Base,
  tie: TieRule,
  goal: Goal,
) {
  rules = Rules { base, tie, quorum: least * 3 }
  chamber = chamber_of(rules, ayes, noes, sizes.map(size => Int(size)))
  var expected = List<Text>()
  for bits in 0..16 {
    members = [0, 1, 2, 3].filter(at => ((bits >> at) & 1) == 1)
    has_spare = members.any(at => secures(chamber, goal, bits - (1 << at)))
    if secures(chamber, goal, bits) and not has_spare {
      expected.push(members.map(at => Text("ABCD"[at..at + 1])).join(""))
    }
  }

  expect names(chamber, goal).sorted() == expected.sorted()
}
