import ./chamber
import ./drawn { Drawn }
import ./fixtures { chamber_of }

// The first uncommitted bloc is A, the second B and so on.
fn letter_of(chamber: Chamber, bloc: Bloc) -> Text {
  at = chamber.uncommitted_blocs().find(bloc) else panic("only the uncommitted are combined")
  "ABCDEFGHIJKL"[at..at + 1]
}

fn names(chamber: Chamber, goal: Goal) -> List<Text> {
  found = smallest(chamber, goal) else panic("there are too many blocs")
  found.map(
    combination => combination.blocs.map(bloc => letter_of(chamber, bloc)).sorted().join("")
  )
}

// Of 100 seats, 11 more make 51 for, and 8 more make 50 against.
test "combinations come with the fewest blocs first, and then the fewest seats" {
  chamber = chamber_of(Rules {}, 40, 42, [2, 8, 5, 3])
  expect names(chamber, :pass) == ["BD", "BC"]
  expect names(chamber, :block) == ["B", "CD"]
}

test "a winning combination has to make the quorum without the others" {
  expect names(chamber_of(Rules { quorum: 80 }, 60, 10, [4, 6, 20]), :pass) == ["C", "AB"]
}

test "a settled vote needs nobody on one side, and can't be won by the other" {
  chamber = chamber_of(Rules {}, 60, 10, [4, 6])
  expect names(chamber, :pass) == [""] and names(chamber, :block).is_empty()
}

test "twelve blocs are tried, and no more" {
  expect names(chamber_of(Rules {}, 5, 5, List.filled(12, 1)), :pass).size == 792
  expect smallest(chamber_of(Rules {}, 5, 5, List.filled(13, 1)), :pass) is none
}

// Whether the goal is secured once the blocs whose bits are set have been moved on the board.
fn secures(chamber: Chamber, goal: Goal, bits: Int) -> Bool {
  var moved = copy chamber
  for at, bloc in chamber.uncommitted_blocs() {
    if ((bits >> at) & 1) == 1 {
      moved.move(bloc.id, if goal == :pass { :firmly_for } else { :firmly_against })
    }
  }

  is_secured(moved.rules, moved.count(), goal)
}

// The smallest combinations, found by moving every set of uncommitted blocs on the board.
fn names_by_trying(chamber: Chamber, goal: Goal) -> List<Text> {
  blocs = chamber.uncommitted_blocs()
  secured = List.filled_by(1 << blocs.size, bits => secures(chamber, goal, bits))
  var found = List<Text>()
  for bits in 0..secured.size {
    members = List.filled_by(blocs.size, at => at).filter(at => ((bits >> at) & 1) == 1)
    has_spare = members.any(at => secured[bits - (1 << at)])
    if secured[bits] and not has_spare {
      found.push(members.map(at => letter_of(chamber, blocs[at])).join(""))
    }
  }

  found.sorted()
}

test "every smallest combination is listed, and only once" (drawn: Drawn, goal: Goal) {
  expect names(drawn.chamber(), goal).sorted() == names_by_trying(drawn.chamber(), goal)
}

// With 72 firm votes against, it takes all twelve to pass the motion.
test "every smallest combination among twelve blocs is listed, however many of them it takes" {
  chamber = chamber_of(Rules {}, 1, each(1, 40, 60, 72), [1, 2, 3, 4, 5, 6, 7, 8, 9, 9, 9, 9])
  goal = each(Goal.all)
  expect names(chamber, goal).sorted() == names_by_trying(chamber, goal)
  if chamber.count().firm.noes == 72 { expect names(chamber, :pass) == ["ABCDEFGHIJKL"] }
}

// The motion needs 8 of the 16, which 6 and 2 make as well as 5 and 3 do.
test "of two combinations of one size, the one with the larger leader comes first" {
  chamber = chamber_of(Rules { tie: :carries }, 1, 1, [3, 5, 2, 6])
  expect names(chamber, :pass) == ["CD", "AB", "AD", "BD"]
}
