// The smallest sets of uncommitted blocs that can settle a vote by themselves.
import ./chamber { Bloc, Chamber }
import ./outlook { Count, Goal, is_secured, members_needed }
import ./voting { Rules }

// Every set of blocs is tried, and there are 4,096 sets of twelve.
pub const max_blocs = 12

pub data Combination { blocs: List<Bloc> }

pub fn Combination.seats(self) -> Int { @blocs.sum(bloc => bloc.seats) }

// Whether this many of the uncommitted secure the goal, whatever all the others do.
spec fn is_enough(rules: Rules, count: Count, goal: Goal, members: Int) -> Bool {
  0 <= members <= count.uncommitted and is_secured(rules, count.after(members, goal.choice), goal)
}

// The combinations that secure the goal and have no bloc to spare, with the fewest blocs first and
// then the fewest seats. Returns none if there are too many blocs to try.
pub fn smallest(chamber: Chamber, goal: Goal) -> List<Combination>? {
  claim if result is some(found) {
    every combination in found {
      is_enough(chamber.rules, chamber.count(), goal, combination.seats())
        and every bloc in combination.blocs {
          not is_enough(chamber.rules, chamber.count(), goal, combination.seats() - bloc.seats)
        }
    }
  }

  // No combination relies on a bloc that has already made up its mind.
  claim if result is some(found) {
    every combination in found {
      every bloc in combination.blocs { bloc.stance.is_uncommitted and chamber.blocs.has(bloc) }
    }
  }

  blocs = chamber.uncommitted_blocs().sorted_by(bloc => -bloc.seats)
  if blocs.size > max_blocs { return none }
  needed = members_needed(chamber.rules, chamber.count(), goal) else return []
  every_combination(blocs)
    .filter(combination => is_just_enough(combination, needed))
    .sorted_by(listing_order)
}

// Of two combinations that are the same size, the one that's led by the larger bloc comes first.
fn listing_order(combination: Combination) -> (Int, Int, Int) {
  leader: Int = combination.blocs.first()?.seats else 0
  (combination.blocs.size, combination.seats(), -leader)
}

fn is_just_enough(combination: Combination, needed: Int) -> Bool {
  spare = combination.seats() - needed
  spare >= 0 and combination.blocs.all(bloc => bloc.seats > spare)
}

fn every_combination(blocs: [Bloc]) -> List<Combination> {
  claim every combination in result { combination.seats() <= blocs.sum(bloc => bloc.seats) }
  claim every combination in result {
    every bloc in combination.blocs { blocs.has(bloc) }
  }

  last = blocs.last() else return [Combination { blocs: [] }]
  without = every_combination(blocs[..blocs.size - 1])
  without + without.map(combination => Combination { blocs: combination.blocs + [last] })
}
