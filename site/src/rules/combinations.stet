// The smallest sets of uncommitted blocs that can settle a vote by themselves.
import ./chamber { Bloc, Chamber }
import ./outlook { Count, Goal, is_secured, members_needed }
import ./voting { Members, Rules }

must only panic explicitly

// Every set of blocs is tried, and there are 4,096 sets of twelve.
pub const max_blocs = 12

pub data Combination { blocs: List<Bloc> }

pub fn Combination.seats(self) -> Int { @blocs.sum(bloc => bloc.seats) }

// Whether this many of the uncommitted secure the goal, whatever all the others do.
spec fn is_enough(rules: Rules, count: Count, goal: Goal, members: Int) -> Bool {
  0 <= members <= count.uncommitted and is_secured(rules, count.after(members, goal.choice), goal)
}

// Whether these blocs secure the goal, and wouldn't without any one of them.
spec fn is_smallest(chamber: Chamber, goal: Goal, blocs: [Bloc]) -> Bool {
  seats = blocs.sum(bloc => bloc.seats)
  is_enough(chamber.rules, chamber.count(), goal, seats) and every bloc in blocs {
    not is_enough(chamber.rules, chamber.count(), goal, seats - bloc.seats)
  }
}

spec fn picked(blocs: [Bloc], ids: Set<Int>) -> [Bloc] { blocs.filter(bloc => ids.has(bloc.id)) }

// Whether some bloc is in just one of the two.
spec fn differ(a: Combination, b: Combination) -> Bool {
  a.blocs.any(bloc => not b.blocs.has(bloc)) or b.blocs.any(bloc => not a.blocs.has(bloc))
}

spec fn all_differ(combinations: [Combination]) -> Bool {
  every later in 0..combinations.size {
    every earlier in 0..later { differ(combinations[earlier], combinations[later]) }
  }
}

// The combinations that secure the goal and have no bloc to spare, with the fewest blocs first and
// then the fewest seats. Returns none if there are too many blocs to try.
pub fn smallest(chamber: Chamber, goal: Goal) -> List<Combination>? {
  claim (result is none) == (chamber.uncommitted_blocs().size > 12)
  claim if result is some(found) {
    every combination in found { is_smallest(chamber, goal, combination.blocs) }
  }

  // No combination relies on a bloc that has already made up its mind, or counts a bloc twice.
  claim if result is some(found) {
    every combination in found {
      every bloc in combination.blocs { bloc.stance.is_uncommitted and chamber.blocs.has(bloc) }
    }
  }

  claim if result is some(found) {
    every combination in found { combination.blocs.all_distinct(bloc => bloc.id) }
  }

  // Whichever blocs are picked, they're listed if they make a smallest combination, and only once.
  claim if result is some(found) {
    every ids: Set<Int> {
      if is_smallest(chamber, goal, picked(chamber.uncommitted_blocs(), ids)) {
        any combination in found {
          is_permutation(combination.blocs, picked(chamber.uncommitted_blocs(), ids))
        }
      }
    }
  }

  claim if result is some(found) { all_differ(found) }
  claim if result is some(found) {
    every at in 1..found.size {
      (found[at - 1].blocs.size, found[at - 1].seats()) <= (found[at].blocs.size, found[at].seats())
    }
  }

  blocs = largest_first(chamber)
  if blocs.size > max_blocs { return none }
  needed = members_needed(chamber.rules, chamber.count(), goal) else return []
  found = in_listing_order(those_just_enough(blocs, needed))
  prove every ids: Set<Int> {
    if is_smallest(chamber, goal, picked(chamber.uncommitted_blocs(), ids)) {
      any combination in found {
        is_permutation(combination.blocs, picked(chamber.uncommitted_blocs(), ids))
      }
    }
  } by {
    permutation_filter(blocs, chamber.uncommitted_blocs(), bloc => ids.has(bloc.id))
    prove is_permutation(picked(blocs, ids), picked(chamber.uncommitted_blocs(), ids))
    prove is_smallest(chamber, goal, picked(blocs, ids))
    prove just_reach(picked(blocs, ids), needed)

    // The one that's listed has the same blocs, with the largest first.
    prove any combination in found { combination.blocs == picked(blocs, ids) }
  }

  found
}

fn largest_first(chamber: Chamber) -> List<Bloc> {
  claim is_permutation(result, chamber.uncommitted_blocs())
  claim result.sum(bloc => bloc.seats) == chamber.uncommitted_blocs().sum(bloc => bloc.seats)
  claim result.all_distinct(bloc => bloc.id)
  claim every bloc in result { bloc.stance.is_uncommitted and chamber.blocs.has(bloc) }

  chamber.uncommitted_blocs().sorted_by(bloc => -bloc.seats)
}

spec fn just_reach(blocs: [Bloc], needed: Int) -> Bool {
  seats = blocs.sum(bloc => bloc.seats)
  seats >= needed and every bloc in blocs { seats - bloc.seats < needed }
}

spec fn is_among(some_blocs: [Bloc], blocs: [Bloc]) -> Bool {
  some_blocs.all_distinct(bloc => bloc.id)
    and some_blocs.all(bloc => blocs.has(bloc))
    and some_blocs.sum(bloc => bloc.seats) <= blocs.sum(bloc => bloc.seats)
}

fn those_just_enough(blocs: [Bloc], needed: Members) -> List<Combination> {
  proved require blocs.all_distinct(bloc => bloc.id)
  claim every combination in result {
    is_among(combination.blocs, blocs) and just_reach(combination.blocs, needed)
  }

  claim all_differ(result)
  claim every ids: Set<Int> {
    if just_reach(picked(blocs, ids), needed) {
      any combination in result { combination.blocs == picked(blocs, ids) }
    }
  }

  every_combination(blocs).filter(combination => is_just_enough(combination, needed))
}

fn in_listing_order(take combinations: List<Combination>) -> List<Combination> {
  claim is_permutation(result, old combinations)
  claim if all_differ(old combinations) { all_differ(result) }

  claim every at in 1..result.size {
    (result[at - 1].blocs.size, result[at - 1].seats())
      <= (result[at].blocs.size, result[at].seats())
  }

  combinations.sorted_by(listing_order)
}

// Of two combinations that are the same size, the one that's led by the larger bloc comes first.
fn listing_order(combination: Combination) -> (Int, Int, Int) {
  leader: Int = combination.blocs.first()?.seats else 0
  (combination.blocs.size, combination.seats(), -leader)
}

fn is_just_enough(combination: Combination, needed: Members) -> Bool {
  spare = combination.seats() - needed
  spare >= 0 and combination.blocs.all(bloc => bloc.seats > spare)
}

fn every_combination(blocs: [Bloc]) -> List<Combination> {
  proved require blocs.all_distinct(bloc => bloc.id)
  claim every combination in result { is_among(combination.blocs, blocs) }
  claim all_differ(result)
  claim every ids: Set<Int> {
    any combination in result { combination.blocs == picked(blocs, ids) }
  }

  last = blocs.last() else return [Combination { blocs: [] }]
  without = every_combination(blocs[..blocs.size - 1])
  without + without.map(combination => Combination { blocs: combination.blocs + [last] })
}
