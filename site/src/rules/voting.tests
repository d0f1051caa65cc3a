import ./drawn { Drawn }
import ./fixtures { at_least, more_than }

const two_thirds = Share { numerator: 2, denominator: 3 }

test "a simple majority needs more for than against" {
  expect Rules {}.decide(Division { ayes: 51, noes: 50 }) == :passes
  expect Rules {}.decide(Division { ayes: 50, noes: 51 }) == :defeated
}

test "a tie goes by the chamber's rule" {
  level = Division { ayes: 50, noes: 50, abstaining: 3 }
  expect Rules { tie: :falls }.decide(level) == :defeated
  expect Rules { tie: :carries }.decide(level) == :passes
  expect Rules { tie: :chair_for }.decide(level) == :passes
  expect Rules { tie: :chair_against }.decide(level) == :defeated
  expect Rules { tie: :chair_undeclared }.decide(level) == :tied
}

test "two thirds is never rounded" {
  carrying = Rules { share: two_thirds, tie: :carries }
  expect carrying.decide(Division { ayes: 66, noes: 33 }) == :passes
  expect carrying.decide(Division { ayes: 6666, noes: 3334 }) == :defeated
  expect Rules { share: two_thirds }.decide(Division { ayes: 66, noes: 33 }) == :defeated
  expect carrying.ayes_to_pass(Division { noes: 99 }) == 66
  expect carrying.ayes_to_pass(Division { noes: 100 }) == 67
  expect Rules { share: two_thirds }.ayes_to_pass(Division { noes: 99 }) == 67
}

test "abstainers and absentees weigh against a motion only if the base has them" {
  with_abstainers = Division { ayes: 40, noes: 30, abstaining: 15 }
  expect Rules { base: :votes_cast }.decide(with_abstainers) == :passes
  expect Rules { base: :members_present }.decide(with_abstainers) == :defeated

  with_absentees = Division { ayes: 40, noes: 30, absent: 15 }
  expect Rules { base: :members_present }.decide(with_absentees) == :passes
  expect Rules { base: :all_seats }.decide(with_absentees) == :defeated
}

test "the quorum is met by exactly that many members" {
  division = Division { ayes: 30, noes: 10, abstaining: 10, absent: 50 }
  expect Rules { quorum: 50 }.decide(division) == :passes
  expect Rules { quorum: 51 }.decide(division) == :no_quorum
  expect Rules { quorum: 41, abstainers_make_quorum: false }.decide(division) == :no_quorum
}

test "a quorum that's a share is of all seats, and may leave out abstainers" {
  division = Division { ayes: 30, noes: 10, abstaining: 10, absent: 50 }
  half = Rules { quorum_share: at_least(1, 2) }
  expect half.decide(division) == :passes
  expect half.decide(Division { ..division, absent: 51 }) == :no_quorum
  expect Rules { ..half, abstainers_make_quorum: false }.decide(division) == :no_quorum
  expect Rules { quorum_share: more_than(1, 2) }.decide(division) == :no_quorum
}

test "a vote in which nobody votes isn't a tie" {
  expect Rules { tie: each(TieRule.all) }.decide(Division { abstaining: 9 }) == :defeated
}

test "a vote has to meet its further conditions as well as the main test" {
  rules = Rules {
    share: two_thirds,
    tie: :carries,
    conditions: [:share(more_than(1, 2), :all_seats)],
  }

  (division, outcome, needed) = each(
    (Division { ayes: 60, noes: 20, absent: 70 }, Outcome.defeated, 76),
    (Division { ayes: 76, noes: 38, absent: 36 }, Outcome.passes, 76),
    (Division { ayes: 76, noes: 39, absent: 35 }, Outcome.defeated, 77),
    (Division { ayes: 75, noes: 39, absent: 36 }, Outcome.defeated, 76),
  )
  expect rules.decide(division) == outcome and rules.ayes_to_pass(division) == needed
}

test "a fixed number of votes is met by exactly that many" {
  rules = Rules { conditions: [:votes(100)] }
  expect rules.decide(Division { ayes: 100, noes: 99 }) == :passes
  expect rules.decide(Division { ayes: 99 }) == :defeated
}

test "the casting vote never counts toward a condition" {
  level = Division { ayes: 50, noes: 50, absent: 20 }
  (tie, if_met) =
    each((TieRule.chair_undeclared, Outcome.tied), (TieRule.chair_for, Outcome.passes))
  expect Rules { tie, conditions: [:votes(50)] }.decide(level) == if_met
  expect Rules { tie, conditions: [:votes(51)] }.decide(level) == :defeated
}

test "a condition has no tie, and is never rounded" {
  half = Division { ayes: 60, noes: 10, absent: 50 }
  tie = each(TieRule.all)
  expect Rules { tie, conditions: [:share(at_least(1, 2), :all_seats)] }.decide(half) == :passes
  expect Rules { tie, conditions: [:share(more_than(1, 2), :all_seats)] }.decide(half) == :defeated

  rules = Rules { tie, conditions: [:share(at_least(667, 1000), :all_seats)] }
  expect rules.decide(Division { ayes: 6670, noes: 3330 }) == :passes
  expect rules.decide(Division { ayes: 6669, noes: 3331 }) == :defeated
}

test "the quorum is judged before the conditions" {
  expect Rules { conditions: [:votes(9)], quorum: 9 }.decide(Division { ayes: 8 }) == :no_quorum
}

test "a further condition only ever turns a result into a defeat" (drawn: Drawn) {
  (rules, division) = (drawn.chamber().rules, drawn.chamber().if_leanings_hold())
  without = Rules { ..rules, conditions: [] }.decide(division)
  expect rules.decide(division) == without
    or (rules.decide(division) == :defeated and without != :no_quorum)
}
