const two_thirds = Share { numerator: 2, denominator: 3 }

test "a simple majority needs more for than against" {
  expect Rules {}.decide(Division { ayes: 51, noes: 50 }) == :passes
  expect Rules {}.decide(Division { ayes: 50, noes: 51 }) == :defeated
}

test "a tie goes by the chamber's rule" {
  level = Division { ayes: 50, noes: 50, abstaining: 3 }
  expect Rules { tie: :falls }.decide(level) == :defeated
  expect Rules { tie: :carries }.decide(level) == :passes
  expect Rules { tie: :chair_for }.decide(level) == :passes
  expect Rules { tie: :chair_against }.decide(level) == :defeated
  expect Rules { tie: :chair_undeclared }.decide(level) == :tied
}

test "two thirds is never rounded" {
  at_least = Rules { share: two_thirds, tie: :carries }
  expect at_least.decide(Division { ayes: 66, noes: 33 }) == :passes
  expect at_least.decide(Division { ayes: 6666, noes: 3334 }) == :defeated
  expect Rules { share: two_thirds }.decide(Division { ayes: 66, noes: 33 }) == :defeated
  expect at_least.ayes_to_pass(99) == 66 and at_least.ayes_to_pass(100) == 67
  expect Rules { share: two_thirds }.ayes_to_pass(99) == 67
}

test "abstainers and absentees weigh against a motion only if the base has them" {
  with_abstainers = Division { ayes: 40, noes: 30, abstaining: 15 }
  expect Rules { base: :votes_cast }.decide(with_abstainers) == :passes
  expect Rules { base: :members_present }.decide(with_abstainers) == :defeated

  with_absentees = Division { ayes: 40, noes: 30, absent: 15 }
  expect Rules { base: :members_present }.decide(with_absentees) == :passes
  expect Rules { base: :all_seats }.decide(with_absentees) == :defeated
}

test "the quorum is met by exactly that many members" {
  division = Division { ayes: 30, noes: 10, abstaining: 10, absent: 50 }
  expect Rules { quorum: 50 }.decide(division) == :passes
  expect Rules { quorum: 51 }.decide(division) == :no_quorum
  expect Rules { quorum: 41, abstainers_make_quorum: false }.decide(division) == :no_quorum
}

test "a vote in which nobody votes isn't a tie" {
  expect Rules { tie: each(TieRule.all) }.decide(Division { abstaining: 9 }) == :defeated
}
