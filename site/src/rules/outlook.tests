import ./drawn { DrawnConditions, DrawnPortion }
import ./voting { Base, Share, TieRule }

fn count_of(ayes: Members, noes: Members, uncommitted: Members) -> Count {
  Count { firm: Division { ayes, noes }, uncommitted }
}

test "a lead is certain only once it's larger than the uncommitted" {
  expect verdict(Rules {}, count_of(51, 40, 10)) == :certain(:passes)
  expect verdict(Rules {}, count_of(50, 40, 10)) == :open
  expect verdict(Rules { tie: :carries }, count_of(50, 40, 10)) == :certain(:passes)
  expect verdict(Rules {}, count_of(40, 50, 10)) == :certain(:defeated)
}

test "a safe majority isn't certain if a walkout would break the quorum" {
  (rules, count) = (Rules { quorum: 75 }, count_of(60, 10, 30))
  expect verdict(rules, count) == :open and quorum(rules, count) == :at_risk
  expect worst_case(rules, count) == Division { ayes: 60, noes: 10, absent: 30 }
  expect members_needed(rules, count, :pass) == 5
  expect members_needed(rules, count, :block) is none
}

test "a lost motion isn't called certain while it could be lost in two ways" {
  expect verdict(Rules { quorum: 75 }, count_of(10, 60, 30)) == :cannot_pass
  expect verdict(Rules { quorum: 101 }, count_of(10, 60, 30)) == :certain(:no_quorum)
}

test "a tie that's left to the chair secures nothing for either side" {
  (rules, count) = (Rules { tie: :chair_undeclared }, count_of(45, 45, 10))
  expect members_needed(rules, count, :pass) == 6
  expect members_needed(rules, count, :block) == 6
  expect members_needed(Rules {}, count, :block) == 5
  expect verdict(rules, count_of(50, 50, 0)) == :certain(:tied)
}

test "the votes still needed allow for a further condition" {
  (rules, count) = (Rules { conditions: [:votes(100)] }, count_of(95, 20, 10))
  expect verdict(rules, count) == :open
  expect members_needed(rules, count, :pass) == 5 and members_needed(rules, count, :block) == 6
}

type Few = Int where 0 <= it <= 6

// The outcomes that can be reached, found by trying every way to divide the uncommitted.
fn reachable(rules: Rules, firm: Division, free: Few) -> Set<Outcome> {
  var outcomes = Set<Outcome>()
  for ayes in 0..=free {
    for noes in 0..=free - ayes {
      for abstaining in 0..=free - ayes - noes {
        outcomes.add(rules.decide(Division {
          ayes: firm.ayes + ayes,
          noes: firm.noes + noes,
          abstaining: firm.abstaining + abstaining,
          absent: firm.absent + free - ayes - noes - abstaining,
        }))
      }
    }
  }

  outcomes
}

test "the verdict agrees with trying every choice" (
  ayes: Few,
  noes: Few,
  abstaining: Few,
  free: Few,
  least: Few,
  base: Base,
  tie: TieRule,
  counts: Bool,
  further: DrawnConditions,
  part: DrawnPortion,
) {
  share = each(Share { numerator: 1, denominator: 2 }, Share { numerator: 2, denominator: 3 })
  conditions = each(further[..0], further[..]).map(drawn => drawn.condition())
  var rules = Rules { share, base, tie, conditions, abstainers_make_quorum: counts }
  if each(true, false) { rules.quorum = least * 2 } else { rules.quorum_share = part.portion() }
  firm = Division { ayes, noes, abstaining, absent: 1 }
  outcomes = reachable(rules, firm, free)
  match verdict(rules, Count { firm, uncommitted: free }) {
    :certain(outcome) => expect outcomes == Set.of([outcome])
    :cannot_pass => expect outcomes == Set.of([Outcome.defeated, Outcome.no_quorum])
    :open => expect outcomes.size > 1 and (outcomes.has(:passes) or outcomes.has(:tied))
  }
}
