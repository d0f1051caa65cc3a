import ./chamber { Seats }
import ./voting { Base, Division, Outcome, TieRule }

fn chamber_of(rules: Rules, ayes: Seats, noes: Seats, undecided: [Int]) -> Chamber {
  var chamber = Chamber("Senate", rules: rules)
  chamber.add("Ayes", ayes, :firmly_for)
  chamber.add("Noes", noes, :firmly_against)
  for at, seats in undecided { chamber.add("Bloc {at}", seats, :undecided) }
  chamber
}

fn counts(chamber: Chamber, options: Options) -> List<Text> {
  found = powers(chamber, options) else panic("there are too many blocs")
  found.values().map(power => "{power.decisive}/{power.line_ups}")
}

// In the Council of 1958, 12 of 17 votes were needed, and Luxembourg's one vote never mattered.
test "the counts are Banzhaf's for the first Council of the EEC" {
  var council = Chamber("Council", rules: Rules {
    share: voting.Share { numerator: 12, denominator: 17 },
    tie: :carries,
  })

  for at, votes in [4, 4, 4, 2, 2, 1] { council.add("State {at}", votes, :undecided) }
  expect counts(council, :for_or_against) == ["10/32", "10/32", "10/32", "6/32", "6/32", "0/32"]
}

test "a small bloc matters when a large one abstains or stays away" {
  chamber = chamber_of(Rules {}, 50, 50, [10, 1])
  expect counts(chamber, :for_or_against) == ["2/2", "0/2"]
  expect counts(chamber, :any_choice) == ["4/4", "2/4"]
}

test "a bloc that can only break the quorum is decisive by staying away" {
  chamber = chamber_of(Rules { quorum: 75 }, 60, 10, [30])
  expect counts(chamber, :for_or_against) == ["0/1"] and counts(chamber, :any_choice) == ["1/1"]
}

test "blocs are counted up to the limit, and no further" {
  options = each(Options.all)
  expect powers(chamber_of(Rules {}, 1, 1, List.filled(options.max_blocs + 1, 1)), options) is none
  expect powers(chamber_of(Rules {}, 1, 1, List.filled(options.max_blocs, 1)), options) is not none
}

type Few = Int where 1 <= it <= 9

// Each digit of `line_up`, in base `ways`, is one bloc's choice.
fn outcome_of(chamber: Chamber, ways: Int, line_up: Int) -> Outcome {
  var totals: List<Int> = [chamber.blocs[0].seats, chamber.blocs[1].seats, 0, 0]
  for at, bloc in chamber.blocs[2..] { totals[line_up / ways.pow(at) % ways] += bloc.seats }
  chamber.rules.decide(Division {
    ayes: totals[0],
    noes: totals[1],
    abstaining: totals[2],
    absent: totals[3],
  })
}

test "the counts agree with a table of every line-up" (
  ayes: Few,
  noes: Few,
  sizes: [Few; 3],
  least: Few,
  base: Base,
  tie: TieRule,
) {
  (options, ways) = each((Options.for_or_against, 2), (Options.any_choice, 4))
  rules = Rules { base, tie, quorum: least * 3 }
  chamber = chamber_of(rules, ayes, noes, sizes.map(size => Int(size)))
  var expected = List<Text>()
  for at in 0..3 {
    var decisive = 0
    for line_up in 0..ways.pow(3) {
      step = ways.pow(at)
      if line_up / step % ways != 0 { continue }
      outcomes = List.filled_by(ways, own => outcome_of(chamber, ways, line_up + own * step).rank)
      if Set.of(outcomes).size > 1 { decisive += 1 }
    }

    expected.push("{decisive}/{ways * ways}")
  }

  expect counts(chamber, options) == expected
}
