import ./chamber
import ./drawn { Drawn }
import ./fixtures { chamber_of }
import ./voting { Outcome }

fn counts(chamber: Chamber, options: Options) -> List<Text> {
  found = powers(chamber, options) else panic("there are too many blocs")
  found.values().map(power => "{power.decisive}/{power.line_ups}")
}

// In the Council of 1958, 12 of 17 votes were needed, and Luxembourg's one vote never mattered.
test "the counts are Banzhaf's for the first Council of the EEC" {
  var council = Chamber("Council", rules: Rules {
    share: voting.Share { numerator: 12, denominator: 17 },
    tie: :carries,
  })

  for at, votes in [4, 4, 4, 2, 2, 1] { council.add("State {at}", votes, :undecided) }
  expect counts(council, :for_or_against) == ["10/32", "10/32", "10/32", "6/32", "6/32", "0/32"]
}

test "a small bloc matters when a large one abstains or stays away" {
  chamber = chamber_of(Rules {}, 50, 50, [10, 1])
  expect counts(chamber, :for_or_against) == ["2/2", "0/2"]
  expect counts(chamber, :any_choice) == ["4/4", "2/4"]
}

test "a bloc that can only break the quorum is decisive by staying away" {
  chamber = chamber_of(Rules { quorum: 75 }, 60, 10, [30])
  expect counts(chamber, :for_or_against) == ["0/1"] and counts(chamber, :any_choice) == ["1/1"]
}

test "blocs are counted up to the limit, and no further" {
  options = each(Options.all)
  expect powers(chamber_of(Rules {}, 1, 1, List.filled(options.max_blocs + 1, 1)), options) is none
  expect powers(chamber_of(Rules {}, 1, 1, List.filled(options.max_blocs, 1)), options) is not none
}

// Twelve are sure to vote, and it takes 15 to make the quorum.
test "abstainers don't make up a quorum of those voting" {
  var chamber = chamber_of(Rules { quorum: 15 }, 10, 2, [3, 3])
  chamber.add("Neutrals", 5, :abstaining)
  expect counts(chamber, :any_choice) == ["0/4", "0/4"]
  chamber.rules.abstainers_make_quorum = false
  expect counts(chamber, :any_choice) == ["2/4", "2/4"]
}

// Each digit of `line_up`, in base `ways`, is one uncommitted bloc's choice.
fn outcome_of(chamber: Chamber, ways: Int, line_up: Int) -> Outcome {
  var totals: List<Int> = [0, 0, 0, 0], digits = line_up
  for bloc in chamber.blocs {
    match bloc.stance {
      :firmly_for => totals[0] += bloc.seats
      :firmly_against => totals[1] += bloc.seats
      :abstaining => totals[2] += bloc.seats
      :absent => totals[3] += bloc.seats
      else => {
        totals[digits % ways] += bloc.seats
        digits /= ways
      }
    }
  }

  chamber.rules.decide(Division {
    ayes: totals[0],
    noes: totals[1],
    abstaining: totals[2],
    absent: totals[3],
  })
}

fn counts_by_table(chamber: Chamber, blocs: Int, ways: Int) -> List<Text> {
  ranks = List.filled_by(ways.pow(blocs), line_up => outcome_of(chamber, ways, line_up).rank)
  List.filled_by(blocs, at => {
    var decisive = 0, step = ways.pow(at)
    for line_up in 0..ranks.size {
      if line_up / step % ways != 0 { continue }
      if Set.of(List.filled_by(ways, own => ranks[line_up + own * step])).size > 1 { decisive += 1 }
    }

    "{decisive}/{ranks.size / ways}"
  })
}

test "the counts agree with a table of every line-up" (drawn: Drawn) {
  (options, ways) = each((Options.for_or_against, 2), (Options.any_choice, 4))
  chamber = drawn.chamber()
  expect counts(chamber, options) == counts_by_table(chamber, drawn.uncommitted.size, ways)
}

test "the counts for as many blocs as are allowed agree with a table of every line-up" {
  (options, ways, blocs) = each((Options.for_or_against, 2, 12), (Options.any_choice, 4, 8))
  rules = Rules {
    share: voting.Share { numerator: 3, denominator: 5 },
    base: :members_present,
    tie: :chair_undeclared,
    quorum: 50,
    abstainers_make_quorum: false,
  }

  var chamber = chamber_of(rules, 24, 6, List.filled_by(blocs, at => at + 1))
  chamber.add("Neutrals", 3, :abstaining)
  chamber.add("Away", 4, :absent)
  expect counts(chamber, options) == counts_by_table(chamber, blocs, ways)
  expect not counts(chamber, options).any(count => count.starts_with("0/"))
}
