import test_tabs
import ../rules/fixtures { chamber_of, double_majority, three_conditions }
import ../rules/voting { TieRule }
import ../steps { open_with, text_of }

// Whether the chair is called on just when the ayes equal the noes, as a reader would take "a tie"
// to mean. Some members sit out, since that's what tells the bases apart.
fn ties_are_level_votes(rules: Rules) -> Bool {
  undeclared = Rules { ..rules, tie: :chair_undeclared, quorum: 0 }
  [(6, 6, 0, 0), (6, 6, 2, 0), (6, 6, 0, 2), (7, 5, 0, 0)].all(
    ((ayes, noes, abstaining, absent)) => {
      (undeclared.decide(Division { ayes, noes, abstaining, absent }) == :tied) == (ayes == noes)
    }
  )
}

test "a summary that mentions the chair says what a tie is, unless it's a level vote" {
  (numerator, denominator, share) = each(
    (1, 2, "half"),
    (2, 4, "2/4"),
    (50, 100, "50%"),
    (1, 3, "1/3"),
    (2, 3, "two thirds"),
    (499, 999, "499/999"),
    (1, 1, "100%"),
  )
  (base, tie, quorum) = (each(Base.all), each(TieRule.all), each(0, 9))
  rules = Rules { share: Share { numerator, denominator }, base, tie, quorum }
  summary = of_rules(rules, 14)
  if summary.contains("chair") and not ties_are_level_votes(rules) {
    expect summary.contains(" A tie is exactly {share} of {base_label(base)} voting for. ")
  } else {
    expect not summary.contains("A tie is")
  }
}

test "the summary gives every condition" {
  expect of_rules(double_majority, 150)
    == "Needs at least two thirds of the votes cast. It also needs more than half of all seats. No quorum is required."
  expect of_rules(Rules { ..three_conditions, tie: :chair_for }, 120)
    == "Needs more than half of the votes cast. On a tie, the chair casts a vote for. It also needs at least three fifths of the members present, and at least half of all seats, and at least 65 votes for. The chair's casting vote doesn't count toward those conditions. No quorum is required."
}

test "a summary with a chair and a condition says that the casting vote doesn't count" {
  (tie, count) = (each(TieRule.all), each(0..=3))
  summary = of_rules(Rules { tie, conditions: three_conditions.conditions[..count] }, 120)
  expect summary.contains("casting vote doesn't count toward")
    == (count > 0 and summary.contains("On a tie, the chair"))
}

test "a share of a hundred, or of everything, is given as a percentage" with test_tabs {
  (share, expected) = each(
    (Share { numerator: 55, denominator: 100 }, "55%"),
    (Share { numerator: 1, denominator: 1 }, "100%"),
  )
  tab = open_with(chamber_of(Rules { share, tie: :carries }, 7, 7, []))
  expect text_of(tab, "#rules")
    == "Needs at least {expected} of the votes cast. No quorum is required."
}

test "on half of the votes cast, a tie is a level vote and needs no explaining" with test_tabs {
  tab = open_with(chamber_of(Rules { tie: :chair_for }, 6, 6, []))
  expect text_of(tab, "#rules")
    == "Needs more than half of the votes cast. On a tie, the chair casts a vote for. No quorum is required."
}
