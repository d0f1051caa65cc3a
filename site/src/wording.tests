import ./rules/fixtures { double_majority, three_conditions }

// Whether the chair is called on just when the ayes equal the noes, as a reader would take "a tie"
// to mean. Some members sit out, since that's what tells the bases apart.
fn ties_are_level_votes(rules: Rules) -> Bool {
  undeclared = Rules { ..rules, tie: :chair_undeclared, quorum: 0 }
  [(6, 6, 0, 0), (6, 6, 2, 0), (6, 6, 0, 2), (7, 5, 0, 0)].all(
    ((ayes, noes, abstaining, absent)) => {
      (undeclared.decide(Division { ayes, noes, abstaining, absent }) == :tied) == (ayes == noes)
    }
  )
}

test "a summary that mentions the chair says what a tie is, unless it's a level vote" {
  (numerator, denominator, share) = each(
    (1, 2, "half"),
    (2, 4, "2/4"),
    (50, 100, "50%"),
    (1, 3, "1/3"),
    (2, 3, "two thirds"),
    (499, 999, "499/999"),
    (1, 1, "100%"),
  )
  (base, tie, quorum) = (each(Base.all), each(TieRule.all), each(0, 9))
  rules = Rules { share: Share { numerator, denominator }, base, tie, quorum }
  summary = rules_summary(rules, 14)
  if summary.contains("chair") and not ties_are_level_votes(rules) {
    expect summary.contains(" A tie is exactly {share} of {base_label(base)} voting for. ")
  } else {
    expect not summary.contains("A tie is")
  }
}

test "the summary gives every condition" {
  expect rules_summary(double_majority, 150)
    == "Needs at least two thirds of the votes cast. It also needs more than half of all seats. No quorum is required."
  expect rules_summary(Rules { ..three_conditions, tie: :chair_for }, 120)
    == "Needs more than half of the votes cast. On a tie, the chair casts a vote for. It also needs at least three fifths of the members present, and at least half of all seats, and at least 65 votes for. The chair's casting vote doesn't count toward those conditions. No quorum is required."
}

test "a summary with a chair and a condition says that the casting vote doesn't count" {
  (tie, count) = (each(TieRule.all), each(0..=3))
  summary = rules_summary(Rules { tie, conditions: three_conditions.conditions[..count] }, 120)
  expect summary.contains("casting vote doesn't count toward")
    == (count > 0 and summary.contains("On a tie, the chair"))
}
