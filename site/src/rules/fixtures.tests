// Chambers and rules that the tests build by hand. drawn.tests has the generated ones.
import ./chamber { Chamber }
import ./voting { Portion, Rules, Share, Term }

// A chamber whose blocs are called Ayes, Noes, Bloc 1, Bloc 2 and so on.
pub fn chamber_of(rules: Rules, ayes: Int, noes: Int, undecided: [Int]) -> Chamber {
  var chamber = Chamber("Senate", "The motion", rules)
  chamber.add("Ayes", ayes, :firmly_for)
  chamber.add("Noes", noes, :firmly_against)
  for at, seats in undecided { chamber.add("Bloc {at + 1}", seats, :undecided) }
  chamber
}

// The same, with a bloc called Away.
pub fn with_absent(take chamber: Chamber, absent: Int) -> Chamber {
  chamber.add("Away", absent, :absent)
  chamber
}

// The same, with blocs called Leaning for 1, Leaning against 1 and so on.
pub fn with_leaners(take chamber: Chamber, toward: [Int], against: [Int]) -> Chamber {
  for at, seats in toward { chamber.add("Leaning for {at + 1}", seats, :leaning_for) }
  for at, seats in against {
    chamber.add("Leaning against {at + 1}", seats, :leaning_against)
  }

  chamber
}

pub fn at_least(numerator: Term, denominator: Term) -> Portion {
  Portion { bound: :at_least, share: Share { numerator, denominator } }
}

pub fn more_than(numerator: Term, denominator: Term) -> Portion {
  Portion { bound: :more_than, share: Share { numerator, denominator } }
}

pub const double_majority = Rules {
  share: Share { numerator: 2, denominator: 3 },
  tie: :carries,
  conditions: [:share(more_than(1, 2), :all_seats)],
}

pub const three_conditions = Rules {
  conditions: [
    :share(at_least(3, 5), :members_present),
    :share(at_least(1, 2), :all_seats),
    :votes(65),
  ],
}
