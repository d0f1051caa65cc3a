// Small chambers for generated tests, under every kind of rule.
import ./chamber { Chamber, Stance }
import ./fixtures { at_least, more_than }
import ./voting { Base, Bound, Condition, Portion, Rules, Share, TieRule }

pub type Few = Int where 0 <= it <= 9
pub type Lean = Int where 0 <= it <= 2
pub type Uncommitted = List<(Few, Lean)> where it.size <= 5

pub data DrawnPortion { bound: Bound, terms: (Few, Few) }
pub type DrawnCondition = share(DrawnPortion, Base) | votes(Few)
pub type DrawnConditions = List<DrawnCondition> where it.size <= 3

pub fn DrawnPortion.portion(self) -> Portion {
  (part, rest) = (@terms.0 + 1, @terms.1)
  if @bound == :at_least { at_least(part, part + rest) } else { more_than(part, part + rest + 1) }
}

pub fn DrawnCondition.condition(self) -> Condition {
  match self {
    :share(drawn, base) => :share(drawn.portion(), base)
    :votes(few) => :votes(2 * few + 1)
  }
}

pub data Drawn {
  // The members who are for, against, abstaining and absent.
  firm: [Few; 4],
  uncommitted: Uncommitted,
  share: (Few, Few),
  base: Base,
  tie: TieRule,
  conditions: DrawnConditions,
  quorum_in_ninths: Few,
  quorum_share: DrawnPortion?,
  abstainers_make_quorum: Bool,
}

// The uncommitted blocs are called A, B, C and so on.
pub fn Drawn.chamber(self) -> Chamber {
  var chamber = Chamber("Senate")
  for at, (extra, lean) in @uncommitted {
    stances = [Stance.undecided, :leaning_for, :leaning_against]
    chamber.add("ABCDE"[at..at + 1], extra + 1, stances[lean])
  }

  for at, stance in [Stance.firmly_for, :firmly_against, :abstaining, :absent] {
    if @firm[at] > 0 { chamber.add(stance.label, @firm[at], stance) }
  }

  chamber.rules = Rules {
    share: Share { numerator: @share.0 + 1, denominator: @share.0 + @share.1 + 1 },
    base: @base,
    tie: @tie,
    conditions: @conditions.map(drawn => drawn.condition()),
    quorum: if @quorum_share is none { Int(chamber.seats()) * @quorum_in_ninths / 9 } else { 0 },
    quorum_share: @quorum_share.map(drawn => drawn.portion()),
    abstainers_make_quorum: @abstainers_make_quorum,
  }

  chamber
}

// What someone would do by hand, without the switch that counts the leanings.
pub fn with_leaners_moved(take chamber: Chamber) -> Chamber {
  for bloc in chamber.blocs_that_are(:leaning_for) { chamber.move(bloc.id, :firmly_for) }
  for bloc in chamber.blocs_that_are(:leaning_against) { chamber.move(bloc.id, :firmly_against) }
  chamber
}
