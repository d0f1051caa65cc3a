// Whether the leaning blocs are taken at their word, and which answers then depend on it.
import ./chamber { Chamber }
import ./outlook { Count, Quorum, Verdict, best_case, can_end_as, quorum, verdict, worst_case }
import ./voting { Division }

must only panic explicitly

// The votes that are taken as given: just the firm ones, or the leanings as well.
pub type Basis = firm_votes | leanings

// The copy of a chamber that the answers are worked out from, and its basis. It may have lost who
// only leans, so it has a type of its own, which can't be mistaken for the chamber on the board.
pub type Counted { pub readonly chamber: Chamber, pub readonly basis: Basis }

pub fn counted(chamber: Chamber, basis: Basis) -> Counted {
  claim result.chamber == if basis == :leanings { chamber.with_leanings_firm() } else { chamber }
  claim result.basis == basis

  match basis {
    :firm_votes => Counted { chamber, basis }
    :leanings => Counted { chamber: chamber.with_leanings_firm(), basis }
  }
}

// A lean isn't a commitment even while it's counted, so an answer that rests on one isn't certain.
pub data Finding<T> { answer: T, rests_on_leanings: Bool }

// Whether the second count is the first, once some of the uncommitted have voted.
spec fn narrows(whole: Count, narrowed: Count) -> Bool {
  narrowed.firm.ayes >= whole.firm.ayes
    and narrowed.firm.noes >= whole.firm.noes
    and narrowed.firm.abstaining == whole.firm.abstaining
    and narrowed.firm.absent == whole.firm.absent
    and narrowed.firm.seats() + narrowed.uncommitted == whole.firm.seats() + whole.uncommitted
}

pub fn verdict_on(chamber: Chamber, basis: Basis) -> Finding<Verdict> {
  claim result.answer == verdict(chamber.rules, counted(chamber, basis).chamber.count())
  claim if basis == :firm_votes { not result.rests_on_leanings }

  // A result stands by itself if, and only if, nobody who leans or is undecided could change it.
  claim if result.answer is :certain(outcome) {
    result.rests_on_leanings != every division: Division {
      if can_end_as(chamber.count(), division) { chamber.rules.decide(division) == outcome }
    }
  }

  claim if result.answer == :cannot_pass {
    result.rests_on_leanings != every division: Division {
      if can_end_as(chamber.count(), division) { chamber.rules.decide(division).rank == 0 }
    }
  }

  // Counting the leanings never reopens a vote that's settled without them.
  claim if result.answer == :open { not result.rests_on_leanings }

  (whole, narrowed) = (chamber.count(), counted(chamber, basis).chamber.count())
  prove narrows(whole, narrowed)
  answer = verdict(chamber.rules, narrowed)
  prove can_end_as(whole, best_case(chamber.rules, narrowed))
  prove can_end_as(whole, worst_case(chamber.rules, narrowed))
  Finding { answer, rests_on_leanings: answer != verdict(chamber.rules, whole) }
}

pub fn quorum_on(chamber: Chamber, basis: Basis) -> Finding<Quorum> {
  claim result.answer == quorum(chamber.rules, counted(chamber, basis).chamber.count())
  claim if basis == :firm_votes { not result.rests_on_leanings }

  // Only an assured quorum can rest on the leanings, and it does just when a walkout could break
  // it.
  claim result.rests_on_leanings
    == (result.answer == :assured and any division: Division {
      can_end_as(chamber.count(), division) and chamber.rules.decide(division) == :no_quorum
    })

  (whole, narrowed) = (chamber.count(), counted(chamber, basis).chamber.count())
  answer = quorum(chamber.rules, narrowed)
  Finding { answer, rests_on_leanings: answer != quorum(chamber.rules, whole) }
}

// The fewest members who'll count toward the quorum.
pub fn fewest_attending(chamber: Chamber, basis: Basis) -> Finding<Int> {
  claim every division: Division {
    if can_end_as(counted(chamber, basis).chamber.count(), division) {
      chamber.rules.attendance(division) >= result.answer
    }
  }

  claim any division: Division {
    can_end_as(counted(chamber, basis).chamber.count(), division)
      and chamber.rules.attendance(division) == result.answer
  }

  // It's marked if, and only if, those who lean could bring it lower.
  claim result.rests_on_leanings == any division: Division {
    can_end_as(chamber.count(), division) and chamber.rules.attendance(division) < result.answer
  }

  sure = chamber.rules.attendance(chamber.count().if_all(:stay_away))
  answer = chamber.rules.attendance(counted(chamber, basis).chamber.count().if_all(:stay_away))
  Finding { answer, rests_on_leanings: answer > sure }
}
