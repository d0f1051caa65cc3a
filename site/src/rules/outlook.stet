// What can still happen, when some members have made up their minds and others haven't.
import ./voting { Division, Members, Outcome, Rules, max_seats, support_never_hurts }

must only panic explicitly

// `firm` has the members who are committed. Each of the others may vote either way, abstain or
// stay away, whatever the rest of their bloc does.
pub data Count { firm: Division, uncommitted: Members }
  where firm.seats() + uncommitted <= max_seats

pub type Choice = aye | no | abstain | stay_away

// `cannot_pass` is for a motion that's lost, though it may be either defeated or short of a quorum.
pub type Verdict = certain(Outcome) | cannot_pass | open

// Whether some choice by the uncommitted members leads to this division.
pub spec fn can_end_as(count: Count, division: Division) -> Bool {
  division.ayes >= count.firm.ayes
    and division.noes >= count.firm.noes
    and division.abstaining >= count.firm.abstaining
    and division.absent >= count.firm.absent
    and division.seats() == count.firm.seats() + count.uncommitted
}

// The count once this many of the uncommitted have made the same choice.
pub fn Count.after(self, members: Members, choice: Choice) -> Count {
  require members <= @uncommitted
  claim result.uncommitted == @uncommitted - members
  claim result.firm.ayes == @firm.ayes + if choice == :aye { members } else { 0 }
  claim result.firm.noes == @firm.noes + if choice == :no { members } else { 0 }
  claim result.firm.abstaining == @firm.abstaining + if choice == :abstain { members } else { 0 }
  claim result.firm.seats() == @firm.seats() + members

  firm = match choice {
    :aye => Division { ..@firm, ayes: @firm.ayes + members }
    :no => Division { ..@firm, noes: @firm.noes + members }
    :abstain => Division { ..@firm, abstaining: @firm.abstaining + members }
    :stay_away => Division { ..@firm, absent: @firm.absent + members }
  }

  Count { firm, uncommitted: @uncommitted - members }
}

pub fn Count.if_all(self, choice: Choice) -> Division {
  claim can_end_as(self, result)
  claim result.ayes == @firm.ayes + if choice == :aye { @uncommitted } else { 0 }
  claim result.noes == @firm.noes + if choice == :no { @uncommitted } else { 0 }
  claim result.absent == @firm.absent + if choice == :stay_away { @uncommitted } else { 0 }

  @after(@uncommitted, choice).firm
}

pub fn best_case(rules: Rules, count: Count) -> Division {
  claim can_end_as(count, result)
  claim every division: Division {
    if can_end_as(count, division) { rules.decide(division).rank <= rules.decide(result).rank }
  }

  // The page says that the uncommitted all vote for, and that no more members could attend.
  claim result.ayes == count.firm.ayes + count.uncommitted
  claim every division: Division {
    if can_end_as(count, division) { rules.attendance(division) <= rules.attendance(result) }
  }

  count.if_all(:aye)
}

// Voting against isn't always the worst that members can do, since it helps to make the quorum.
pub fn worst_choice(rules: Rules, count: Count) -> Choice {
  against = rules.decide(count.if_all(:no))
  away = rules.decide(count.if_all(:stay_away))
  if away.rank < against.rank { :stay_away } else { :no }
}

pub fn worst_case(rules: Rules, count: Count) -> Division {
  claim can_end_as(count, result)
  claim every division: Division {
    if can_end_as(count, division) { rules.decide(division).rank >= rules.decide(result).rank }
  }

  // The page says that the uncommitted all stay away, or else that they all vote against.
  claim if worst_choice(rules, count) == :stay_away {
    result.absent == count.firm.absent + count.uncommitted
  } else {
    result.noes == count.firm.noes + count.uncommitted
  }

  count.if_all(worst_choice(rules, count))
}

pub type Quorum = assured | at_risk | out_of_reach

pub fn quorum(rules: Rules, count: Count) -> Quorum {
  claim (result == :assured) == every division: Division {
    if can_end_as(count, division) { rules.decide(division) != :no_quorum }
  }

  claim (result == :out_of_reach) == every division: Division {
    if can_end_as(count, division) { rules.decide(division) == :no_quorum }
  }

  if rules.decide(count.if_all(:stay_away)) != :no_quorum { return :assured }
  if rules.decide(count.if_all(:aye)) == :no_quorum { :out_of_reach } else { :at_risk }
}

// Whether an outcome is within those of the uncommitted all voting for, against and staying away.
spec fn is_between(outcome: Outcome, best: Outcome, against: Outcome, away: Outcome) -> Bool {
  if outcome == :no_quorum { return away == :no_quorum }
  best != :no_quorum and against.rank <= outcome.rank <= best.rank
}

proof fn extremes_bound(rules: Rules, count: Count, division: Division) {
  require can_end_as(count, division)
  claim is_between(
    rules.decide(division),
    rules.decide(count.if_all(:aye)),
    rules.decide(count.if_all(:no)),
    rules.decide(count.if_all(:stay_away)),
  )

  support_never_hurts(rules, count.if_all(:no), division)
  support_never_hurts(rules, division, count.if_all(:aye))
}

// Three extremes settle it, out of all the ways in which the uncommitted could divide.
pub fn verdict(rules: Rules, count: Count) -> Verdict {
  // A result is called certain if, and only if, no choice by the uncommitted could change it.
  claim every outcome in Outcome.all {
    (result == :certain(outcome)) == every division: Division {
      if can_end_as(count, division) { rules.decide(division) == outcome }
    }
  }

  claim if result == :cannot_pass {
    every division: Division {
      if can_end_as(count, division) { rules.decide(division).rank == 0 }
    }
  }

  // Nobody is told that a vote is open when it's already won or lost.
  claim if result == :open {
    rules.decide(best_case(rules, count)).rank > rules.decide(worst_case(rules, count)).rank
  }

  best = rules.decide(count.if_all(:aye))
  against = rules.decide(count.if_all(:no))
  away = rules.decide(count.if_all(:stay_away))
  prove every division: Division {
    if can_end_as(count, division) { is_between(rules.decide(division), best, against, away) }
  } by {
    extremes_bound(rules, count, division)
  }

  if best == against and best == away { return :certain(best) }
  if best.rank == 0 { :cannot_pass } else { :open }
}

// Whether the motion passes however the uncommitted vote, but they could still break the quorum.
pub fn hangs_on_quorum_alone(rules: Rules, count: Count) -> Bool {
  claim result
    == (verdict(rules, count) == :open and every division: Division {
      if can_end_as(count, division) { rules.decide(division) is :passes | :no_quorum }
    })

  rules.decide(count.if_all(:no)) == :passes and quorum(rules, count) == :at_risk
}

// What one side is after. Those who want to pass a motion vote for it, and the others against.
pub table Goal | choice: Choice {
  pass         | :aye
  block        | :no
}

claim Goal.pass.choice == :aye and Goal.block.choice == :no

// Whether the goal is reached, whatever the members who are still uncommitted do.
pub fn is_secured(rules: Rules, count: Count, goal: Goal) -> Bool {
  claim result == every division: Division {
    if can_end_as(count, division) {
      match goal {
        :pass => rules.decide(division) == :passes
        :block => rules.decide(division).rank == 0
      }
    }
  }

  match goal {
    :pass => rules.decide(worst_case(rules, count)) == :passes
    :block => rules.decide(best_case(rules, count)).rank == 0
  }
}

// The fewest uncommitted members who can secure the goal, or none if even all of them can't.
pub fn members_needed(rules: Rules, count: Count, goal: Goal) -> Members? {
  claim every members in 0..=count.uncommitted {
    is_secured(rules, count.after(members, goal.choice), goal)
      == (result is some(needed) and members >= needed)
  }

  claim if result is some(needed) { needed <= count.uncommitted }

  for members in 0..count.uncommitted + 1 {
    if is_secured(rules, count.after(members, goal.choice), goal) { return members }
  }

  none
}
