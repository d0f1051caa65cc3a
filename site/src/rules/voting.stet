// A chamber's voting rules, and what they make of one finished vote. All of it is in whole numbers.
import json { Json }

must only panic explicitly

// The largest real chamber has about 3,000 seats, and the page draws every seat.
pub const max_seats = 10_000
pub const max_denominator = 1000

pub type Members = Int where 0 <= it <= max_seats, "must be a whole number from 0 to 10,000"
pub type Term = Int where 1 <= it <= max_denominator, "must be a whole number from 1 to 1,000"

// The share of the votes that a motion has to reach, such as 2/3.
pub data Share { numerator: Term, denominator: Term } where numerator <= denominator

// What the share is a share of.
pub type Base = votes_cast | members_present | all_seats

// What happens when the votes for the motion land exactly on the share.
pub type TieRule = falls | carries | chair_for | chair_against | chair_undeclared

pub data Rules {
  share: Share = Share { numerator: 1, denominator: 2 },
  base: Base = :votes_cast,
  tie: TieRule = :falls,
  quorum: Members = 0,
  abstainers_make_quorum: Bool = true,
}

pub Rules is Json

// How every member of the chamber voted.
pub data Division {
  ayes: Members = 0,
  noes: Members = 0,
  abstaining: Members = 0,
  absent: Members = 0,
}

// A vote is only `tied` if it's left to a chair who hasn't declared. The rank says how good an
// outcome is for the motion.
pub table Outcome | rank: Int {
  passes          | 2
  tied            | 1
  defeated        | 0
  no_quorum       | 0
}

// The claims on best and worst cases go by rank, so it has to put the outcomes in this order.
claim Outcome.passes.rank > Outcome.tied.rank > 0
claim Outcome.defeated.rank == 0 and Outcome.no_quorum.rank == 0

pub fn Division.seats(self) -> Int { @ayes + @noes + @abstaining + @absent }

// The members who count toward the quorum.
pub fn Rules.attendance(self, division: Division) -> Int {
  division.ayes + division.noes + if @abstainers_make_quorum { division.abstaining } else { 0 }
}

// The number that the share is taken of.
pub fn Rules.base_of(self, division: Division) -> Int {
  match @base {
    :votes_cast => division.ayes + division.noes
    :members_present => division.ayes + division.noes + division.abstaining
    :all_seats => division.seats()
  }
}

pub table outcome_of_tie(tie: TieRule) -> Outcome {
  :carries or :chair_for   => :passes
  :falls or :chair_against => :defeated
  :chair_undeclared        => :tied
}

// How far the ayes are above the share. The fraction is multiplied out, so nothing is rounded.
pub fn Rules.margin(self, division: Division) -> Int {
  division.ayes * @share.denominator - @base_of(division) * @share.numerator
}

// The rules as README.md gives them. This calls none of the code above, so that a slip there can't
// change both sides of a claim, and its numbers have no limit.
pub spec fn Rules.ruling(self, ayes: Int, noes: Int, abstaining: Int, absent: Int) -> Outcome {
  opaque

  (voting, present) = (ayes + noes, ayes + noes + abstaining)
  if present < @quorum or (voting < @quorum and not @abstainers_make_quorum) { return :no_quorum }
  base = match @base {
    :votes_cast => voting
    :members_present => present
    :all_seats => present + absent
  }

  if ayes == 0 or ayes * @share.denominator < base * @share.numerator { return :defeated }
  if ayes * @share.denominator > base * @share.numerator { return :passes }
  match @tie {
    :carries | :chair_for => :passes
    :falls | :chair_against => :defeated
    :chair_undeclared => :tied
  }
}

pub fn Rules.decide(self, division: Division) -> Outcome {
  claim result == @ruling(division.ayes, division.noes, division.abstaining, division.absent)

  spec reached = division.ayes * @share.denominator
  spec required = @base_of(division) * @share.numerator
  claim (result == :no_quorum) == (@attendance(division) < @quorum)
  claim if result != :no_quorum and division.ayes > 0 {
    (if reached > required { result == :passes })
      and (if reached < required { result == :defeated })
      and (if reached == required { result == outcome_of_tie(@tie) })
  }

  // Nothing passes with nobody for it, or with fewer in the room than the quorum.
  claim if result.rank > 0 {
    division.ayes > 0 and division.seats() - division.absent >= @quorum
  }

  // Where at least half is asked for, nothing passes with more against it than for it.
  claim if result.rank > 0 and @share.numerator * 2 >= @share.denominator {
    division.ayes >= division.noes
  }

  if @attendance(division) < @quorum { return :no_quorum }
  margin = @margin(division)
  if margin < 0 or division.ayes == 0 { return :defeated }
  if margin > 0 { :passes } else { outcome_of_tie(@tie) }
}

// The fewest ayes that pass a motion, when the share is taken of `base` members.
pub fn Rules.ayes_to_pass(self, base: Size) -> Int {
  require base <= 4 * max_seats  // That's the most that a Division can hold.

  required = base * @share.numerator
  if outcome_of_tie(@tie) == :passes {
    max(required.ceil_div(@share.denominator), 1)
  } else {
    required / @share.denominator + 1
  }
}

// The number that the page gives as needed is the one that `decide` goes by.
pub proof fn ayes_to_pass_is_exact(rules: Rules, division: Division) {
  require rules.attendance(division) >= rules.quorum

  claim (rules.decide(division) == :passes)
    == (division.ayes >= rules.ayes_to_pass(rules.base_of(division)))
}
