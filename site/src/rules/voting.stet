// A chamber's voting rules, and what they make of one finished vote. All of it is in whole numbers.
import json { Json }

must only panic explicitly

// The largest real chamber has about 3,000 seats, and the page draws every seat.
pub const max_seats = 10_000
pub const max_denominator = 1000
pub const max_conditions = 3

pub type Members = Int where 0 <= it <= max_seats, "must be a whole number from 0 to 10,000"
pub type Term = Int where 1 <= it <= max_denominator, "must be a whole number from 1 to 1,000"
pub type Votes = Int where 1 <= it <= max_seats

// The share of the votes that a motion has to reach, such as 2/3.
pub data Share { numerator: Term, denominator: Term } where numerator <= denominator

// What the share is a share of.
pub type Base = votes_cast | members_present | all_seats

// What happens when the votes for the motion land exactly on the share.
pub type TieRule = falls | carries | chair_for | chair_against | chair_undeclared

pub type Bound = at_least | more_than

// A share with no tie, such as "at least 3/5". Nothing could be more than the whole.
pub data Portion { bound: Bound, share: Share }
  where bound == :at_least or share.numerator < share.denominator

pub const more_than_half = Portion {
  bound: :more_than,
  share: Share { numerator: 1, denominator: 2 },
}

// What the ayes have to reach as well as the main test. A casting vote never counts toward it.
pub type Condition = share(Portion, Base) | votes(Votes)
pub type Conditions = List<Condition> where it.size <= max_conditions

// The share, its base and the rule for ties make up the main test. The quorum is a number of
// members or a share of all seats, and never both.
pub data Rules {
  share: Share = Share { numerator: 1, denominator: 2 },
  base: Base = :votes_cast,
  tie: TieRule = :falls,
  conditions: Conditions = [],
  quorum: Members = 0,
  quorum_share: Portion? = none,
  abstainers_make_quorum: Bool = true,
} where quorum == 0 or quorum_share is none

pub Rules is Json

// How every member of the chamber voted.
pub data Division {
  ayes: Members = 0,
  noes: Members = 0,
  abstaining: Members = 0,
  absent: Members = 0,
}

// A vote is only `tied` if it's left to a chair who hasn't declared. The rank says how good an
// outcome is for the motion.
pub table Outcome | rank: Int {
  passes          | 2
  tied            | 1
  defeated        | 0
  no_quorum       | 0
}

// The claims on best and worst cases go by rank, so it has to put the outcomes in this order.
claim Outcome.passes.rank > Outcome.tied.rank > 0
claim Outcome.defeated.rank == 0 and Outcome.no_quorum.rank == 0

pub fn Division.seats(self) -> Int { @ayes + @noes + @abstaining + @absent }

// The members who count toward the quorum.
pub fn Rules.attendance(self, division: Division) -> Int {
  division.ayes + division.noes + if @abstainers_make_quorum { division.abstaining } else { 0 }
}

// The number that a share is taken of.
pub fn Division.size_of(self, base: Base) -> Int {
  match base {
    :votes_cast => @ayes + @noes
    :members_present => @ayes + @noes + @abstaining
    :all_seats => @seats()
  }
}

// The fewest members who make up that much of `whole`.
fn fewest(bound: Bound, share: Share, whole: Size) -> Int {
  require whole <= 4 * max_seats  // That's the most that a Division can hold.
  claim every part: Int { (part >= result) == reaches(bound, share, part, whole) }

  product = whole * share.numerator
  match bound {
    :at_least => product.ceil_div(share.denominator)
    :more_than => product / share.denominator + 1
  }
}

pub fn Rules.requires_quorum(self) -> Bool { @quorum > 0 or @quorum_share is not none }

// What the quorum comes to in a chamber of this many seats.
pub fn Rules.quorum_of(self, seats: Size) -> Int {
  require seats <= 4 * max_seats
  claim every attending: Int { (attending >= result) == @is_quorum(attending, seats) }

  portion = @quorum_share else return @quorum
  fewest(portion.bound, portion.share, seats)
}

// The fewest ayes that meet the condition, with as many voting and present as in this division.
pub fn Condition.ayes_needed(self, division: Division) -> Int {
  claim every ayes: Int {
    (ayes >= result)
      == @is_met(ayes, division.ayes + division.noes - ayes, division.abstaining, division.absent)
  }

  match self {
    :share(portion, base) => max(fewest(portion.bound, portion.share, division.size_of(base)), 1)
    :votes(votes) => votes
  }
}

pub table outcome_of_tie(tie: TieRule) -> Outcome {
  :carries or :chair_for   => :passes
  :falls or :chair_against => :defeated
  :chair_undeclared        => :tied
}

// How far the ayes are above the share. The fraction is multiplied out, so nothing is rounded.
pub fn Rules.margin(self, division: Division) -> Int {
  division.ayes * @share.denominator - division.size_of(@base) * @share.numerator
}

spec fn reaches(bound: Bound, share: Share, part: Int, whole: Int) -> Bool {
  match bound {
    :at_least => part * share.denominator >= whole * share.numerator
    :more_than => part * share.denominator > whole * share.numerator
  }
}

spec fn Portion.is_reached(self, part: Int, whole: Int) -> Bool {
  reaches(@bound, @share, part, whole)
}

spec fn Rules.is_quorum(self, attending: Int, seats: Int) -> Bool {
  attending >= @quorum
    and if @quorum_share is some(portion) { portion.is_reached(attending, seats) }
}

spec fn Condition.is_met(self, ayes: Int, noes: Int, abstaining: Int, absent: Int) -> Bool {
  ayes > 0 and match self {
    :share(portion, :votes_cast) => portion.is_reached(ayes, ayes + noes)
    :share(portion, :members_present) => portion.is_reached(ayes, ayes + noes + abstaining)
    :share(portion, :all_seats) => portion.is_reached(ayes, ayes + noes + abstaining + absent)
    :votes(votes) => ayes >= votes
  }
}

// The rules as README.md gives them. This calls only spec functions, so that a slip in the code
// can't change both sides of a claim, and its numbers have no limit.
pub spec fn Rules.ruling(self, ayes: Int, noes: Int, abstaining: Int, absent: Int) -> Outcome {
  opaque

  (voting, present) = (ayes + noes, ayes + noes + abstaining)
  attending = if @abstainers_make_quorum { present } else { voting }
  if not @is_quorum(attending, present + absent) { return :no_quorum }
  if @conditions.any(it => not it.is_met(ayes, noes, abstaining, absent)) { return :defeated }
  @main_ruling(ayes, noes, abstaining, absent)
}

spec fn Rules.main_ruling(self, ayes: Int, noes: Int, abstaining: Int, absent: Int) -> Outcome {
  (voting, present) = (ayes + noes, ayes + noes + abstaining)
  base = match @base {
    :votes_cast => voting
    :members_present => present
    :all_seats => present + absent
  }

  if ayes == 0 or ayes * @share.denominator < base * @share.numerator { return :defeated }
  if ayes * @share.denominator > base * @share.numerator { return :passes }
  match @tie {
    :carries | :chair_for => :passes
    :falls | :chair_against => :defeated
    :chair_undeclared => :tied
  }
}

pub fn Rules.decide(self, division: Division) -> Outcome {
  claim result == @ruling(division.ayes, division.noes, division.abstaining, division.absent)

  spec reached = division.ayes * @share.denominator
  spec required = division.size_of(@base) * @share.numerator
  claim (result == :no_quorum) == (@attendance(division) < @quorum_of(division.seats()))
  spec meets_conditions = every condition in @conditions {
    condition.is_met(division.ayes, division.noes, division.abstaining, division.absent)
  }

  claim if result != :no_quorum and division.ayes > 0 and meets_conditions {
    (if reached > required { result == :passes })
      and (if reached < required { result == :defeated })
      and (if reached == required { result == outcome_of_tie(@tie) })
  }

  // Nothing passes with nobody for it, or with fewer in the room than the quorum.
  claim if result.rank > 0 {
    division.ayes > 0 and @is_quorum(division.seats() - division.absent, division.seats())
  }

  // Nothing passes, or is left to the chair, while it misses a further condition.
  claim if result.rank > 0 { meets_conditions }

  // Where at least half is asked for, nothing passes with more against it than for it.
  claim if result.rank > 0 and @share.numerator * 2 >= @share.denominator {
    division.ayes >= division.noes
  }

  if @attendance(division) < @quorum_of(division.seats()) { return :no_quorum }
  if @conditions.any(it => division.ayes < it.ayes_needed(division)) { return :defeated }
  @main_outcome(division)
}

// What the main test would make of the vote on its own.
fn Rules.main_outcome(self, division: Division) -> Outcome {
  margin = @margin(division)
  if margin < 0 or division.ayes == 0 { return :defeated }
  if margin > 0 { :passes } else { outcome_of_tie(@tie) }
}

pub fn Rules.ayes_for_main_test(self, division: Division) -> Int {
  claim every ayes: Int {
    (ayes >= result)
      == (@main_ruling(
        ayes,
        division.ayes + division.noes - ayes,
        division.abstaining,
        division.absent,
      ) == :passes)
  }

  bound = if outcome_of_tie(@tie) == :passes { Bound.at_least } else { :more_than }
  max(fewest(bound, @share, division.size_of(@base)), 1)
}

// The fewest ayes that pass a motion, with as many voting and present as in this division.
pub fn Rules.ayes_to_pass(self, division: Division) -> Int {
  claim result >= @ayes_for_main_test(division)
  claim every condition in @conditions { result >= condition.ayes_needed(division) }
  claim result == @ayes_for_main_test(division)
    or any condition in @conditions { result == condition.ayes_needed(division) }

  var highest = @ayes_for_main_test(division)
  for condition in @conditions { highest = max(highest, condition.ayes_needed(division)) }
  highest
}

pub type Hurdle = main_test | further(Condition)
pub data Miss { hurdle: Hurdle, ayes_needed: Int }

// Each test that would defeat the motion on its own, in the order of the rules.
pub fn Rules.misses(self, division: Division) -> List<Miss> {
  spec ayes = division.ayes
  claim every miss: Miss {
    result.has(miss) == match miss.hurdle {
      :main_test => @main_ruling(ayes, division.noes, division.abstaining, division.absent)
          == :defeated
        and miss.ayes_needed == @ayes_for_main_test(division)
      :further(condition) => @conditions.has(condition)
        and not condition.is_met(ayes, division.noes, division.abstaining, division.absent)
        and miss.ayes_needed == condition.ayes_needed(division)
    }
  }

  // No defeat goes unexplained, and no test is said to be missed by a vote that had enough for it.
  claim if @decide(division) != :no_quorum { result.is_empty() == (@decide(division) != :defeated) }
  claim every miss in result { ayes < miss.ayes_needed }

  further = @conditions
    .filter(it => division.ayes < it.ayes_needed(division))
    .map(it => Miss { hurdle: :further(it), ayes_needed: it.ayes_needed(division) })
  if @main_outcome(division) != :defeated { return further }
  [Miss { hurdle: :main_test, ayes_needed: @ayes_for_main_test(division) }] + further
}

// The number that the page gives as needed is the one that `decide` goes by.
pub proof fn ayes_to_pass_is_exact(rules: Rules, division: Division) {
  require rules.attendance(division) >= rules.quorum_of(division.seats())

  claim (rules.decide(division) == :passes) == (division.ayes >= rules.ayes_to_pass(division))
}

// More conditions, wherever they're put in the list, can only turn a result into a defeat.
pub proof fn conditions_never_help(rules: Rules, stricter: Rules, division: Division) {
  require stricter == Rules { ..rules, conditions: stricter.conditions }
  require every condition in rules.conditions { stricter.conditions.has(condition) }

  claim stricter.decide(division).rank <= rules.decide(division).rank
  claim stricter.decide(division) == rules.decide(division)
    or stricter.decide(division) == :defeated
}

// Given a quorum, a motion does no worse with more for it and fewer against it or abstaining.
pub proof fn support_never_hurts(rules: Rules, weaker: Division, stronger: Division) {
  require stronger.seats() == weaker.seats()
  require stronger.ayes >= weaker.ayes and stronger.noes <= weaker.noes
  require stronger.noes + stronger.abstaining <= weaker.noes + weaker.abstaining

  claim if rules.decide(stronger) != :no_quorum {
    rules.decide(stronger).rank >= rules.decide(weaker).rank
  }
}
