// A further condition or a quorum's share as it's typed, when it may be unfinished or wrong.
import ./rules/voting { Base, Bound, Condition, Portion, Share, Term, Votes }

pub type Kind = at_least | more_than | number

// A blank field is none. The numbers have no range, so that the form can say what's wrong with one.
pub data Entry {
  kind: Kind = :more_than,
  numerator: Int? = 1,
  denominator: Int? = 2,
  base: Base = :all_seats,
  number: Int? = none,
}

pub table Fault   | complaint: Str {
  blank_share     | "is incomplete. Give both numbers of its share."
  blank_votes     | "is incomplete. Give its number of votes."
  bad_term        | "is out of range. A share's numbers go from 1 to 1,000."
  over_one        | "is out of range. It has to be a fraction of at most 1, such as 2/3."
  bad_votes       | "is out of range. Its votes have to be from 1 to 10,000."
  more_than_whole | "asks for more than the whole. To ask for everyone, choose “at least”."
}

pub fn of_portion(portion: Portion) -> Entry {
  kind = if portion.bound == :at_least { Kind.at_least } else { :more_than }
  Entry { kind, numerator: portion.share.numerator, denominator: portion.share.denominator }
}

pub fn of_condition(condition: Condition) -> Entry {
  match condition {
    :share(portion, base) => Entry { ..of_portion(portion), base }
    :votes(votes) => Entry { kind: :number, number: votes }
  }
}

// Returns none if the entry is for a number, and not a share.
pub fn Entry.portion(self) -> Portion? fails Fault {
  bound: Bound = match @kind {
    :at_least => :at_least
    :more_than => :more_than
    :number => return none
  }

  (some(top), some(bottom)) = (@numerator, @denominator) else fail Fault.blank_share
  (some(numerator), some(denominator)) = (Term.of(top), Term.of(bottom)) else fail Fault.bad_term
  if numerator > denominator { fail Fault.over_one }
  if numerator == denominator and bound == :more_than { fail Fault.more_than_whole }
  Portion { bound, share: Share { numerator, denominator } }
}

pub fn Entry.condition(self) -> Condition fails Fault {
  if @portion() is some(portion) { return :share(portion, @base) }
  number = @number else fail Fault.blank_votes
  :votes(Votes.of(number) else fail Fault.bad_votes)
}
