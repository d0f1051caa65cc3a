// A share, a further condition or a quorum as it's typed, when it may be unfinished or wrong.
import ./rules/voting { Base, Bound, Condition, Members, Portion, Rules, Share, Term, Votes }

pub type Kind = at_least | more_than | number

// A blank field is none. The numbers have no range, so that the form can say what's wrong with one.
pub data ShareEntry { numerator: Int? = 1, denominator: Int? = 2 }

// Only the fields of an entry's kind are read. The others keep what was typed, in case that kind is
// chosen again.
pub data ConditionEntry {
  kind: Kind = :more_than,
  share: ShareEntry = ShareEntry {},
  base: Base = :all_seats,
  votes: Int? = none,
}

pub data QuorumEntry { kind: Kind, share: ShareEntry = ShareEntry {}, members: Members? }

pub table Fault   | complaint: Str {
  blank_share     | "is incomplete. Give both numbers of its share."
  blank_votes     | "is incomplete. Give its number of votes."
  bad_term        | "is out of range. A share's numbers go from 1 to 1,000."
  over_one        | "is out of range. It has to be a fraction of at most 1, such as 2/3."
  bad_votes       | "is out of range. Its votes have to be from 1 to 10,000."
  more_than_whole | "asks for more than the whole. To ask for everyone, choose “at least”."
}

table kind_of(bound: Bound) -> Kind {
  :at_least  => :at_least
  :more_than => :more_than
}

fn of_share(share: Share) -> ShareEntry {
  ShareEntry { numerator: share.numerator, denominator: share.denominator }
}

pub fn of_condition(condition: Condition) -> ConditionEntry {
  match condition {
    :share(portion, base) => ConditionEntry {
      kind: kind_of(portion.bound),
      share: of_share(portion.share),
      base,
    }
    :votes(votes) => ConditionEntry { kind: :number, votes }
  }
}

pub fn of_quorum(rules: Rules) -> QuorumEntry {
  members = rules.quorum
  portion = rules.quorum_share else return QuorumEntry { kind: :number, members }
  QuorumEntry { kind: kind_of(portion.bound), share: of_share(portion.share), members }
}

pub fn ShareEntry.share(self) -> Share fails Fault {
  (some(top), some(bottom)) = (@numerator, @denominator) else fail Fault.blank_share
  (some(numerator), some(denominator)) = (Term.of(top), Term.of(bottom)) else fail Fault.bad_term
  if numerator > denominator { fail Fault.over_one }
  Share { numerator, denominator }
}

// Returns none if the kind is a number, and not a share.
fn portion_of(kind: Kind, entry: ShareEntry) -> Portion? fails Fault {
  bound: Bound = match kind {
    :at_least => :at_least
    :more_than => :more_than
    :number => return none
  }

  share = entry.share()
  if share.numerator == share.denominator and bound == :more_than { fail Fault.more_than_whole }
  Portion { bound, share }
}

pub fn ConditionEntry.condition(self) -> Condition fails Fault {
  if portion_of(@kind, @share) is some(portion) { return :share(portion, @base) }
  votes = @votes else fail Fault.blank_votes
  :votes(Votes.of(votes) else fail Fault.bad_votes)
}

// These two give the rules' `quorum_share` and `quorum`. A blank number of members is no quorum.
pub fn QuorumEntry.portion(self) -> Portion? fails Fault { portion_of(@kind, @share) }

pub fn QuorumEntry.number(self) -> Members {
  if @kind == :number { @members else 0 } else { 0 }
}
