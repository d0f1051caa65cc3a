// The words that several parts of the page share. Its sentences are in wording/, by subject.
import ./rules/chamber { Chamber }
import ./rules/leanings { Basis }
import ./rules/voting { Base, Outcome, Rules, TieRule }

pub table outcome_label(outcome: Outcome) -> Str {
  :passes    => "Passes"
  :tied      => "Chair decides"
  :defeated  => "Defeated"
  :no_quorum => "No quorum"
}

// What those who are left to choose are called.
pub table choosers(basis: Basis) -> Str {
  :firm_votes => "uncommitted"
  :leanings   => "undecided"
}

// This ends a sentence that those who lean could make false.
pub table proviso(basis: Basis) -> Str {
  :firm_votes => ""
  :leanings   => ", so long as leanings hold"
}

// What enough further votes would do.
pub table passing(basis: Basis) -> Str {
  :firm_votes => "make it certain to pass"
  :leanings   => "pass it"
}

pub table base_label(base: Base) -> Str {
  :votes_cast      => "the votes cast"
  :members_present => "the members present"
  :all_seats       => "all seats"
}

pub table tie_label(tie: TieRule) -> Str {
  :falls            => "the motion falls"
  :carries          => "the motion passes"
  :chair_for        => "the chair casts a vote for"
  :chair_against    => "the chair casts a vote against"
  :chair_undeclared => "the chair decides, and hasn't said how"
}

pub fn members(count: Int) -> Text { count.with_noun("member", "members") }
pub fn seats(count: Int) -> Text { count.with_noun("seat", "seats") }

pub fn motion(chamber: Chamber) -> Text {
  if chamber.motion.is_blank() { "Untitled motion" } else { chamber.motion }
}

pub fn venue(chamber: Chamber) -> Text {
  if chamber.name.is_blank() {
    seats(chamber.seats())
  } else {
    "{chamber.name}, {seats(chamber.seats())}"
  }
}

pub fn attending(rules: Rules) -> Str {
  if rules.abstainers_make_quorum { "present" } else { "voting" }
}
