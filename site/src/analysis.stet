// What's worked out from the chamber on the board, once for all the views that show it.
import ./rules/leanings { Basis, verdict_on }
import ./rules/power { powers }
import ./session

// This is the switch "Count the leanings". It's no part of the chamber, so it isn't saved or
// undone.
pub var basis = Basis.firm_votes

pub fn count_leanings(is_on: Bool) {
  @basis = if is_on { :leanings } else { :firm_votes }
}

pub live counted = leanings.counted(session.current, @basis)
pub live found = verdict_on(session.current, @basis)
pub live is_open = @found.answer == :open

// What's worked out from this isn't worked out again if the switch is pressed while nobody leans.
pub live counted_chamber = @counted.chamber

// These are none if there's nothing left to decide, or if there are too many blocs to count.
pub live voting_power = if @is_open { powers(@counted_chamber, :for_or_against) } else { none }
pub live any_choice_power = if @is_open { powers(@counted_chamber, :any_choice) } else { none }
