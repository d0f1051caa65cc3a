// What's worked out from the chamber on the board, once for all the views that show it.
import ./rules/outlook { verdict }
import ./rules/power { powers }
import ./session

pub live found = verdict(session.current.rules, session.current.count())
pub live is_open = @found == :open

// These are none if there's nothing left to decide, or if there are too many blocs to count.
pub live voting_power = if @is_open { powers(session.current, :for_or_against) } else { none }
pub live any_choice_power = if @is_open { powers(session.current, :any_choice) } else { none }
