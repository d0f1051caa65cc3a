// Which form is open over the page, if any.
import ./rules/chamber { Bloc }
import ./session

pub type Breakaway = rebels | abstainers

pub type Form =
  | add_bloc
  | edit_bloc(Bloc)
  | split(Bloc, Breakaway)
  | join(Bloc)
  | rules
  | briefing
  | new_chamber(list: Text)

pub var shown: Form? = none

pub fn open(form: Form) { @shown = form }
pub fn close() { @shown = none }

// A form describes the chamber as it was. If another tab changes that, it can't be sent.
task close_at_each_change {
  restart on session.current

  close()
}
