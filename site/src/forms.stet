// Which form is open over the page, if any.
import widgets/toasts
import ./rules/chamber { Bloc, Chamber }
import ./session

pub type Breakaway = rebels | abstainers

pub type Form =
  | add_bloc
  | edit_bloc(Bloc)
  | split(Bloc, Breakaway)
  | join(Bloc)
  | rules
  | briefing
  | new_chamber(list: Text)

// Whether what the form shows has changed since it was opened.
fn Form.is_outdated(self, was: Chamber, now: Chamber) -> Bool {
  match self {
    :edit_bloc(bloc) | :split(bloc, _) | :join(bloc) => now.bloc(bloc.id) != bloc
    :rules => (now.name, now.motion, now.rules) != (was.name, was.motion, was.rules)
    :briefing => now.blocs.is_empty()  // It follows the chamber, but an empty one has no count.
    :add_bloc | :new_chamber(_) => false
  }
}

pub var shown: Form? = none
var opened_on = Chamber("")

pub fn open(form: Form) { (@shown, @opened_on) = (form, session.current) }
pub fn close() { @shown = none }

// Another tab may change the chamber under a form. Closing that loses what was typed, so it's only
// done if it has to be.
task close_if_outdated {
  restart on session.current

  if @shown is some(form) and form.is_outdated(@opened_on, session.current) {
    close()
    toasts.show("The form was closed, because what it showed has changed.", kind: :warning)
  }
}
