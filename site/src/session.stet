// The chamber that's on the board. It's saved in the browser, and each change can be undone.
import storage
import extra/undo
import widgets/toasts
import ./rules/chamber { Chamber }
import ./samples { Sample }

// Undo would erase another tab's work, so the history ends when one changes the chamber.
live saved = storage.slot("chamber", Sample.assembly.chamber(), on.outside_change: @history.clear())
var history = undo.History<Chamber>.new(max_steps: 200)

pub live current = @saved.value
pub live is_unreadable = @saved.is_unreadable
pub live can_undo = @history.can_undo()
pub live can_redo = @history.can_redo()

// Makes a change as one step. If it fails, nothing changes.
pub fn change<E>(make_change: fn(edit Chamber) fails E) fails E {
  var next = copy @current
  @history.change(edit next, make_change)
  @saved.set(next)
}

pub fn replace_with(chamber: Chamber) {
  if chamber == @current { return }
  change(it => it = chamber)
  toasts.show("Undo brings back the last chamber.")
}

pub fn step_back() {
  var next = copy @current
  if @history.undo(edit next) { @saved.set(next) }
}

pub fn step_forward() {
  var next = copy @current
  if @history.redo(edit next) { @saved.set(next) }
}
