// The chamber that's on the board. It's saved in the browser, and each change can be undone.
import storage
import extra/undo
import widgets/dialog
import widgets/toasts
import ./rules/chamber { Chamber }
import ./samples { Sample }
import ./wording

// Undo would erase another tab's work, so the history ends when one changes the chamber.
live saved = storage.slot("chamber", Sample.assembly.chamber(), on.outside_change: @history.clear())
var history = undo.History<Chamber>.new(max_steps: 200)

// The chamber that this tab last saved to a file, or opened from one.
var filed: Chamber? = none

pub live current = @saved.value
pub live is_unreadable = @saved.is_unreadable
pub live can_undo = @history.can_undo()
pub live can_redo = @history.can_redo()

// Makes a change as one step. If it fails, nothing changes.
pub fn change<E>(make_change: fn(edit Chamber) fails E) fails E {
  var next = copy @current
  @history.change(edit next, make_change)
  @saved.set(next)
}

pub fn note_filed() { @filed = @current }

// The browser keeps only one chamber, so this asks first if the old one has no other copy. Returns
// false if the answer is to keep it.
pub fn replace_with(chamber: Chamber) -> Bool {
  if chamber == @current { return true }
  has_copy = @filed == @current or Sample.all.any(sample => sample.chamber() == @current)
  if not has_copy and not await agrees_to_replace() { return false }
  change(it => it = chamber)
  toasts.show("Undo brings back the last chamber.")
  true
}

fn agrees_to_replace() -> Bool {
  await dialog.confirm(
    "Replace the chamber on the board?",
    detail: "“{wording.motion(@current)}” may not have been saved to a file. Undo can bring it back, but not once this tab is closed or reloaded, or another tab makes a change.",
    accept: "Replace",
    decline: "Keep it",
    is_destructive: true,
  )
}

pub fn step_back() {
  var next = copy @current
  if @history.undo(edit next) { @saved.set(next) }
}

pub fn step_forward() {
  var next = copy @current
  if @history.redo(edit next) { @saved.set(next) }
}
