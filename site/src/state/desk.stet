// The sheet that's open. Every change to it is saved in the browser, and can be undone.
import storage
import extra/undo { History }
import ../rules/sample
import ../rules/sheet { Sheet }

var history = History<Sheet>.new()

// Undo would erase another tab's work, so the history ends whenever that arrives.
live saved = storage.slot("sheet", sample.squad(), on.outside_change: @history.clear())

pub live current = @saved.value
pub live can_undo = @history.can_undo()
pub live can_redo = @history.can_redo()

// Makes a change as one step. If it fails, or changes nothing, there's no step.
pub fn change<E>(make_change: fn(edit Sheet) fails E) fails E {
  var changed = latest()
  @history.change(edit changed, make_change)
  @saved.set(changed)
}

pub fn step_back() {
  var changed = latest()
  if @history.undo(edit changed) { @saved.set(changed) }
}

pub fn step_forward() {
  var changed = latest()
  if @history.redo(edit changed) { @saved.set(changed) }
}

// A tab that has been asleep may not have heard of another's changes.
fn latest() -> Sheet {
  @saved.read_again()
  @saved.value
}
