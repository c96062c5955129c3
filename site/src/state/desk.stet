// The sheet that's open. Every change to it is saved in the browser, and can be undone.
import storage
import widgets/toasts
import ../rules/sample
import ../rules/sheet { Sheet }
import ../rules/undoing { History }
import ./unread

var history: History = undoing.no_history()

// Undo would erase another tab's work, so the history ends whenever that arrives.
live saved =
  storage.slot("sheet", sample.squad(), area: :unsent, on.outside_change: forget_history())

// Earlier versions kept the sheet in `:local`, where a crash could undo a minute of saves. That one
// stands in until the first change.
live earlier = storage.slot("sheet", sample.squad())
live is_moved = @saved.found is not none or @saved.is_unreadable

pub live current = if @is_moved { @saved.value } else { @earlier.value }
pub live is_unreadable = if @is_moved { @saved.is_unreadable } else { @earlier.is_unreadable }
pub live has_save_failed = @saved.has_failed
pub live can_undo = @history.can_undo()
pub live can_redo = @history.can_redo()

// Makes a change as one step. If it fails, or changes nothing, there's no step.
pub fn change<E>(make_change: fn(edit Sheet) fails E) fails E {
  var changed = latest()
  @history.change(edit changed, make_change)
  if changed != @current { save(changed) }
}

pub fn step_back() {
  var changed = latest()
  if @history.undo(edit changed) { save(changed) }
}

pub fn step_forward() {
  var changed = latest()
  if @history.redo(edit changed) { save(changed) }
}

// Tells of the change that has just been made. The offer ends at the next one, which it would undo
// instead.
pub action offer_undo(notice: Text) {
  restart if running

  if await toasts.show_with_button(notice, "Undo") { step_back() }
}

fn save(sheet: Sheet) {
  @saved.set(sheet)
  offer_undo.stop()
}

fn forget_history() {
  @history.clear()
  offer_undo.stop()
}

// A tab that has been asleep may not have heard of another's changes.
fn latest() -> Sheet {
  @saved.read_again()
  @earlier.read_again()
  if @is_unreadable { unread.look_again() }
  @current
}
