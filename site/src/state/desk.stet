// The sheet that's open. Every change to it is saved in the browser, and can be undone.
import widgets/toasts
import ../rules/sheet { Sheet }
import ../rules/undoing { History, Version }
import ./choice
import ./saving

pub live current = saving.open.sheet

var history: History = undoing.no_history()
var edition = 0

pub live can_undo = @history.can_undo()
pub live can_redo = @history.can_redo()

// Makes a change as one step. If it fails, or changes nothing, there's no step.
pub fn change<E>(make_change: fn(edit Sheet) fails E) fails E {
  var changed = latest()
  choice.drop_if_gone()
  @history.change(edit changed, it => make_change(edit it.sheet))
  if changed.sheet != @current { go_to(changed) }
}

// Opens another sheet in place of this one, as one step.
pub fn open(sheet: Sheet) {
  before = latest()
  choice.clear()
  if sheet == before.sheet { return }
  @history.record(before)
  go_to(Version { sheet, edition: @edition + 1 })
}

pub fn step_back() {
  var changed = latest()
  if @history.undo(edit changed) { go_to(changed) }
}

pub fn step_forward() {
  var changed = latest()
  if @history.redo(edit changed) { go_to(changed) }
}

// Tells of the change that has just been made. The offer ends at the next one, which it would undo
// instead.
pub action offer_undo(notice: Text) {
  restart if running

  if await toasts.show_with_button(notice, "Undo") { step_back() }
}

// Undo would erase another tab's work, so the history ends whenever that arrives.
pub fn take_outside_change() {
  @history.clear()
  offer_undo.stop()
  choice.drop_unless_same()
}

fn latest() -> Version {
  saving.catch_up()
  Version { sheet: @current, edition: @edition }
}

fn go_to(version: Version) {
  if version.edition != @edition { choice.clear() }
  @edition = version.edition
  saving.save(version.sheet)
  choice.carry_over()
  offer_undo.stop()
}
