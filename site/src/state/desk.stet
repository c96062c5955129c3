// The sheet that's open. Every change to it is saved in the browser, and can be undone.
import json
import storage
import widgets/toasts
import ../rules/sample
import ../rules/sheet { Sheet }
import ../rules/undoing { History, Version }
import ./choice
import ./unread

var history: History = undoing.no_history()

live saved =
  storage.slot("sheet", sample.squad(), area: :unsent, on.outside_change: take_outside_change())

// Earlier versions kept the sheet in `:local`, where a crash could undo a minute of saves. That one
// stands in until the first change.
live earlier = storage.slot(
  "sheet",
  sample.squad(),
  on.outside_change: if not @is_moved { take_outside_change() },
)

live is_moved = @saved.found is not none or @saved.is_unreadable

// From a failed save until one succeeds, the slot ignores other tabs, so the desk follows them. It
// notes the text that it last found in the browser, and any sheet that it has since taken up.
live other_tabs = storage.watch("sheet", on.outside_change: follow_other_tabs())
var known_text: Text? = none
var taken_up: Sheet? = none

// This tab's unsaved sheets that gave way to another tab's, each as the text of a file.
pub var given_up: List<Text> = []

pub live current = @taken_up else (if @is_moved { @saved.value } else { @earlier.value })

pub live is_unreadable =
  @taken_up is none and (if @is_moved { @saved.is_unreadable } else { @earlier.is_unreadable })

pub live has_unsaved_work = (@saved.has_failed and @taken_up is none) or not @given_up.is_empty()
pub live can_undo = @history.can_undo()
pub live can_redo = @history.can_redo()

// What another tab's change is compared with.
var last_seen = Version { sheet: @current, edition: 0 }

// Makes a change as one step. If it fails, or changes nothing, there's no step.
pub fn change<E>(make_change: fn(edit Sheet) fails E) fails E {
  var changed = latest()
  choice.drop_if_gone()
  @history.change(edit changed, it => make_change(edit it.sheet))
  if changed.sheet != @current { save(changed) }
}

// Opens another sheet in place of this one, as one step.
pub fn open(sheet: Sheet) {
  before = latest()
  choice.clear()
  if sheet == before.sheet { return }
  @history.record(before)
  save(Version { sheet, edition: @last_seen.edition + 1 })
}

pub fn step_back() {
  var changed = latest()
  if @history.undo(edit changed) { save(changed) }
}

pub fn step_forward() {
  var changed = latest()
  if @history.redo(edit changed) { save(changed) }
}

// Tells of the change that has just been made. The offer ends at the next one, which it would undo
// instead.
pub action offer_undo(notice: Text) {
  restart if running

  if await toasts.show_with_button(notice, "Undo") { step_back() }
}

fn save(version: Version) {
  if version.edition != @last_seen.edition { choice.clear() }
  @last_seen = version
  @known_text = Storage.get(:unsent, "sheet")
  @taken_up = none
  @saved.set(version.sheet)
  offer_undo.stop()
}

// Undo would erase another tab's work, so the history ends whenever that arrives.
fn take_outside_change() {
  @history.clear()
  offer_undo.stop()
  choice.drop_unless_same(@last_seen.sheet, @current)
  @last_seen.sheet = @current
}

// What's saved wins over what isn't. A text that's gone or damaged is nobody's save.
fn follow_other_tabs() {
  if not @saved.has_failed { return }
  text = Storage.get(:unsent, "sheet") else return
  if text == @known_text { return }
  @known_text = text
  theirs = json.try_decode<Sheet>(text) else return
  if @taken_up is none and theirs != @current {
    ours = json.encode(@current)
    if not @given_up.has(ours) { @given_up.push(ours) }
  }

  @taken_up = theirs
  take_outside_change()
}

pub fn discard_given_up(text: Str) { @given_up.retain(other => other != text) }

// A tab that has been asleep may not have heard of another's changes.
pub fn catch_up() {
  @saved.read_again()
  @earlier.read_again()
  follow_other_tabs()
  if @is_unreadable or @saved.has_failed { unread.look_again() }
}

fn latest() -> Version {
  catch_up()
  Version { sheet: @current, edition: @last_seen.edition }
}
