// Keeps the open sheet in the browser, and follows what other tabs save there.
import json
import page { StorageArea }
import storage
import ../rules/sample
import ../rules/sheet { Sheet }
import ./desk
import ./unread

pub const sheet_key = "sheet"

// This area outlasts a crash. Earlier versions used the other, where a crash could undo a minute of
// saves.
pub const area = StorageArea.unsent
pub const earlier_area = StorageArea.local

// From any state, `save` leads to `in_step` if it succeeds, and to `unsaved` if it fails. Only in
// `in_step` does the slot hear other tabs. In the other two `follow_other_tabs` does, by comparing
// the browser's text with `found`, which is the one that it had when this tab last looked.
type State =
  // A tab starts here. The open sheet is the one that's saved, or the sample if there's none.
  | in_step
  // The open sheet has changes that are only in this tab. Another tab's save leads to `taken_up`.
  | unsaved(found: Text?)
  // The open sheet is another tab's. Each later save of that tab's takes its place.
  | taken_up(found: Text?, theirs: Sheet)

var state = State.in_step

live slot =
  storage.slot(sheet_key, sample.squad(), area: area, on.outside_change: desk.take_outside_change())

live earlier_slot = storage.slot(
  sheet_key,
  sample.squad(),
  area: earlier_area,
  on.outside_change: if @is_slot_empty { desk.take_outside_change() },
)

// An earlier version's sheet stands in for as long as this is so, which is until the first change.
live is_slot_empty = @slot.found is none and not @slot.is_unreadable

live other_tabs = storage.watch(sheet_key, on.outside_change: follow_other_tabs())

// If the saved text is unreadable, the sheet is the last that the slot had, or else the sample.
pub data Open { sheet: Sheet, is_text_unreadable: Bool }

pub live open = match @state {
  :in_step if @is_slot_empty => Open {
    sheet: @earlier_slot.value,
    is_text_unreadable: @earlier_slot.is_unreadable,
  }
  :in_step | :unsaved(_) => Open { sheet: @slot.value, is_text_unreadable: @slot.is_unreadable }
  :taken_up(_, theirs) => Open { sheet: theirs, is_text_unreadable: false }
}

// This tab's unsaved sheets that gave way to another tab's, each as the text of a file.
pub var given_up: List<Text> = []

pub live has_unsaved_work = @state is :unsaved(_) or not @given_up.is_empty()

pub fn save(sheet: Sheet) {
  found = Storage.get(area, sheet_key)
  @slot.set(sheet)
  @state = if @slot.has_failed { :unsaved(found) } else { :in_step }
}

// A tab that has been asleep may not have heard of another's changes.
pub fn catch_up() {
  @slot.read_again()
  @earlier_slot.read_again()
  follow_other_tabs()
  if @open.is_text_unreadable or @state is not :in_step { unread.look_again() }
}

// What's saved wins over what isn't. A text that's gone or damaged is nobody's save.
fn follow_other_tabs() {
  :unsaved(found) | :taken_up(found, _) = edit @state else return
  text = Storage.get(area, sheet_key) else return
  if text == found { return }
  found = text
  theirs = json.try_decode<Sheet>(text) else return
  if @state is :unsaved(_) and theirs != @open.sheet {
    ours = json.encode(@open.sheet)
    if not @given_up.has(ours) { @given_up.push(ours) }
  }

  @state = :taken_up(text, theirs)
  desk.take_outside_change()
}

pub fn discard_given_up(text: Str) { @given_up.retain(other => other != text) }

// If the sheet's own key were left empty, an earlier version's sheet would stand in for it. So
// there the open sheet is written over the text, and the slot hears that as an outside change.
pub fn erase_text(from: StorageArea, key: Str) {
  is_own_key = from == area and key == sheet_key
  _ = Storage.set(from, key, if is_own_key { json.encode(@open.sheet) } else { none })
}
