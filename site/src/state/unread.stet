// The texts of saved sheets that couldn't be read. Each stays until the coach discards it.
import json
import page { StorageArea }
import storage
import ../rules/sheet { Sheet }
import ./saving { sheet_key }

data Kept { area: StorageArea, key: Text, text: Text }

pub var texts = find_texts()

live other_tabs = storage.watch(sheet_key, on.outside_change: look_again())

pub fn look_again() { @texts = find_texts() }

fn find_texts() -> List<Text> { Set.of(find_all().map(it => it.text)).keys() }

// Such a text is under the sheet's own key until the next save, when the slot copies it to
// "sheet.unread", "sheet.unread.2" and so on. Earlier versions left theirs in their own area.
fn find_all() -> List<Kept> {
  var found = List<Kept>()
  for area in [saving.earlier_area, saving.area] {
    // The newest goes last, so that two notices don't change places when it's copied.
    for key in Storage.keys(area).sorted_by(it => it == sheet_key) {
      text = Storage.get(area, key) else continue
      is_in_place = key == sheet_key and json.try_decode<Sheet>(text) is none
      if is_in_place or key.starts_with("{sheet_key}.unread") {
        found.push(Kept { area, key, text })
      }
    }
  }

  found
}

// Returns false if the browser refused.
pub fn discard(text: Str) -> Bool {
  for place in find_all().filter(it => it.text == text) { saving.erase_text(place.area, place.key) }
  look_again()
  not @texts.has(text)
}
