import json
import test_tabs { BrowserTab, TabStorageArea, css, open_blank_tab, open_tab }
import ./rules/helpers { swap }
import ./rules/sample
import ./rules/sheet { Sheet }

pub fn open_with(saved: Sheet) -> BrowserTab { open_with_text(:unsent, json.encode(saved)) }

pub fn open_with_text(area: TabStorageArea, saved: Str) -> BrowserTab {
  tab = open_tab("/")
  tab.store(area, "sheet", saved, is_heard: false)
  tab.reload()
  tab
}

// The times are boat A's and boat B's in the first piece, and then theirs in the second.
pub fn type_times(tab: BrowserTab, times: [Str]) {
  tab.type("Boat A, first piece", times[0])
  tab.type("Boat B, first piece", times[1])
  tab.type("Boat A, second piece", times[2])
  tab.type("Boat B, second piece", times[3])
}

pub fn result_of(tab: BrowserTab, race: Int) -> Text { tab.name_of(css("#race-{race}")) }

pub fn crew(tab: BrowserTab) -> List<Text> { tab.texts(css("#boat li")) }

pub fn choose(tab: BrowserTab, name: Str) { tab.click(css(".box", showing: name)) }

pub fn slip_lines(tab: BrowserTab) -> List<Text> { tab.texts(css("#slip .ledger li")) }

pub fn pick(tab: BrowserTab, item: Str) {
  tab.click("Sheet")
  tab.click(item)
}

pub fn rowers_and_races(tab: BrowserTab) -> (Int, Int) {
  (tab.count(css(".box")), tab.count(css(".arrow")))
}

pub fn add_rower(tab: BrowserTab, name: Str) {
  tab.click("Add rower")
  tab.type("Name", name)
  tab.click("Save")
}

// Whether all that matches is wholly inside the map's frame.
pub fn is_in_frame(tab: BrowserTab, selector: Str) -> Bool {
  frame = tab.bounding_box(css(".frame"))
  parts = tab.bounding_boxes(css(selector))
  not parts.is_empty() and parts.all(part => {
    frame.x <= part.x
      and part.x + part.width <= frame.x + frame.width
      and frame.y <= part.y
      and part.y + part.height <= frame.y + frame.height
  })
}

pub fn set_side(tab: BrowserTab, name: Str, side: Str) {
  choose(tab, name)
  tab.click("Edit rower")
  tab.type("Side", side)
  tab.click("Save")
  tab.click("Close")
}

// If the page asks before it replaces the sheet, the question is left open.
pub fn open_file(tab: BrowserTab, text: Str) {
  tab.add_file("sheet.json", "application/json", text.bytes)
  pick(tab, "Open a file…")
  tab.type(css("[type=file]"), "sheet.json")
}

// Whoever starts in boat A wins by 5.0 s.
pub const five_second_win: List<Str> = ["3:30.0", "3:31.0", "3:34.0", "3:30.0"]

pub fn open_in_window(width: Int, height: Int) -> BrowserTab {
  tab = open_blank_tab()
  tab.resize(width, height)
  tab.visit("/")
  tab
}

pub fn toggle_selection(tab: BrowserTab, name: Str) {
  choose(tab, name)
  for button in ["Edit rower", "Up for selection", "Save", "Close"] { tab.click(button) }
}

// Enters these times for the swap that the page suggests.
pub fn record_race(tab: BrowserTab, times: [Str]) {
  tab.click("Enter this swap's times")
  type_times(tab, times)
  tab.click("Save")
}

pub const sample_stroke_side: List<Text> = ["Imogen Hale", "Priya Nair", "Maeve Doyle", "Hana Sato"]
pub const sample_bow_side: List<Text> = ["Tess Okafor", "Freya Lind", "Carys Bevan", "Lucía Vega"]

pub fn give_the_sample_sides(tab: BrowserTab) {
  for name in sample_stroke_side { set_side(tab, name, "Stroke side") }
  for name in sample_bow_side { set_side(tab, name, "Bow side") }
}

// Adds a rower whom the browser has no room to save.
pub fn add_unsaved(tab: BrowserTab, name: Str) {
  tab.set_storage_full(true)
  add_rower(tab, name)
  tab.set_storage_full(false)
}

// Presses a button on the first notice that matches `notice`.
pub fn press_on_notice(tab: BrowserTab, notice: Str, button: Str) {
  tab.click(css("{notice}:not({notice} + *) button", text: button))
}

// Starts a blank sheet with one place, and adds these rowers.
pub fn open_blank_single(names: [Str]) -> BrowserTab {
  tab = open_tab("/")
  pick(tab, "Start a blank sheet")
  tab.type("Places in the boat", "1")
  for name in names { add_rower(tab, name) }
  tab
}

// The text of the sample, as another tab would save it with a fourteenth race.
pub fn with_another_race() -> Text {
  var sheet = sample.squad()
  _ = sheet.add_race(swap(4, 5, 500))
  json.encode(sheet)
}

pub fn undecided_line(tab: BrowserTab) -> List<Text> { tab.texts(css("#boat #undecided")) }

// Whether every cell of both tables is whole, and in view without scrolling sideways.
pub fn tables_fit(tab: BrowserTab) -> Bool {
  not tab.overflows_horizontally(css("html, .ruled, .ruled td"))
}
