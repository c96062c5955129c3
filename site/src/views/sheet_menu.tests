import json
import test_tabs { BrowserTab, css, open_tab }
import ../page_helpers { add_rower, crew, is_in_frame, open_with, pick, record_race }
import ../rules/helpers { sheet_of, the_sixteen }

with test_tabs

test "a coach can pick a single from a blank sheet" {
  tab = open_tab("/")
  pick(tab, "Start a blank sheet")
  expect tab.count(css(".box")) == 0 and tab.is_disabled("Record race")
  expect tab.is_visible("No races have been recorded yet.")
  tab.type("Places in the boat", "1")
  for name in ["Ada", "Bo"] { add_rower(tab, name) }
  expect crew(tab) == ["Open place"]
  record_race(tab, ["1:41", "1:40", "1:40", "1:42"])
  expect crew(tab) == ["Bo"]
}

test "a sheet of the coach's own is replaced only if she agrees, and Undo brings it back" {
  tab = open_tab("/")
  tab.type("Places in the boat", "2")
  pick(tab, "Load the sample squad")
  tab.click("Cancel")
  expect crew(tab).size == 2
  pick(tab, "Load the sample squad")
  tab.click("Replace")
  expect crew(tab).size == 4
  tab.click("Undo")
  expect crew(tab).size == 2
}

test "a sheet whose rowers are all removed isn't replaced without asking" {
  var emptied = sheet_of(1, [])
  emptied.remove_rower(1)
  tab = open_with(emptied)
  pick(tab, "Start a blank sheet")
  expect tab.is_visible("Replace this sheet with a blank sheet?")
}

test "what was chosen on one sheet isn't carried over to the next" {
  tab = open_tab("/")
  tab.click(css("#race-9"))
  expect tab.is_visible(css("#slip"))
  pick(tab, "Load the sample squad")
  expect not tab.is_visible(css("#slip"))
}

test "a saved file opens in another browser, and a damaged one is refused" {
  tab = open_tab("/")
  tab.type("Places in the boat", "2")
  pick(tab, "Save to a file")
  saved = tab.downloads()[0].text()

  other = open_tab("/", browser: "phone")
  other.add_file("good.json", "application/json", saved.bytes)
  other.add_file(
    "dangling.json",
    "application/json",
    saved.replace(`"first":1,`, `"first":99,`).bytes,
  )
  other.add_file("twins.json", "application/json", saved.replace("Priya Nair", "Imogen Hale").bytes)
  other.add_file("nameless.json", "application/json", saved.replace("Priya Nair", "").bytes)
  other.add_file("recipe.json", "application/json", `{"title":"Flapjack"}`.bytes)
  pick(other, "Open a file…")
  for name in ["dangling.json", "twins.json", "nameless.json", "recipe.json"] {
    other.type(css("[type=file]"), name)
    expect other.is_visible("That file isn't a sheet, or it's damaged.")
      and other.count(css(".box")) == 10
  }

  other.type(css("[type=file]"), "good.json")
  expect other.stored(:unsent, "sheet") == saved and crew(other) == ["Imogen Hale", "Priya Nair"]
}

const map_parts = ".box, .label, .stamp, .proposal"

fn is_clear_and_whole(tab: BrowserTab) -> Bool {
  parts = tab.bounding_boxes(css(map_parts))
  is_in_frame(tab, map_parts)
    and every at, part in parts { parts[..at].all(other => not other.overlaps(part)) }
}

test "Arrange boxes spreads a heap of sixteen by side, changes no result, and is one step" {
  set_time_limit(2m)
  tab = open_with(the_sixteen())
  results = tab.texts(css("#map text, aside, #merit"))
  expect crew(tab).sorted() == [1, 2, 3, 4, 9, 10, 11, 12].map(id => "Rower {id}").sorted()
  expect tab.count(css(map_parts)) == 16 + 26 + 4 + 2 and not is_clear_and_whole(tab)
  pick(tab, "Arrange boxes")
  expect is_clear_and_whole(tab) and tab.texts(css("#map text, aside, #merit")) == results
  boxes = tab.bounding_boxes(css(".box"))
  expect boxes[..8].all(stroke => boxes[8..].all(bow => stroke.x + stroke.width < bow.x))
  tab.set_printing(true)
  expect is_clear_and_whole(tab)
  tab.set_printing(false)
  tab.click("Undo")
  expect tab.stored(:unsent, "sheet") == json.encode(the_sixteen()) and tab.is_disabled("Undo")
}

test "arranging a blank sheet does nothing" {
  tab = open_with(sheet_of(0, []))
  pick(tab, "Arrange boxes")
  expect tab.is_disabled("Undo")
}
