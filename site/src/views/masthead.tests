import json
import test_tabs { css, open_tab }
import ../page_helpers { crew, open_file, open_with, pick }
import ../rules/sample

with test_tabs

const why = "A sweep boat has half its places on each side, so it needs 2, 4, 6 or 8."

test "the boat starts as sculling, and changing it is saved and is one step" {
  tab = open_tab("/")
  expect tab.value("Boat") == "sculling"
  tab.type("Boat", "Sweep")
  tab.click("Undo")
  expect tab.value("Boat") == "sculling" and tab.is_disabled("Undo")
  tab.click("Redo")
  tab.reload()
  expect tab.value("Boat") == "sweep"
  expect tab.count(css("option", text: "4")) == 1 and tab.count(css("option", text: "3")) == 0
  pick(tab, "Start a blank sheet")
  tab.click("Replace")
  expect tab.value("Boat") == "sculling"
}

test "Sweep is refused with an odd number of places, and that's no step" {
  tab = open_tab("/")
  tab.type("Places in the boat", "3")
  tab.type("Boat", "Sweep")
  expect tab.is_visible(why) and tab.value("Boat") == "sculling"
  tab.click("Undo")
  expect tab.value("Places in the boat") == "4" and tab.is_disabled("Undo")
}

test "an odd number is refused if another tab has just chosen Sweep" {
  tab = open_tab("/")
  var sweep = sample.squad()
  sweep.set_boat(:sweep)
  tab.store(:unsent, "sheet", json.encode(sweep), is_heard: false)
  tab.type("Places in the boat", "3")
  expect tab.is_visible(why)
  expect tab.value("Boat") == "sweep" and tab.value("Places in the boat") == "4"
}

test "a file from before there were sides opens as sculling, and a sweep boat of 3 doesn't open" {
  older = json.encode(sample.squad())
    .replace(`"boat":"sculling",`, "")
    .replace(`"places":4`, `"places":3`)
  expect not older.contains(`"boat"`) and not older.contains(`"side"`)
  tab = open_tab("/")
  open_file(tab, older.replace(`"places":3`, `"boat":"sweep","places":3`))
  expect tab.is_visible("That file isn't a sheet, or it's damaged.")
  tab.click("Cancel")
  open_file(tab, older)
  expect tab.value("Boat") == "sculling"
  expect crew(tab) == ["Imogen Hale", "Maeve Doyle", "Priya Nair"]
}

test "an unusual allowance from a file is shown as it is" {
  var unusual = sample.squad()
  unusual.allowance = 42
  expect open_with(unusual).value("A race may be off by") == "42"
}
