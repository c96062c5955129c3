import json
import test_tabs { BrowserTab, css, open_tab }
import ../page_helpers { add_rower, five_second_win, rowers_and_races, type_times }
import ../rules/sheet { Sheet }

with test_tabs

fn add_unsaved(tab: BrowserTab, name: Str) {
  tab.set_storage_full(true)
  add_rower(tab, name)
  tab.set_storage_full(false)
}

fn record_race(tab: BrowserTab) {
  tab.click("Enter this swap's times")
  type_times(tab, five_second_win)
  tab.click("Save")
}

test "after a failed save, a tab takes up another's race, and offers its own version as a file" {
  set_time_limit(2m)
  (tab, other) = (open_tab("/"), open_tab("/"))
  add_unsaved(tab, "Ann")
  record_race(other)
  tab.press_in(css("#rower-1"), "down")
  expect rowers_and_races(other) == (10, 14) and rowers_and_races(tab) == (10, 14)
  expect other.attribute(css("#rower-1"), "transform") == "translate(120 90)"
  expect tab.has_text(css(".unsaved"), "weren't saved") and other.count(css(".unsaved")) == 0
  tab.click("Save that version to a file")
  offered = json.decode<Sheet>(tab.downloads()[0].text())
  expect (offered.rowers.size, offered.races.size) == (11, 13)
  tab.reload()
  expect rowers_and_races(tab) == (10, 14) and tab.count(css(".unsaved")) == 0
}

test "after a failed save, the next change saves everything if no other tab has saved" {
  set_time_limit(2m)
  (tab, other) = (open_tab("/"), open_tab("/"))
  add_unsaved(tab, "Ann")
  tab.press_in(css("#rower-1"), "down")
  expect rowers_and_races(other) == (11, 13) and tab.count(css(".unsaved")) == 0
}
