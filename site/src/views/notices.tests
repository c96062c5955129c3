import json
import test_tabs { BrowserTab, css, open_tab }
import ../page_helpers {
  add_unsaved, five_second_win, pick, press_on_notice, record_race, rowers_and_races,
}
import ../rules/sheet { Sheet }

with test_tabs

// This tab has given up its version with Ann for another tab's, and then that's been damaged.
fn open_with_both_notices() -> BrowserTab {
  (tab, other) = (open_tab("/"), open_tab("/"))
  add_unsaved(tab, "Ann")
  record_race(other, five_second_win)
  tab.press_in(css("#rower-1"), "down")
  tab.store(:unsent, "sheet", "damaged")
  tab
}

fn size_of(file: Str) -> (Int, Int) {
  sheet = json.decode<Sheet>(file)
  (sheet.rowers.size, sheet.races.size)
}

test "a damaged text's notice is above an unsaved version's, and each has a file of its own" {
  set_time_limit(2m)
  tab = open_with_both_notices()
  expect tab.texts(css(".alert p")) == [
    "The sheet that was saved in this browser couldn't be read. This tab has kept the one that's open, and will save it at the next change.",
    "Your changes in this tab weren't saved, and it has taken up the sheet that another tab saved. The version with those changes is here until you discard it or leave.",
  ]

  tab.click("Save the old text to a file")
  tab.click("Save that version to a file")
  pick(tab, "Save to a file")
  files = tab.downloads()
  expect files.map(it => it.name)
    == ["unread-sheet.json", "unsaved-sheet.json", "seat-race-map.json"]
  expect files[0].text() == "damaged"
  expect size_of(files[1].text()) == (11, 13) and size_of(files[2].text()) == (10, 14)
}

test "each of the two notices asks its own question, and discarding both keeps the open sheet" {
  set_time_limit(2m)
  tab = open_with_both_notices()
  press_on_notice(tab, ".unread", "Discard it…")
  expect tab.is_visible("Discard the old text?")
  tab.click("Discard")
  expect tab.count(css(".unread")) == 0 and tab.count(css(".unsaved")) == 1
  press_on_notice(tab, ".unsaved", "Discard it…")
  expect tab.is_visible("Discard the version that wasn't saved?")
  tab.click("Discard")
  expect tab.count(css(".alert")) == 0
  tab.reload()
  expect tab.browser_messages().is_empty() and rowers_and_races(tab) == (10, 14)
}
