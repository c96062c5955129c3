import json
import test_tabs { BrowserTab, TabStorageArea, css, open_tab }
import ../page_helpers {
  add_unsaved, crew, five_second_win, open_file, open_with_text, pick, press_on_notice, record_race,
  rowers_and_races, with_another_race,
}
import ../rules/helpers { sheet_of }
import ../rules/sample
import ../rules/sheet { Sheet }

with test_tabs

// This tab has given up its version with Ann for another tab's, and then that's been damaged.
fn open_with_both_notices() -> BrowserTab {
  (tab, other) = (open_tab("/"), open_tab("/"))
  add_unsaved(tab, "Ann")
  record_race(other, five_second_win)
  tab.press_in(css("#rower-1"), "down")
  tab.store(:unsent, "sheet", "damaged")
  tab
}

fn size_of(file: Str) -> (Int, Int) {
  sheet = json.decode<Sheet>(file)
  (sheet.rowers.size, sheet.races.size)
}

test "a damaged text's notice is above an unsaved version's, and each has a file of its own" {
  set_time_limit(2m)
  tab = open_with_both_notices()
  expect tab.texts(css(".alert p")) == [
    "The sheet that was saved in this browser couldn't be read. This tab has kept the one that's open, and will save it at the next change.",
    "Your changes in this tab weren't saved, and it has taken up the sheet that another tab saved. The version with those changes is here until you discard it or leave.",
  ]

  tab.click("Save the old text to a file")
  tab.click("Save that version to a file")
  pick(tab, "Save to a file")
  files = tab.downloads()
  expect files.map(it => it.name)
    == ["unread-sheet.json", "unsaved-sheet.json", "seat-race-map.json"]
  expect files[0].text() == "damaged"
  expect size_of(files[1].text()) == (11, 13) and size_of(files[2].text()) == (10, 14)
}

test "each of the two notices asks its own question, and discarding both keeps the open sheet" {
  set_time_limit(2m)
  tab = open_with_both_notices()
  press_on_notice(tab, ".unread", "Discard it…")
  expect tab.is_visible("Discard the old text?")
  tab.click("Discard")
  expect tab.count(css(".unread")) == 0 and tab.count(css(".unsaved")) == 1
  press_on_notice(tab, ".unsaved", "Discard it…")
  expect tab.is_visible("Discard the version that wasn't saved?")
  tab.click("Discard")
  expect tab.count(css(".alert")) == 0
  tab.reload()
  expect tab.browser_messages().is_empty() and rowers_and_races(tab) == (10, 14)
}

test "a saved sheet that can't be read isn't passed off as the sample" {
  tab = open_with_text(each(TabStorageArea.unsent, :local), "damaged")
  expect tab.has_text(css("[role=alert]"), "couldn't be read")
}

test "if the saved text is damaged under an open sheet, the notice doesn't call that the sample" {
  tab = open_with_text(:unsent, json.encode(sample.squad()).replace("Imogen Hale", "Zoe"))
  tab.store(:unsent, "sheet", "damaged")
  expect crew(tab).has("Zoe") and not tab.has_text(css(".unread"), "sample squad")
  tab.click("Save the old text to a file")
  expect tab.downloads()[0].text() == "damaged"
}

test "whenever and wherever a text is damaged, the notice says it's the sample just when it is" {
  set_time_limit(3m)
  area = each(TabStorageArea.unsent, :local)
  tab = open_with_text(area, json.encode(sheet_of(3, [])))
  tab.store(area, "sheet", "damaged")
  if each(false, true) { tab.reload() }
  tab.set_storage_full(true)
  for places in ["4", "2"] {
    tab.type("Places in the boat", places)
    is_sample = tab.count(css(".box")) == 10 and places == "4"
    expect tab.has_text(css(".unread"), "this is the sample squad") == is_sample
  }
}

test "the notice of an unread text isn't printed" {
  tab = open_with_text(:unsent, "damaged")
  expect tab.is_visible(css(".unread"))
  tab.set_printing(true)
  expect not tab.is_visible(css(".unread"))
}

test "a version that was given up outlasts other changes, and leaving asks until it's discarded" {
  set_time_limit(2m)
  tab = open_tab("/")
  add_unsaved(tab, "Ann")
  tab.store(:unsent, "sheet", with_another_race())
  expect tab.is_disabled("Undo")
  if each(false, true) { tab.type("Places in the boat", "2") }
  is_discarded = each(false, true)
  tab.click("Discard it…")
  tab.click(if is_discarded { "Discard" } else { "Cancel" })
  expect tab.is_visible(css(".unsaved")) == not is_discarded
  tab.reload()
  expect tab.browser_messages().has("Leave site?") == not is_discarded
}

test "the file of a version that was given up can replace the saved sheet" {
  set_time_limit(2m)
  tab = open_tab("/")
  add_unsaved(tab, "Ann")
  tab.store(:unsent, "sheet", with_another_race())
  tab.click("Save that version to a file")
  open_file(tab, tab.downloads()[0].text())
  tab.click("Replace")
  expect rowers_and_races(open_tab("/")) == (11, 13)
  tab.click("Undo")
  expect tab.stored(:unsent, "sheet") == with_another_race()
}

test "the notice of a version that wasn't saved isn't printed" {
  tab = open_tab("/")
  add_unsaved(tab, "Ann")
  tab.store(:unsent, "sheet", with_another_race())
  expect tab.is_visible(css(".unsaved"))
  tab.set_printing(true)
  expect not tab.is_visible(css(".unsaved"))
}
