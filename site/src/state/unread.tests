import json
import test_tabs { TabStorageArea, css, open_tab }
import ../page_helpers { add_rower, open_with_text, press_on_notice }
import ../rules/helpers { sheet_of }
import ../rules/sample

with test_tabs

test "a saved sheet that breaks a rule is refused, and its text is kept once work goes on" {
  (good, bad) =
    each((`"next_rower":11`, `"next_rower":9223372036854775807`), ("Priya Nair", "Imogen Hale"))

  broken = json.encode(sample.squad()).replace(good, bad)
  (area, kept_as) = each((TabStorageArea.unsent, "sheet.unread"), (TabStorageArea.local, "sheet"))
  tab = open_with_text(area, broken)
  expect tab.has_text(css("[role=alert]"), "couldn't be read")
  add_rower(tab, "Ada")
  expect tab.texts(css("#rower-11 .name")) == ["Ada"]
  expect tab.stored(area, kept_as) == broken
}

test "the text of a sheet that couldn't be read can be saved to a file, even after a change" {
  twins = json.encode(sheet_of(2, [])).replace("Rower 1", "Ada").replace("Rower 2", "ADA")
  tab = open_with_text(:unsent, twins)
  tab.press_in(css("#rower-5"), "up")
  tab.click("Save the old text to a file")
  expect tab.downloads()[0].text() == twins
}

// This version and earlier ones have left such a text under each of these keys.
test "an unread text is offered until it's discarded, wherever it's kept" {
  set_time_limit(2m)
  (area, key) = (each(TabStorageArea.unsent, :local), each("sheet", "sheet.unread"))
  text = `{"title":"Spring`
  tab = open_tab("/")
  tab.store(area, key, text, is_heard: false)
  tab.reload()
  tab.press_in(css("#rower-5"), "up")
  tab.reload()
  tab.click("Discard it…")
  tab.click("Cancel")
  tab.click("Save the old text to a file")
  expect tab.downloads()[0].text() == text
  tab.click("Discard it…")
  tab.click("Discard")
  expect tab.count(css(".unread")) == 0
  tab.reload()
  expect tab.count(css(".unread")) == 0
  expect tab.attribute(css("#rower-5"), "transform") == "translate(630 235)"
}

test "each of two unread texts is offered exactly as it was, and discarded by itself" {
  set_time_limit(2m)
  damaged = [each("", "\u{feff} Lucía\r\n\u{0}🚣\n"), "damaged"]
  tab = open_tab("/")
  for text in damaged {
    tab.store(:unsent, "sheet", text, is_heard: false)
    tab.press_in(css("#rower-5"), "up")
  }

  for at, text in damaged {
    expect tab.count(css(".unread")) == 2 - at
    press_on_notice(tab, ".unread", "Save the old text to a file")
    expect tab.downloads()[at].body == text.bytes
    press_on_notice(tab, ".unread", "Discard it…")
    tab.click("Discard")
  }
}

test "discarding a text before any change ends every tab's notice, and keeps the sheet in view" {
  tab = open_with_text(:local, json.encode(sheet_of(3, [])))
  tab.store(:unsent, "sheet", "damaged")
  other = open_tab("/")
  expect tab.is_visible(css(".unread")) and other.is_visible(css(".unread"))
  tab.click("Discard it…")
  tab.click("Discard")
  expect tab.count(css(".unread")) == 0 and other.count(css(".unread")) == 0
  tab.press_in(css("#rower-1"), "down")
  tab.reload()
  expect tab.count(css(".unread")) == 0 and tab.count(css(".box")) == 10
}
