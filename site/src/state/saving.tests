import json
import random
import test_tabs { css, open_tab }
import ../page_helpers {
  add_rower, add_unsaved, choose, five_second_win, open_with, open_with_text, pick, press_on_notice,
  record_race, rowers_and_races, with_another_race,
}
import ../rules/helpers { sheet_of }
import ../rules/sample
import ../rules/sheet { Sheet }

with test_tabs

// A page test can't kill the browser, so this looks in the one area that outlasts that.
test "a change is saved where a crash can't undo it" {
  tab = open_tab("/")
  tab.type("Places in the boat", "2")
  expect json.try_decode<Sheet>(tab.stored(:unsent, "sheet") else "")?.places == 2
}

test "a sheet that an earlier version saved is opened, and carried on from" {
  tab = open_with_text(:local, json.encode(sheet_of(3, [(1, 2, 100)])))
  expect tab.count(css(".box")) == 3
  choose(tab, "Rower 3")
  tab.click("Remove rower")
  tab.reload()
  expect tab.texts(css(".box .name")) == ["Rower 1", "Rower 2"]
}

test "a change builds on a save that this tab never heard of" {
  tab = open_tab("/")
  tab.type("Places in the boat", "2")
  renamed = (tab.stored(:unsent, "sheet") else "").replace("Alder Lock RC", "Elm RC")
  tab.store(:unsent, "sheet", renamed, is_heard: false)
  tab.type("Places in the boat", "3")
  expect tab.value("Club and crew") == "Elm RC, women's quad"
}

test "work goes on when the browser can't save it" {
  tab = open_tab("/")
  tab.set_storage_full(true)
  tab.type("Places in the boat", "2")
  tab.type("A race may be off by", "1.0 s")
  expect tab.count(css("#boat li")) == 2 and tab.value("A race may be off by") == "100"
}

test "after a failed save, a tab takes up another's race, and offers its own version as a file" {
  set_time_limit(2m)
  (tab, other) = (open_tab("/"), open_tab("/"))
  add_unsaved(tab, "Ann")
  record_race(other, five_second_win)
  tab.press_in(css("#rower-1"), "down")
  expect rowers_and_races(other) == (10, 14) and rowers_and_races(tab) == (10, 14)
  expect other.attribute(css("#rower-1"), "transform") == "translate(120 90)"
  expect tab.has_text(css(".unsaved"), "weren't saved") and other.count(css(".unsaved")) == 0
  tab.click("Save that version to a file")
  offered = json.decode<Sheet>(tab.downloads()[0].text())
  expect (offered.rowers.size, offered.races.size) == (11, 13)
  tab.reload()
  expect rowers_and_races(tab) == (10, 14) and tab.count(css(".unsaved")) == 0
}

test "after a failed save, the next change saves everything if no other tab has saved" {
  set_time_limit(2m)
  (tab, other) = (open_tab("/"), open_tab("/"))
  add_unsaved(tab, "Ann")
  tab.press_in(css("#rower-1"), "down")
  expect rowers_and_races(other) == (11, 13) and tab.count(css(".unsaved")) == 0
}

fn names_in(text: Str) -> List<Text> { json.decode<Sheet>(text).rowers.values().map(it => it.name) }

// What a tab should have: the rowers whom it couldn't save, and the versions that it had to give
// up.
data Model { unsaved: List<Text> = [], given_up: List<List<Text>> = [] }

test "whichever saves fail in two tabs, no saved rower is erased and no other goes unoffered" {
  set_time_limit(3m)
  var rng = random.new(each(1, 2, 3))
  tabs = [open_with(Sheet()), open_tab("/")]
  var kept = List<Text>(), models = [Model {}, Model {}]
  for step in 0..14 {
    (at, is_full) = (rng.below(2), rng.below(2) == 0)
    tabs[at].set_storage_full(is_full)
    add_rower(tabs[at], "Rower {step}")
    tabs[at].set_storage_full(false)
    models[at].unsaved.push("Rower {step}")
    if not is_full {
      edit loser = models[1 - at]
      if not loser.unsaved.is_empty() {
        loser.given_up.push(kept + replace(edit loser.unsaved, []))
      }

      kept += replace(edit models[at].unsaved, [])
    }

    expect names_in(tabs[at].stored(:unsent, "sheet") else "") == kept
    for which, tab in tabs {
      expect tab.texts(css(".box .name")) == kept + models[which].unsaved
      expect tab.count(css(".unsaved")) == models[which].given_up.size
    }
  }

  for which, tab in tabs {
    for version in models[which].given_up {
      press_on_notice(tab, ".unsaved", "Save that version to a file")
      expect names_in(tab.downloads().last()?.text() else "") == version
      press_on_notice(tab, ".unsaved", "Discard it…")
      tab.click("Discard")
    }

    expect tab.count(css(".unsaved")) == 0
  }
}

type Change = move | add | undo | places | arrange

test "after a failed save, no kind of change erases a race that this tab hasn't heard of" {
  set_time_limit(3m)
  tab = open_tab("/")
  add_unsaved(tab, "Ann")
  tab.store(:unsent, "sheet", with_another_race(), is_heard: false)
  match Change.all[each(0..Change.all.size)] {
    :move => tab.press_in(css("#rower-1"), "down")
    :add => add_rower(tab, "Bea")
    :undo => tab.click("Undo")
    :places => tab.type("Places in the boat", "2")
    :arrange => pick(tab, "Arrange boxes")
  }

  expect json.decode<Sheet>(tab.stored(:unsent, "sheet") else "").races.size == 14
  expect tab.count(css(".arrow")) == 14 and tab.count(css(".unsaved")) == 1
}

test "a change that puts a taken-up sheet back as it was before the failed save is saved too" {
  set_time_limit(2m)
  (tab, other) = (open_with(sample.squad()), open_tab("/"))
  add_unsaved(tab, "Ann")
  other.type("Places in the boat", "2")
  tab.type("Places in the boat", "4")
  expect other.value("Places in the boat") == "4"
}

test "unsaved changes don't give way to a saved text that's gone or damaged" {
  set_time_limit(2m)
  tab = open_with(sample.squad())
  add_unsaved(tab, "Ann")
  text: Str? = each(none, some("damaged"))
  tab.store(:unsent, "sheet", text, is_heard: each(true, false))
  tab.type("Places in the boat", "2")
  expect tab.count(css(".unsaved")) == 0 and rowers_and_races(open_tab("/")) == (11, 13)
  expect tab.stored(:unsent, "sheet.unread") == text
  expect tab.is_visible(css(".unread")) == (text is not none)
}
