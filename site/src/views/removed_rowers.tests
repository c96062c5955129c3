import json
import test_tabs { BrowserTab, css, open_tab }
import ../page_helpers {
  add_rower, choose, crew, open_file, pick, result_of, rowers_and_races, type_times,
}
import ../rules/sample

with test_tabs

fn remove(tab: BrowserTab, name: Str) {
  choose(tab, name)
  tab.press("delete")
}

fn listed(tab: BrowserTab) -> List<Text> {
  pick(tab, "Removed rowers…")
  entries = tab.texts(css("#removed li > div"))
  expect tab.is_visible("There are no removed rowers.") == entries.is_empty()
  tab.click("Done")
  entries
}

fn bring_back(tab: BrowserTab, name: Str) {
  pick(tab, "Removed rowers…")
  tab.click("Bring back {name}")
  tab.click("Done")
}

fn forget(tab: BrowserTab, name: Str, answer: Str = "Forget") {
  pick(tab, "Removed rowers…")
  tab.click("Forget {name}")
  tab.click(css("dialog.confirm button", text: answer))
  tab.click("Done")
}

test "a removed rower comes back with her races, after a reload or another tab's change" {
  set_time_limit(2m)
  tab = open_tab("/")
  shown = tab.screen()
  remove(tab, "Tess Okafor")
  if each(true, false) { tab.reload() } else { open_tab("/").press_in(css("#rower-2"), "down") }
  expect rowers_and_races(tab) == (9, 10) and tab.is_disabled("Undo")
  expect shown.contains("Tess") and not tab.screen().contains("Tess")
  expect listed(tab) == ["Tess Okafor 3 races"]
  bring_back(tab, "Tess Okafor")
  expect result_of(tab, 4) == "Race 4: Maeve Doyle beat Tess Okafor by 1.4 s"
  expect result_of(tab, 6) == "Race 6: Tess Okafor beat Hana Sato by 2.2 s"
  expect tab.texts(css(".remarks")).has("Set aside. Boat A caught a crab at 250 m.")
  expect tab.attribute(css("#rower-4"), "transform") == "translate(120 385)"
  expect crew(tab).has("Tess Okafor") and listed(tab).is_empty()
  tab.reload()
  expect tab.screen() == shown
}

test "a race between two removed rowers counts for both, and returns once both are back" {
  set_time_limit(2m)
  tab = open_tab("/")
  remove(tab, "Tess Okafor")
  remove(tab, "Hana Sato")
  expect rowers_and_races(tab) == (8, 8)
  expect listed(tab) == ["Hana Sato 3 races", "Tess Okafor 3 races"]
  bring_back(tab, "Tess Okafor")
  expect rowers_and_races(tab) == (9, 10) and tab.count(css("#race-4, #race-12")) == 2
  bring_back(tab, "Hana Sato")
  expect rowers_and_races(tab) == (10, 13)
  expect tab.stored(:unsent, "sheet") == json.encode(sample.squad())
}

test "forgetting a rower erases her and all her races" {
  set_time_limit(2m)
  tab = open_tab("/")
  remove(tab, "Tess Okafor")
  remove(tab, "Hana Sato")
  forget(tab, "Tess Okafor")
  expect listed(tab) == ["Hana Sato 2 races"]
  bring_back(tab, "Hana Sato")
  expect rowers_and_races(tab) == (9, 10)
  pick(tab, "Save to a file")
  saved = tab.downloads()[0].text()
  expect saved.contains("Hana Sato") and not saved.contains("Tess") and not saved.contains("crab")
}

test "forgetting asks first, and Undo reverses it and then the removal" {
  set_time_limit(2m)
  tab = open_tab("/")
  remove(tab, "Nell Ashby")
  forget(tab, "Nell Ashby", answer: "Cancel")
  expect listed(tab) == ["Nell Ashby 1 race"]
  forget(tab, "Nell Ashby")
  expect listed(tab).is_empty()
  tab.click("Undo")
  expect listed(tab) == ["Nell Ashby 1 race"]
  tab.click("Undo")
  expect listed(tab).is_empty() and rowers_and_races(tab) == (10, 13)
}

test "a saved file keeps a removed rower, and bringing her back keeps what was done since" {
  set_time_limit(2m)
  tab = open_tab("/")
  remove(tab, "Tess Okafor")
  tab.click("Record race")
  tab.type("Starts in boat A", "Maeve Doyle")
  tab.type("Starts in boat B", "Freya Lind")
  type_times(tab, ["3:30", "3:32", "3:31", "3:31.5"])
  tab.click("Save")
  pick(tab, "Save to a file")
  pick(tab, "Start a blank sheet")
  tab.click("Replace")
  expect listed(tab).is_empty()
  open_file(tab, tab.downloads()[0].text())
  bring_back(tab, "Tess Okafor")
  expect rowers_and_races(tab) == (10, 14)
  expect result_of(tab, 14) == "Race 14: Maeve Doyle beat Freya Lind by 1.5 s"
}

test "a rower who has taken a removed one's name has to be renamed first" {
  set_time_limit(2m)
  tab = open_tab("/")
  remove(tab, "Tess Okafor")
  add_rower(tab, "tess okafor")
  pick(tab, "Removed rowers…")
  tab.click("Bring back Tess Okafor")
  expect tab.is_visible("Someone else is now called Tess Okafor. Rename that rower first.")
  tab.click("Done")
  expect rowers_and_races(tab) == (10, 10)
  choose(tab, "tess okafor")
  tab.click("Edit rower")
  tab.type("Name", "Tessa Cole")
  tab.click("Save")
  bring_back(tab, "Tess Okafor")
  expect rowers_and_races(tab) == (11, 13)
  expect tab.texts(css("#slip p"))[..2] == ["Tessa Cole", "No races yet, and so no rank."]
  tab.click("Undo")
  expect listed(tab) == ["Tess Okafor 3 races"]
}

test "a rower who comes back isn't hidden under one who was added meanwhile" {
  tab = open_tab("/")
  remove(tab, "Tess Okafor")
  add_rower(tab, "Jo Reed")
  bring_back(tab, "Tess Okafor")
  expect not tab.bounding_box(css("#rower-4")).overlaps(tab.bounding_box(css("#rower-11")))
}

test "a rower isn't forgotten if another tab brings her back while the question is open" {
  (tab, other) = (open_tab("/"), open_tab("/"))
  remove(tab, "Tess Okafor")
  pick(tab, "Removed rowers…")
  tab.click("Forget Tess Okafor")
  bring_back(other, "Tess Okafor")
  tab.click(css("dialog.confirm button", text: "Forget"))
  expect tab.is_visible("That rower is no longer on this list.")
  expect rowers_and_races(other) == (10, 13)
}

test "no shortcut reaches the sheet from the list, even once the focused row has gone" {
  tab = open_tab("/")
  remove(tab, "Tess Okafor")
  choose(tab, "Hana Sato")
  pick(tab, "Removed rowers…")
  tab.click("Bring back Tess Okafor")
  tab.press("backspace")
  tab.click("Done")
  expect rowers_and_races(tab) == (10, 13)
}

test "a removed rower isn't printed, even while the list is open" {
  tab = open_tab("/")
  remove(tab, "Tess Okafor")
  pick(tab, "Removed rowers…")
  expect tab.is_visible(css("#removed li")) and tab.is_visible(css(".toast"))
  tab.set_printing(true)
  expect tab.is_visible(css("#map")) and not tab.is_visible(css("#removed li, .toast"))
}
