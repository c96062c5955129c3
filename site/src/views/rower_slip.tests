import test_tabs { css, open_tab }
import ../page_helpers { choose, crew, result_of, rowers_and_races, slip_lines }

with test_tabs

test "a rower's slip gives each race from her side" {
  tab = open_tab("/")
  choose(tab, "Hana Sato")
  expect slip_lines(tab) == [
    "Lost to Tess Okafor by 2.2 s Race 6",
    "Lost to Freya Lind by 2.4 s Race 7",
    "Beat Carys Bevan by 1.2 s Race 8",
  ]
  tab.press("escape")
  expect not tab.is_visible(css("#slip"))
  choose(tab, "Tess Okafor")
  expect tab.texts(css("#slip .struck")) == ["Beat Imogen Hale by 5.8 s"]
}

test "undo restores a removed rower with every link, even one that's set aside" {
  set_time_limit(2m)
  tab = open_tab("/")
  tab.type("Places in the boat", "5")
  (saved, shown) = (tab.stored(:unsent, "sheet"), tab.texts(css("#map text")))
  choose(tab, "Tess Okafor")
  if each(true, false) { tab.click("Remove rower") } else { tab.press("delete") }
  expect tab.is_visible("Removed Tess Okafor and 3 races.")
  expect tab.count(css(".box")) == 9 and tab.count(css(".arrow")) == 10
  tab.click(css(each(".toast button", ".buttons button"), text: "Undo"))
  expect saved is not none and tab.stored(:unsent, "sheet") == saved
  expect tab.texts(css("#map text")) == shown
}

test "undo goes back through several removals and what came between, and redo repeats them" {
  tab = open_tab("/")
  tab.type("A race may be off by", "1.0 s")
  var versions: List<Text?> = [tab.stored(:unsent, "sheet")]
  for at, name in ["Tess Okafor", "Hana Sato", "Imogen Hale"] {
    choose(tab, name)
    tab.click("Remove rower")
    versions.push(tab.stored(:unsent, "sheet"))
    tab.type("Places in the boat", "{at + 1}")
    versions.push(tab.stored(:unsent, "sheet"))
  }

  expect tab.count(css(".arrow")) == 6 and tab.value("A race may be off by") == "100"
  tab.focus(css("#rower-2"))
  for version in reverse versions[..versions.size - 1] {
    tab.press("ctrl+z")
    expect tab.stored(:unsent, "sheet") == version
  }

  expect tab.count(css(".arrow")) == 13
  for version in versions[1..] {
    tab.click("Redo")
    expect tab.stored(:unsent, "sheet") == version
  }
}

test "a rower who isn't up for selection gives up her place, and keeps her races" {
  tab = open_tab("/")
  choose(tab, "Maeve Doyle")
  tab.click("Edit rower")
  tab.type("Name", "Maeve (injured)")
  tab.click("Up for selection")
  tab.click("Save")
  expect crew(tab) == ["Freya Lind", "Imogen Hale", "Priya Nair", "Tess Okafor"]
  expect tab.texts(css(".box .rank"))[..5] == ["1", "2", "–", "3", "4"]
  expect result_of(tab, 4) == "Race 4: Maeve (injured) beat Tess Okafor by 1.4 s"
}

test "a removed rower and her races are still in the browser after a reload" {
  tab = open_tab("/")
  choose(tab, "Tess Okafor")
  tab.press("delete")
  tab.reload()
  expect rowers_and_races(tab) == (9, 10)
  saved = tab.stored(:unsent, "sheet") else ""
  expect saved.contains("Tess Okafor") and saved.contains("caught a crab")
}
