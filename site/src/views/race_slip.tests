import test_tabs { css, open_tab }
import ../page_helpers { crew, record_race, result_of, slip_lines, type_times }

with test_tabs

const race_nine: List<Text> = [
  "First piece Boat A by 1.4 s",
  "Boat A, with Carys Bevan 3:38.2",
  "Boat B, with Freya Lind 3:39.6",
  "Second piece Boat A by 0.5 s",
  "Boat A, with Freya Lind 3:41.9",
  "Boat B, with Carys Bevan 3:42.4",
]

test "a race that's set aside stops counting, and keeps its times through an edit and a reload" {
  tab = open_tab("/")
  tab.click(css("#race-9"))
  tab.click("Set aside")
  tab.click("Edit race")
  tab.type("Note", "Wash")
  tab.click("Save")
  tab.reload()
  tab.click(css("#race-9"))
  expect crew(tab).has("Freya Lind") and slip_lines(tab) == race_nine and tab.is_visible("Wash")
  tab.click("Count again")
  expect crew(tab).has("Tess Okafor") and slip_lines(tab) == race_nine
}

test "a race that's edited and saved untouched is just as it was" {
  tab = open_tab("/")
  tab.click(css("#race-12"))
  tab.click("Edit race")
  expect tab.value("Date") == "2026-11-28" and tab.value("Note") == "Boat A caught a crab at 250 m."
  tab.click("Save")
  expect tab.count(css("dialog")) == 0 and tab.is_disabled("Undo")
}

test "a race's slip says which boat won each piece" {
  tab = open_tab("/")
  tab.click(css("#race-3"))
  expect tab.texts(css("#slip .total"))
    == ["First piece Boat A by 2.1 s", "Second piece Boat B by 1.0 s"]
}

test "correcting a time turns the arrow round" {
  tab = open_tab("/")
  tab.press_in(css("#race-9"), "enter")
  tab.click("Edit race")
  tab.type("Boat B, second piece", "3:46.4")
  tab.click("Save")
  expect result_of(tab, 9) == "Race 9: Freya Lind beat Carys Bevan by 3.1 s"
  expect tab.count(css(".arrow")) == 13
}

test "a rerun sets the earlier race aside unless it's told not to, and is undone in one step" {
  replaces = each(true, false)
  tab = open_tab("/")
  tab.click(css("#race-9"))
  tab.click("Rerun")
  type_times(tab, ["3:33", "3:30", "3:31", "3:31"])
  if not replaces { tab.click("Set race 9 aside, keeping its times") }
  tab.click("Save")
  expect result_of(tab, 14) == "Race 14: Freya Lind beat Carys Bevan by 3.0 s"
  expect tab.is_visible(css("#race-9.aside")) == replaces
  tab.click("Undo")
  expect tab.count(css(".arrow")) == 13 and tab.count(css(".arrow.aside")) == 1
}

test "a notice's Undo goes once something else has changed" {
  tab = open_tab("/")
  tab.click(css("#race-9"))
  tab.click("Remove")
  expect tab.is_visible("Removed race 9.") and tab.count(css(".arrow")) == 12
  tab.type("Places in the boat", "2")
  expect not tab.is_visible("Removed race 9.")
}

test "a rerun still counts if another tab has undone the race that it repeats" {
  (tab, other) = (open_tab("/"), open_tab("/"))
  record_race(other, ["3:33", "3:30", "3:31", "3:31"])
  tab.click(css("#race-14"))
  tab.click("Rerun")
  type_times(tab, ["3:30", "3:31", "3:31", "3:31"])
  other.press("ctrl+z")
  tab.click("Save")
  expect result_of(tab, 14) == "Race 14: Tess Okafor beat Freya Lind by 1.0 s"
}

test "a form that was left open doesn't put back a time that another tab has corrected" {
  (tab, other) = (open_tab("/"), open_tab("/"))
  tab.click(css("#race-9"))
  tab.click("Edit race")
  tab.type("Note", "Wash")
  other.click(css("#race-9"))
  other.click("Edit race")
  other.type("Boat B, second piece", "3:46.4")
  other.click("Save")
  tab.click("Save")
  expect result_of(other, 9) == "Race 9: Freya Lind beat Carys Bevan by 3.1 s"
  expect tab.has_text(css("#preview"), "has changed") and tab.value("Note") == "Wash"
}

test "a rerun doesn't set aside another race that has taken the earlier one's number" {
  (tab, other) = (open_tab("/"), open_tab("/"))
  record_race(other, ["3:33", "3:30", "3:31", "3:31"])
  tab.click(css("#race-14"))
  tab.click("Rerun")
  type_times(tab, ["3:30", "3:31", "3:31", "3:31"])
  other.press("ctrl+z")
  other.type("Places in the boat", "1")
  record_race(other, ["3:30", "3:32", "3:31", "3:31"])
  tab.click("Save")
  expect result_of(other, 14) == "Race 14: Imogen Hale beat Priya Nair by 2.0 s"
  expect tab.has_text(css("#preview"), "has changed")
  tab.click("Set race 14 aside, keeping its times")
  tab.click("Save")
  expect result_of(tab, 15) == "Race 15: Tess Okafor beat Freya Lind by 1.0 s"
}
