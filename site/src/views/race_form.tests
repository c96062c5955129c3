import json
import test_tabs { BrowserTab, css, open_blank_tab, open_tab }
import ../page_helpers {
  add_rower, choose, crew, five_second_win, open_file, result_of, type_times,
}
import ../rules/helpers { sheet_named }
import ../rules/sample
import ../rules/sheet { Rower }

with test_tabs

test "racing the suggested swap can change the crew" {
  tab = open_tab("/")
  tab.click("Enter this swap's times")
  expect tab.is_focused("Boat A, first piece")
  expect tab.texts(css("dialog small"))
    == ["with Tess Okafor", "with Freya Lind", "with Freya Lind", "with Tess Okafor"]

  // Boat A wins by 1 s with Tess, and by 3.5 s with Freya.
  type_times(tab, ["3:30", "3:31", "3:32.0", "215.5"])
  expect tab.is_visible("Freya Lind beat Tess Okafor by 2.5 s.")
  tab.click("Save")
  expect result_of(tab, 14) == "Race 14: Freya Lind beat Tess Okafor by 2.5 s"
  expect crew(tab) == ["Freya Lind", "Imogen Hale", "Maeve Doyle", "Priya Nair"]
}

test "each mistake in a race is explained, and a form that's abandoned leaves nothing" {
  tab = open_tab("/")
  tab.click("Record race")
  tab.click("Save")
  expect tab.is_visible("Choose the two rowers who swapped.")
  tab.type("Starts in boat A", "Hana Sato")
  tab.type("Starts in boat B", "Hana Sato")
  tab.click("Save")
  expect tab.is_visible("A swap needs two different rowers.")
  tab.type("Starts in boat B", "Nell Ashby")
  type_times(tab, ["3:30", "3:31", "3:32", ""])
  tab.click("Save")
  expect tab.is_visible("Enter all four times, and the arrow will follow.")
  tab.type("Boat B, second piece", "3:75")
  tab.click("Save")
  expect tab.has_text(css("#preview"), "“3:75” isn't a time.")
    and tab.count(css("[aria-invalid=true]")) == 1
  tab.type("Boat B, second piece", "3.33")
  expect tab.has_text(css("#preview"), "check them for a slip")
  tab.press("escape")
  expect tab.count(css(".arrow")) == 13 and tab.is_disabled("Undo")
  tab.click("Record race")
  expect tab.value("Boat A, first piece") == ""
}

test "a time that's a minute out gets a warning, but can still be saved" {
  tab = open_tab("/")
  tab.click("Enter this swap's times")
  type_times(tab, ["3:30", "4:31", "3:30", "3:30"])
  expect tab.texts(css("#preview")) == [
    "Tess Okafor beat Freya Lind by 61.0 s. Those times are far apart, so check them for a slip.",
  ]
  tab.click("Save")
  expect result_of(tab, 14) == "Race 14: Tess Okafor beat Freya Lind by 61.0 s"
}

// Boat A wins by 2 s with Tess and by 5 s with Freya, but as seconds these give Tess the race.
test "minutes and seconds that are typed with a point get a warning" {
  tab = open_tab("/")
  tab.click("Enter this swap's times")
  type_times(tab, ["3.59", "4.01", "4.02", "4.07"])
  expect tab.has_text(css("#preview"), "3:24 is written 3.24.0")
  type_times(tab, ["3.59.0", "4.01.0", "4.02.0", "4.07.0"])
  expect tab.texts(css("#preview")) == ["Freya Lind beat Tess Okafor by 3.0 s."]
}

// A test's clock starts on 1 March at 09:00 UTC, when it's still February in Hawaii.
test "a new race is dated by the coach's own calendar" {
  (zone, today) = each(("Europe/London", "2027-03-01"), ("Pacific/Honolulu", "2027-02-28"))
  tab = open_blank_tab()
  tab.set_time_zone(zone)
  tab.visit("/")
  tab.click("Record race")
  expect tab.value("Date") == today
}

test "a dead heat has no arrowhead" {
  tab = open_tab("/")
  tab.click("Enter this swap's times")
  type_times(tab, ["3:30", "3:31", "3:40", "3:41"])
  tab.press("enter")
  expect result_of(tab, 14) == "Race 14: Tess Okafor and Freya Lind were level"
  expect tab.count(css("#arrow-14 .head")) == 0 and tab.count(css("#arrow-1 .head")) == 1
}

test "a race is refused if another tab has removed one of its rowers, and keeps what was typed" {
  (tab, other) = (open_tab("/"), open_tab("/"))
  choose(tab, "Tess Okafor")
  choose(tab, "Hana Sato")
  tab.click("Record a race between them")
  type_times(tab, ["3:30", "3:31", "3:40", "3:40"])
  choose(other, "Hana Sato")
  other.click("Remove rower")
  tab.click("Save")
  expect tab.is_visible("That rower is no longer on the sheet.")
  tab.type("Starts in boat B", "Nell Ashby")
  tab.click("Save")
  expect result_of(tab, 14) == "Race 14: Tess Okafor beat Nell Ashby by 1.0 s"
}

const renamed = "A rower no longer has the name that she was chosen by. Choose her again."

test "times that were typed for Ann aren't saved for Bea, who has taken her number" {
  (tab, other) = (open_tab("/"), open_tab("/"))
  add_rower(other, "Ann")
  tab.click("Record race")
  tab.type("Starts in boat A", "Ann")
  tab.type("Starts in boat B", "Priya Nair")
  type_times(tab, five_second_win)
  other.click("Undo")
  add_rower(other, "Bea")
  tab.click("Save")
  expect tab.count(css(".arrow")) == 13 and tab.is_visible(renamed)
  expect tab.value("Boat A, first piece") == "3:30.0"
    and tab.value("Boat B, second piece") == "3:30.0"
  tab.type("Starts in boat A", "Tess Okafor")
  tab.click("Save")
  expect result_of(tab, 14) == "Race 14: Tess Okafor beat Priya Nair by 5.0 s"
}

test "a race is refused if another tab has opened another squad's file" {
  (tab, other) = (open_tab("/"), open_tab("/"))
  tab.click("Enter this swap's times")
  type_times(tab, five_second_win)
  open_file(other, json.encode(sheet_named(["Al", "Ben", "Col", "Dan", "Ed"], [])))
  tab.click("Save")
  expect other.count(css(".arrow")) == 0 and tab.is_visible(renamed)
}

test "a race is saved if another tab has only moved a box" {
  (tab, other) = (open_tab("/"), open_tab("/"))
  tab.click("Enter this swap's times")
  type_times(tab, five_second_win)
  other.press_in(css("#rower-4"), "down")
  tab.click("Save")
  expect result_of(other, 14) == "Race 14: Tess Okafor beat Freya Lind by 5.0 s"
}

type Opening = picked | suggested | compared | rerun | edited

// Each of these opens a form for Carys and Freya, apart from the suggested swap.
fn open_form(tab: BrowserTab, opening: Opening) {
  match opening {
    :picked => {
      tab.click("Record race")
      tab.type("Starts in boat A", "Carys Bevan")
      tab.type("Starts in boat B", "Freya Lind")
    }
    :suggested => tab.click("Enter this swap's times")
    :compared => {
      choose(tab, "Carys Bevan")
      choose(tab, "Freya Lind")
      tab.click("Record a race between them")
    }
    :rerun | :edited => {
      tab.click(css("#race-9"))
      tab.click(if opening == :rerun { "Rerun" } else { "Edit race" })
    }
  }
}

test "any form waits for a rower with another name to be chosen afresh, heard of or not" {
  set_time_limit(3m)
  opening = Opening.all[each(0..Opening.all.size)]
  var names = [if opening == :suggested { "Tess Okafor" } else { "Carys Bevan" }, "Freya Lind"]
  (seat, is_heard) = each((0, true), (1, false))
  field = ["Starts in boat A", "Starts in boat B"][seat]
  tab = open_tab("/")
  open_form(tab, opening)
  type_times(tab, five_second_win)
  other = json.encode(sample.squad()).replace(names[seat], "Kim Ash")
  tab.store(:unsent, "sheet", other, is_heard: is_heard)
  warning = "Another tab has renamed or removed {names[seat]}. Choose again who raced."
  expect tab.is_visible(warning) == is_heard
  for _ in 0..2 { tab.click("Save") }
  expect tab.stored(:unsent, "sheet") == other and tab.is_visible(renamed)
  expect tab.value(field) == "" and tab.texts(css("dialog small"))[seat] == "with {names[seat]}"

  names[seat] = "Kim Ash"
  tab.type(field, "Kim Ash")
  tab.click("Save")
  number = if opening == :edited { 9 } else { 14 }
  expect result_of(tab, number) == "Race {number}: {names[0]} beat {names[1]} by 5.0 s"
}

test "no form is held up by another rower's new name, or by any other change to its own" {
  set_time_limit(3m)
  opening = Opening.all[each(0..Opening.all.size)]
  tab = open_tab("/")
  open_form(tab, opening)
  type_times(tab, five_second_win)
  var other = sample.squad()
  other.amend_rower(1, Rower { name: "Imogen Hale" }, Rower { name: "Kim Ash" })
  other.amend_rower(
    5,
    Rower { name: "Freya Lind" },
    Rower { name: "Freya Lind", is_candidate: false },
  )
  other.remove_rower(6)
  tab.store(:unsent, "sheet", json.encode(other))
  tab.click("Save")
  expect result_of(tab, if opening == :edited { 9 } else { 14 })
    .ends_with("beat Freya Lind by 5.0 s")
}
