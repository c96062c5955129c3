import json
import test_tabs { BrowserTab, css, open_tab }
import ../page_helpers { add_rower, choose, open_file, open_with, rowers_and_races, type_times }
import ../rules/helpers { sheet_of, swap }
import ../rules/sample
import ../rules/sheet { Rower, Sheet }

with test_tabs

test "a new rower isn't chosen in place of one whose adding was undone" {
  tab = open_tab("/")
  add_rower(tab, "Jo Reed")
  choose(tab, "Jo Reed")
  tab.press("ctrl+z")
  add_rower(tab, "Kim Ash")
  expect tab.count(css("#slip, .box[aria-pressed=true]")) == 0
  tab.press("backspace")
  expect rowers_and_races(tab) == (11, 13)
}

// Its one loop is stamped.
fn triangle() -> Sheet { sheet_of(3, [(1, 2, 300), (2, 3, 300), (3, 1, 300)]) }

type Kind = rower | pair | race | stamp

// Every kind of choice takes in rower 3 or race 3.
fn choose_third(tab: BrowserTab, kind: Kind) {
  if kind == :pair { tab.click(css("#rower-1")) }
  match kind {
    :rower | :pair => tab.click(css("#rower-3"))
    :race => tab.click(css("#race-3"))
    :stamp => tab.click(css("#reruns button"))
  }

  expect has_choice(tab)
}

fn has_choice(tab: BrowserTab) -> Bool { tab.is_visible(css("#slip")) }

fn add_third(tab: BrowserTab, kind: Kind) {
  if kind is :rower | :pair { return add_rower(tab, "Jo Reed") }
  tab.click(css("#handle-3"))
  tab.type("Starts in boat B", "Rower 1")
  type_times(tab, ["3:30", "3:33", "3:30", "3:30"])
  tab.click("Save")
}

// It has the triangle's numbers, but another rower 3 or another race 3.
fn lookalike(kind: Kind) -> Text {
  var other = triangle()
  if kind is :rower | :pair {
    other.amend_rower(3, Rower { name: "Rower 3" }, Rower { name: "Kim Ash" })
  } else {
    other.amend_race(3, swap(3, 1, 400))
  }

  json.encode(other)
}

test "no choice passes to what's added after an undo, in this tab or another" {
  set_time_limit(2m)
  kind = each(Kind.rower, :pair, :race, :stamp)
  is_of_rowers = kind is :rower | :pair
  tab = open_with(if is_of_rowers { sheet_of(2, []) } else { sheet_of(3, [(1, 2, 0), (2, 3, 0)]) })
  adder = if each(true, false) { tab } else { open_tab("/") }
  add_third(adder, kind)
  choose_third(tab, kind)
  adder.click("Undo")
  add_third(adder, kind)
  expect not has_choice(tab)
}

test "no choice passes to another sheet when opening a file is undone or redone" {
  set_time_limit(2m)
  kind = each(Kind.rower, :pair, :race, :stamp)
  tab = open_with(triangle())
  open_file(tab, lookalike(kind))
  tab.click("Replace")
  for step in ["Undo", "Redo"] {
    choose_third(tab, kind)
    tab.click(step)
    expect not has_choice(tab)
  }
}

test "no choice passes to what another tab puts under its number, even unheard" {
  set_time_limit(2m)
  kind = each(Kind.rower, :pair, :race, :stamp)
  tab = open_with(triangle())
  choose_third(tab, kind)
  tab.store(:unsent, "sheet", lookalike(kind), is_heard: each(true, false))
  tab.press("delete")
  expect not has_choice(tab) and tab.stored(:unsent, "sheet") == lookalike(kind)
}

test "a slip doesn't set aside other rowers' race, which has taken its own one's number unheard" {
  set_time_limit(2m)
  tab = open_tab("/")
  (chosen, button) = each(
    (css("#race-9"), "Set aside"),
    (css("#reruns button", showing: "Hana Sato"), "Set race 9 aside"),
  )

  tab.click(chosen)
  other = json.encode(sample.squad()).replace("Carys Bevan", "Kim Ash")
  tab.store(:unsent, "sheet", other, is_heard: false)
  tab.click(button)
  expect tab.stored(:unsent, "sheet") == other
}

test "a choice outlasts this tab's edit, another tab's change elsewhere, and an undone removal" {
  set_time_limit(2m)
  (kind, button, field, typed) = each(
    (Kind.rower, "Edit rower", "Name", "Jo Reed"),
    (Kind.race, "Edit race", "Boat A, first piece", "3:19"),
  )

  (tab, other) = (open_with(triangle()), open_tab("/"))
  choose_third(tab, kind)
  tab.click(button)
  tab.type(field, typed)
  for step in ["Save", "Undo", "Redo"] {
    tab.click(step)
    expect has_choice(tab)
  }

  other.press_in(css("#rower-3"), "down")
  expect has_choice(tab)
  tab.press("delete")
  tab.press("ctrl+z")
  expect has_choice(tab)
}
