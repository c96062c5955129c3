import json
import test_tabs { BrowserTab, css, open_tab }
import ../page_helpers { choose, crew, open_file, open_with_text, result_of, set_side }
import ../rules/helpers { sheet_named }
import ../rules/sample

with test_tabs

test "new rowers have no rank, and keep places open until they've raced" {
  tab = open_tab("/")
  tab.click("Add rower")
  tab.type("Name", " Ada Quill ")
  tab.click("Save and add another")
  expect tab.value("Name") == "" and tab.is_focused("Name")
  tab.type("Name", "Bo")
  tab.press("enter")
  expect tab.texts(css("#rower-11 text, #rower-12 text")) == ["–", "Ada Quill", "–", "Bo"]
  expect crew(tab) == ["Imogen Hale", "Priya Nair", "Open place", "Open place"]
  expect tab.count(css(".seat.open")) == 2 and tab.count(css(".oars.open")) == 2
  expect tab.texts(css(".pairing")) == ["Tess Okafor ⇄ Ada Quill"]
}

test "a name that's blank or taken is refused, and nothing changes" {
  tab = open_tab("/")
  tab.click("Add rower")
  tab.click("Save")
  expect tab.is_visible("Give the rower a name.")
  tab.type("Name", "hana sato")
  tab.click("Save and add another")
  expect tab.is_visible("There's already a rower with that name.")
    and tab.value("Name") == "hana sato"
  tab.click("Cancel")
  expect tab.count(css(".box")) == 10 and tab.is_disabled("Undo")
}

test "a name that only differs by its spaces or by something invisible is taken" {
  set_time_limit(2m)
  tab = open_tab("/")
  if each(true, false) {
    tab.click("Add rower")
  } else {
    choose(tab, "Priya Nair")
    tab.click("Edit rower")
  }

  for name in ["Imogen  Hale", "Imogen\u{a0}Hale", "Imogen H\u{200b}ale"] {
    tab.type("Name", name)
    tab.click("Save")
    expect tab.is_visible("There's already a rower with that name.")
  }

  tab.type("Name", "\u{200b}")
  tab.click("Save")
  expect tab.is_visible("Give the rower a name.")
  tab.type("Name", "ImogenHale")
  tab.click("Save")
  expect tab.texts(css(".box .name")).has("ImogenHale")
}

test "a sheet that already shows one name twice opens whole, and either rower can be edited" {
  set_time_limit(2m)
  twins =
    json.encode(sheet_named(["Imogen Hale", "Twin"], [(1, 2, 100)])).replace("Twin", "Imogen  Hale")
  is_file = each(true, false)
  tab = if is_file { open_tab("/") } else { open_with_text(:unsent, twins) }
  if is_file { open_file(tab, twins) }
  expect tab.count(css(".box")) == 2 and tab.count(css(".arrow")) == 1
  tab.click(css("#rower-2"))
  tab.click("Edit rower")
  tab.click("Up for selection")
  tab.click("Save")
  expect crew(tab)[..2] == ["Imogen Hale", "Open place"]
  tab.click("Edit rower")
  tab.type("Name", "Imogen Hall")
  tab.click("Save")
  expect result_of(tab, 1) == "Race 1: Imogen Hale beat Imogen Hall by 1.0 s"
}

test "renaming a spare doesn't put her up for selection, and changes nothing else" {
  tab = open_tab("/")
  choose(tab, "Nell Ashby")
  tab.click("Edit rower")
  tab.type("Name", " Nell Quill ")
  tab.click("Save")
  expect tab.stored(:unsent, "sheet") == json.encode(sample.squad()).replace("Ashby", "Quill")
}

test "a shortcut doesn't reach the sheet from an open form" {
  tab = open_tab("/")
  choose(tab, "Nell Ashby")
  tab.click("Edit rower")
  tab.press_in("Cancel", "delete")
  expect tab.count(css(".box")) == 10
}

test "a form that was left open doesn't seat a rower whom another tab has withdrawn" {
  (tab, other) = (open_tab("/"), open_tab("/"))
  choose(tab, "Tess Okafor")
  tab.click("Edit rower")
  tab.type("Name", "Tessa Okafor")
  choose(other, "Tess Okafor")
  other.click("Edit rower")
  other.click("Up for selection")
  other.click("Save")
  tab.click("Save")
  expect crew(other) == ["Freya Lind", "Imogen Hale", "Maeve Doyle", "Priya Nair"]
  expect tab.has_text(css("dialog .danger"), "has changed") and tab.value("Name") == "Tessa Okafor"
}

fn side_in_form(tab: BrowserTab, name: Str) -> Text {
  choose(tab, name)
  tab.click("Edit rower")
  side = tab.value("Side")
  tab.click("Cancel")
  tab.click("Close")
  side
}

test "each new rower starts with no side, and changing a side is one step" {
  set_time_limit(2m)
  tab = open_tab("/")
  tab.type("Boat", "Sweep")
  tab.click("Add rower")
  expect tab.value("Side") == ""
  tab.type("Name", "Ada")
  tab.type("Side", "Bow side")
  tab.click("Save and add another")
  expect tab.value("Side") == ""
  tab.click("Cancel")
  set_side(tab, "Ada", "Not set")
  expect side_in_form(tab, "Ada") == ""
  tab.click("Undo")
  expect side_in_form(tab, "Ada") == "bow"
}

test "a rower who's edited while the boat is sculling keeps her side, unseen" {
  set_time_limit(2m)
  tab = open_tab("/")
  tab.type("Boat", "Sweep")
  set_side(tab, "Tess Okafor", "Stroke side")
  tab.type("Boat", "Sculling")
  choose(tab, "Tess Okafor")
  tab.click("Edit rower")
  expect tab.count(css("dialog select")) == 0
  tab.type("Name", "Tessa")
  tab.click("Save")
  tab.reload()
  tab.type("Boat", "Sweep")
  expect side_in_form(tab, "Tessa") == "stroke"
}
