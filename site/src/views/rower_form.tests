import test_tabs { css, open_tab }
import ../page_helpers { crew }

with test_tabs

test "new rowers have no rank, and keep places open until they've raced" {
  tab = open_tab("/")
  tab.click("Add rower")
  tab.type("Name", " Ada Quill ")
  tab.click("Save and add another")
  expect tab.value("Name") == "" and tab.is_focused("Name")
  tab.type("Name", "Bo")
  tab.press("enter")
  expect tab.texts(css("#rower-11 text, #rower-12 text")) == ["–", "Ada Quill", "–", "Bo"]
  expect crew(tab) == ["Imogen Hale", "Priya Nair", "Open place", "Open place"]
  expect tab.count(css(".seat.open")) == 2 and tab.count(css(".oars.open")) == 2
  expect tab.texts(css(".pairing")) == ["Tess Okafor ⇄ Ada Quill"]
}

test "a name that's blank or taken is refused, and nothing changes" {
  tab = open_tab("/")
  tab.click("Add rower")
  tab.click("Save")
  expect tab.is_visible("Give the rower a name.")
  tab.type("Name", "hana sato")
  tab.click("Save and add another")
  expect tab.is_visible("There's already a rower with that name.")
    and tab.value("Name") == "hana sato"
  tab.click("Cancel")
  expect tab.count(css(".box")) == 10 and tab.is_disabled("Undo")
}
