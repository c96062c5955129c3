// Naming the crew, the undecided and the reserves, from end to end.
import test_tabs { BrowserTab, css, open_tab }
import ./page_helpers { crew }

with test_tabs

fn undecided(tab: BrowserTab) -> List<Text> { tab.texts(css("#boat #undecided")) }

test "the undecided are named under the crew, in print too, but only while there are any" {
  tab = open_tab("/")
  expect undecided(tab).is_empty()
  tab.click(css("#rower-9"))
  tab.click("Edit rower")
  tab.click("Up for selection")
  tab.click("Save")
  expect crew(tab) == ["Imogen Hale", "Maeve Doyle", "Priya Nair", "Open place"]
  expect undecided(tab) == ["Undecided: Nell Ashby, Tess Okafor"]
  tab.set_printing(true)
  expect undecided(tab) == ["Undecided: Nell Ashby, Tess Okafor"]
  tab.set_printing(false)
  tab.click("Undo")
  expect undecided(tab).is_empty()
}
