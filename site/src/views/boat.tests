import json
import test_tabs { css, open_tab }
import ../page_helpers {
  crew, open_blank_single, open_with, open_with_text, toggle_selection, undecided_line,
}
import ../rules/helpers { sheet_named }
import ../rules/sample

with test_tabs

test "the undecided are named under the crew, in print too, but only while there are any" {
  tab = open_tab("/")
  expect undecided_line(tab).is_empty()
  toggle_selection(tab, "Nell Ashby")
  expect crew(tab) == ["Imogen Hale", "Maeve Doyle", "Priya Nair", "Open place"]
  expect undecided_line(tab) == ["Undecided: Nell Ashby, Tess Okafor"]
  tab.set_printing(true)
  expect undecided_line(tab) == ["Undecided: Nell Ashby, Tess Okafor"]
  tab.set_printing(false)
  tab.click("Undo")
  expect undecided_line(tab).is_empty()
}

// The sample's figures were worked out apart from this program, by relaxation.
test "the boat and the next swap follow the number of places" {
  tab = open_tab("/")
  expect tab.texts(css("#boat li")) == ["Imogen Hale", "Maeve Doyle", "Priya Nair", "Tess Okafor"]
  expect tab.texts(css("#next-swap p"))[..2] == [
    "Tess Okafor ⇄ Freya Lind",
    "Tess Okafor holds the last place from Freya Lind by 0.52 s, give or take 1.59 s. That's too close to call.",
  ]

  tab.type("Places in the boat", "1")
  expect tab.texts(css("#boat li")) == ["Imogen Hale"] and tab.count(css("#boat .seat")) == 1
  expect tab.texts(css("#next-swap p"))[..2] == [
    "Imogen Hale ⇄ Priya Nair",
    "Imogen Hale holds the last place from Priya Nair by 1.69 s, give or take 1.27 s. That's likely to hold, but it isn't safe yet.",
  ]

  tab.type("Places in the boat", "8")
  expect tab.has_text(css("#next-swap"), "There's nothing to settle")
}

test "the crew and the unranked go by name, whatever their case and accents" {
  text = json.encode(sample.squad())
    .replace("Imogen Hale", "Zoe")
    .replace("Priya Nair", "Émilie")
    .replace("Maeve Doyle", "de Vries")
  expect crew(open_with_text(:unsent, text)) == ["de Vries", "Émilie", "Tess Okafor", "Zoe"]

  tab = open_with(sheet_named(["Zoe", "Émilie", "de Vries"], []))
  expect tab.texts(css(".unranked")) == ["Linked to nobody, so not ranked: de Vries, Émilie, Zoe"]
  tab.type("Boat", "Sweep")
  expect tab.texts(css("#unsided")) == ["No side, so not ranked: de Vries, Émilie, Zoe"]
}

test "the undecided, the unranked and the race form put names in the same order" {
  set_time_limit(2m)
  tab = open_blank_single(["Zoe", "Rower 10", "Émilie", "Rower 2", "de Vries"])
  in_order = "de Vries, Émilie, Rower 2, Rower 10, Zoe"
  expect undecided_line(tab) == ["Undecided: {in_order}"]
  expect tab.texts(css(".unranked")) == ["Linked to nobody, so not ranked: {in_order}"]
  tab.click("Record race")
  expect tab.texts(css("dialog label:first-child option")).join(", ")
    == "Choose a rower, {in_order}"
}
