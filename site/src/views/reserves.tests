import test_tabs { BrowserTab, css, open_tab }
import ../page_helpers {
  choose, crew, give_the_sample_sides, open_with, pick, set_side, toggle_selection, undecided_line,
}
import ../rules/helpers { sheet_named, sheet_of }

with test_tabs

fn reserves(tab: BrowserTab) -> List<Text> {
  tab.texts(css("#reserves h3, #reserves strong, #reserves > p, #reserves li"))
}

const sample_reserves: List<Text> = [
  "1 Freya Lind 0.52 s",
  "2 Carys Bevan 1.88 s",
  "3 Hana Sato 1.93 s",
  "4 Lucía Vega 4.4 s",
]

test "the sample's reserves come after Race next, on screen and in print" {
  tab = open_tab("/")
  tab.set_printing(each(false, true))
  expect tab.texts(css("aside h2"))[1..3] == ["Race next", "Reserves"]
  expect reserves(tab) == sample_reserves and undecided_line(tab).is_empty()
  expect tab.texts(css("#reserves .heading")) == ["Behind the last place"]
}

test "the reserves follow a race that's set aside, and Undo" {
  tab = open_tab("/")
  tab.click("Open race 9")
  tab.click("Set aside")
  expect reserves(tab)
    == ["1 Tess Okafor 0.16 s", "2 Hana Sato 2.35 s", "3 Carys Bevan 3.5 s", "4 Lucía Vega 4.95 s"]
  tab.click("Undo")
  expect reserves(tab) == sample_reserves
}

test "the reserves follow who's up for selection, and the number of places" {
  tab = open_tab("/")
  toggle_selection(tab, "Priya Nair")
  expect reserves(tab) == ["1 Carys Bevan 1.36 s", "2 Hana Sato 1.41 s", "3 Lucía Vega 3.88 s"]
  tab.type("Places in the boat", "8")
  expect tab.texts(css("#reserves")) == ["Reserves None."]
}

test "a removed rower is no reserve until she's brought back" {
  tab = open_tab("/")
  choose(tab, "Freya Lind")
  tab.click("Remove rower")
  expect reserves(tab) == ["1 Hana Sato 2.2 s", "2 Carys Bevan 3.4 s", "3 Lucía Vega 4.9 s"]
  tab.reload()
  pick(tab, "Removed rowers…")
  for button in ["Bring back Freya Lind", "Done"] { tab.click(button) }
  expect reserves(tab) == sample_reserves
}

test "reserves are measured from a last place that's still open, and may be level" {
  var sheet = sheet_named(
    ["Ada", "Cat", "Bea", "Eve", "Dot", "Fay"],
    [(1, 3, 100), (3, 2, 0), (3, 4, 200), (2, 5, 200), (5, 6, 50)],
  )
  sheet.set_places(2)
  tab = open_with(sheet)
  expect crew(tab) == ["Ada", "Open place"] and undecided_line(tab) == ["Undecided: Bea, Cat"]
  expect reserves(tab) == ["1 Dot 2.0 s", "1 Eve 2.0 s", "3 Fay 2.5 s"]
}

test "each side has its own reserves, and a candidate with no side is undecided" {
  set_time_limit(3m)
  tab = open_tab("/")
  tab.type("Boat", "Sweep")
  expect undecided_line(tab) == [
    "Undecided: Carys Bevan, Freya Lind, Hana Sato, Imogen Hale, Lucía Vega, Maeve Doyle, Priya Nair, Tess Okafor",
  ]

  expect reserves(tab) == ["Stroke side", "None.", "Bow side", "None."]
  give_the_sample_sides(tab)
  stroke: List<Text> = ["Stroke side", "1 Maeve Doyle 1.22 s", "2 Hana Sato 4.28 s"]
  expect reserves(tab) == stroke + ["Bow side", "1 Carys Bevan 1.36 s", "2 Lucía Vega 3.88 s"]
  expect undecided_line(tab).is_empty()
  set_side(tab, "Tess Okafor", "Not set")
  expect crew(tab) == ["Imogen Hale", "Priya Nair", "Freya Lind", "Open place"]
  expect undecided_line(tab) == ["Undecided: Carys Bevan, Tess Okafor"]
  expect reserves(tab) == stroke + ["Bow side", "1 Lucía Vega 2.52 s"]
}

test "a candidate whom no chain reaches leaves the reserves as they were, within their group" {
  tab = open_tab("/")
  toggle_selection(tab, "Nell Ashby")
  expect reserves(tab) == sample_reserves
  expect tab.texts(css("#reserves .heading")) == ["Behind the last place in her group"]
}

test "reserves with no chain between them are listed apart, by the order of merit's letters" {
  var sheet = sheet_of(7, [(1, 2, 10), (2, 3, 30), (4, 5, 100), (5, 6, 200), (6, 7, 400)])
  sheet.set_places(2)
  tab = open_with(sheet)
  expect reserves(tab)
    == ["Group A", "A1 Rower 6 2.0 s", "A2 Rower 7 6.0 s", "Group B", "B1 Rower 3 0.3 s"]
  expect tab.texts(css("#rower-6 .rank, #rower-3 .rank")) == ["B3", "A3"]
}
