import test_tabs { BrowserTab, css, open_tab }
import ../page_helpers { choose, open_with, slip_lines }
import ../rules/helpers { all_routes, sheet_of }
import ../rules/stopwatch { seconds }

with test_tabs

test "two rowers who never met are compared through each chain between them" {
  tab = open_tab("/")
  choose(tab, "Tess Okafor")
  choose(tab, "Freya Lind")
  expect tab.texts(css("#slip .headline, #doubt"))
    == ["Tess Okafor by 0.52 s", "On all the races together, give or take 1.59 s."]
  expect tab.texts(css(".chain > button")) == [
    "Through Hana Sato Freya Lind by 0.2 s",
    "Through Hana Sato, Carys Bevan Tess Okafor by 4.3 s Rests on race 9, which is in doubt",
    "Through Maeve Doyle, Priya Nair Freya Lind by 0.1 s",
    "Through Hana Sato, Carys Bevan, Lucía Vega Level",
    "Through Maeve Doyle, Imogen Hale, Priya Nair Freya Lind by 0.4 s",
  ]

  expect slip_lines(tab) == [
    "No. 6 Tess Okafor beat Hana Sato +2.2 s",
    "No. 7 Hana Sato lost to Freya Lind −2.4 s",
    "Adds up to −0.2 s",
  ]
  expect tab.texts(css(".marked .caption")) == ["RACE 6", "RACE 7"]
  tab.click(css(".chain > button", showing: "4.3 s"))
  expect tab.texts(css(".marked .caption")) == ["RACE 6", "RACE 8", "RACE 9"]
  expect tab.texts(css(".faded .caption")) == ["SET ASIDE", "RACE 13"]
  expect not tab.has_text(css("#slip"), "There are others")
}

test "the slip says when it has left chains out" {
  tab = open_tab("/")
  tab.click(css("#race-12"))
  tab.click("Count again")
  choose(tab, "Tess Okafor")
  choose(tab, "Freya Lind")
  expect tab.count(css(".chain")) == 6 and tab.has_text(css("#slip"), "There are others")
  tab.click("Show more chains")
  expect tab.count(css(".chain")) == 7 and not tab.has_text(css("#slip"), "There are others")
  for name in ["Freya Lind", "Freya Lind"] { choose(tab, name) }
  expect tab.count(css(".chain")) == 6
}

// The margin of every chain that the page can be made to list between its first two rowers.
fn all_margins(tab: BrowserTab) -> List<Text> {
  choose(tab, "Rower 1")
  choose(tab, "Rower 2")
  while tab.is_visible("Show more chains") { tab.click("Show more chains") }
  tab.texts(css(".chain strong"))
}

test "repeated races don't crowd out the one chain that disagrees" {
  repeats = [(1, 3, 100), (1, 3, 100), (1, 3, 100), (3, 2, 100), (3, 2, 100)]
  tab = open_with(sheet_of(4, repeats + [(1, 4, -200), (4, 2, -200)]))
  expect all_margins(tab).has("Rower 2 by 4.0 s")
}

test "every route between two rowers can be listed, however many there are" {
  set_time_limit(3m)
  (first_leg, second_leg) = (each(1, 3, 4), each(2, 3))
  races = List.filled_by(first_leg, at => (1, 3, 100 + at))
    + List.filled_by(second_leg, at => (3, 2, 100 + at * 10))
  sheet = sheet_of(4, races + [(1, 4, 50), (4, 3, 55)])
  expected = all_routes(sheet, 1, 2).map(route => "Rower 1 by {seconds(route.lead)}")
  expect all_margins(open_with(sheet)).sorted() == expected.sorted()
}

test "rowers with no chain between them aren't compared" {
  tab = open_tab("/")
  choose(tab, "Nell Ashby")
  choose(tab, "Lucía Vega")
  expect tab.texts(css("#slip .headline, .chain")) == ["They can't be ranked"]
}

test "choosing one of a pair again lets her go, and choosing a third starts afresh" {
  tab = open_tab("/")
  for name in ["Hana Sato", "Priya Nair", "Hana Sato"] { choose(tab, name) }
  expect tab.texts(css(".box[aria-pressed=true] .name")) == ["Priya Nair"]
  for name in ["Hana Sato", "Nell Ashby"] { choose(tab, name) }
  expect tab.texts(css(".box[aria-pressed=true] .name")) == ["Nell Ashby"]
  for name in ["Hana Sato", "Hana Sato"] { choose(tab, name) }
  expect tab.texts(css(".box[aria-pressed=true] .name")) == ["Nell Ashby"]
}
