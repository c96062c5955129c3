// The page as a whole. The tests of each part are beside that part.
import test_tabs { css, open_tab }
import ./page_helpers {
  add_rower, choose, crew, open_with, pick, record_race, slip_lines, type_times, undecided_line,
}
import ./rules/helpers { sheet_of }

with test_tabs

test "the first visit shows the sample squad, with each race's margin" {
  tab = open_tab("/")
  expect tab.texts(css(".box.seated .name"))
    == ["Imogen Hale", "Priya Nair", "Maeve Doyle", "Tess Okafor"]
  expect tab.texts(css(".box .rank")) == ["1", "2", "3", "4", "5", "7", "6", "8", "–", "–"]
  margins =
    "1.5 s, 1.3 s, 3.1 s, 1.4 s, 2.6 s, 2.2 s, 2.4 s, 1.2 s, 0.9 s, 1.5 s, 4.9 s, 5.8 s, 2.0 s"
  expect tab.texts(css(".label .margin")).join(", ") == margins
}

test "the example in README.md goes as it says" {
  set_time_limit(2m)
  tab = open_tab("/")
  pick(tab, "Start a blank sheet")
  tab.type("Places in the boat", "2")
  for name in ["Ada", "Bea", "Cat"] { add_rower(tab, name) }
  expect crew(tab) == ["Open place"; 2] and undecided_line(tab) == ["Undecided: Ada, Bea, Cat"]
  for (first, second, times, said) in [
    ("Ada", "Bea", ["3:30.0", "3:33.0", "3:31.0", "3:32.0"], "Ada beat Bea by 2.0 s."),
    ("Bea", "Cat", ["3:32.0", "3:32.5", "3:33.0", "3:32.9"], "Bea beat Cat by 0.6 s."),
  ] {
    tab.click("Record race")
    tab.type("Starts in boat A", first)
    tab.type("Starts in boat B", second)
    type_times(tab, times)
    expect tab.is_visible(said)
    tab.click("Save")
  }

  expect crew(tab) == ["Ada", "Bea"] and tab.texts(css("#reserves li")) == ["1 Cat 0.6 s"]
  expect tab.texts(css("#next-swap p"))[..2] == [
    "Bea ⇄ Cat",
    "Bea holds the last place from Cat by 0.6 s, give or take 0.5 s. That's likely to hold, but it isn't safe yet.",
  ]

  record_race(tab, ["3:30.0", "3:31.0", "3:31.0", "3:31.0"])
  expect tab.texts(css("#next-swap p"))[1]
    == "Bea holds the last place from Cat by 0.8 s, give or take 0.35 s. That looks safe."
}

test "no part of the page gives a dead heat a winner" {
  var level = sheet_of(3, [(2, 3, 0), (2, 1, 300)])
  level.set_places(1)
  tab = open_with(level)
  expect crew(tab) == ["Open place"]
  expect tab.is_visible("Rower 2 and Rower 3 are level for the last place.")
  expect tab.texts(css("#merit tbody tr:has(.gap)"))
    == ["1 Rower 2 0.0 s 1–0 Undecided", "1 Rower 3 0.0 s 0–0 Undecided", "3 Rower 1 3.0 s 0–1 Out"]

  expect tab.texts(css("#notebook td.typed")) == ["Level", "Rower 2"]
  choose(tab, "Rower 2")
  expect slip_lines(tab) == ["Level with Rower 3 Race 1", "Beat Rower 1 by 3.0 s Race 2"]
  choose(tab, "Rower 3")
  expect tab.texts(css(".chain > button")) == ["Head to head, in race 1 Level"]
  expect slip_lines(tab) == ["No. 1 Rower 2 tied with Rower 3 0.0 s", "Adds up to 0.0 s"]
}

test "nothing that's done at random breaks the page" {
  set_time_limit(3m)
  open_tab("/").run_random_steps(120)
}
