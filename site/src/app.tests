import json
import test_tabs { BrowserTab, css, open_tab, wait }
import time { Date }
import ./page_helpers {
  choose, crew, is_in_frame, open_in_window, open_with, open_with_text, slip_lines,
}
import ./rules/helpers { put_on, sheet_named, sheet_of }
import ./rules/race { Piece, Race }
import ./rules/sample
import ./rules/sheet { Rower, Sheet }

with test_tabs

test "the first visit shows the sample squad, with each race's margin" {
  tab = open_tab("/")
  expect tab.texts(css(".box.seated .name"))
    == ["Imogen Hale", "Priya Nair", "Maeve Doyle", "Tess Okafor"]
  expect tab.texts(css(".box .rank")) == ["1", "2", "3", "4", "5", "7", "6", "8", "–", "–"]
  margins =
    "1.5 s, 1.3 s, 3.1 s, 1.4 s, 2.6 s, 2.2 s, 2.4 s, 1.2 s, 0.9 s, 1.5 s, 4.9 s, 5.8 s, 2.0 s"
  expect tab.texts(css(".label .margin")).join(", ") == margins
}

// The sample's figures were worked out apart from this program, by relaxation.
test "the boat and the next swap follow the number of places" {
  tab = open_tab("/")
  expect tab.texts(css("#boat li")) == ["Imogen Hale", "Maeve Doyle", "Priya Nair", "Tess Okafor"]
  expect tab.texts(css("#next-swap p"))[..2] == [
    "Tess Okafor ⇄ Freya Lind",
    "Tess Okafor holds the last place from Freya Lind by 0.52 s, give or take 1.59 s. That's too close to call.",
  ]

  tab.type("Places in the boat", "1")
  expect tab.texts(css("#boat li")) == ["Imogen Hale"] and tab.count(css("#boat .seat")) == 1
  expect tab.texts(css("#next-swap p"))[..2] == [
    "Imogen Hale ⇄ Priya Nair",
    "Imogen Hale holds the last place from Priya Nair by 1.69 s, give or take 1.27 s. That's likely to hold, but it isn't safe yet.",
  ]

  tab.type("Places in the boat", "8")
  expect tab.has_text(css("#next-swap"), "There's nothing to settle")
}

test "the crew and the unranked go by name, whatever their case and accents" {
  text = json.encode(sample.squad())
    .replace("Imogen Hale", "Zoe")
    .replace("Priya Nair", "Émilie")
    .replace("Maeve Doyle", "de Vries")
  expect crew(open_with_text(:unsent, text)) == ["de Vries", "Émilie", "Tess Okafor", "Zoe"]

  tab = open_with(sheet_named(["Zoe", "Émilie", "de Vries"], []))
  expect tab.texts(css(".unranked")) == ["Linked to nobody, so not ranked: de Vries, Émilie, Zoe"]
  tab.type("Boat", "Sweep")
  expect tab.texts(css("#unsided")) == ["No side, so not ranked: de Vries, Émilie, Zoe"]
}

test "no part of the page gives a dead heat a winner" {
  var level = sheet_of(3, [(2, 3, 0), (2, 1, 300)])
  level.set_places(1)
  tab = open_with(level)
  expect crew(tab) == ["Open place"]
  expect tab.is_visible("Rower 2 and Rower 3 are level for the last place.")
  expect tab.texts(css("#merit tbody tr:has(.gap)"))
    == ["1 Rower 2 0.0 s 1–0 Undecided", "1 Rower 3 0.0 s 0–0 Undecided", "3 Rower 1 3.0 s 0–1 Out"]

  expect tab.texts(css("#notebook td.typed")) == ["Level", "Rower 2"]
  choose(tab, "Rower 2")
  expect slip_lines(tab) == ["Level with Rower 3 Race 1", "Beat Rower 1 by 3.0 s Race 2"]
  choose(tab, "Rower 3")
  expect tab.texts(css(".chain > button")) == ["Head to head, in race 1 Level"]
  expect slip_lines(tab) == ["No. 1 Rower 2 tied with Rower 3 0.0 s", "Adds up to 0.0 s"]
}

test "an unusual allowance from a file is shown as it is" {
  var unusual = sample.squad()
  unusual.allowance = 42
  expect open_with(unusual).value("A race may be off by") == "42"
}

test "the page fits a phone" {
  tab = open_in_window(360, 740)
  tab.tap(css("#race-7"))
  slip = tab.bounding_box(css("#slip"))
  expect slip.y + slip.height <= 740.0
  expect not tab.overflows_horizontally(css("html"))
  tab.click("Record race")
  expect not tab.overflows_horizontally(css("dialog"))
}

// Whether every cell of both tables is whole, and in view without scrolling sideways.
fn tables_fit(tab: BrowserTab) -> Bool {
  not tab.overflows_horizontally(css("html, .ruled, .ruled td"))
}

// The layout changes just past 768, 960 and 1,280 pixels, so those are where it's tightest.
const window_widths = [768, 769, 820, 960, 961, 1024, 1080, 1120, 1200, 1280, 1281, 1440, 1920]

test "the sample's order of merit and notebook show every column, from a tablet's width up" {
  set_time_limit(2m)
  tab = open_tab("/")
  for width in window_widths {
    tab.resize(width, 800)
    expect tables_fit(tab)
    expect tab.texts(css("#merit tbody tr:has(.gap)"))[8]
      == "– Nell Ashby 0.0 s 1–0 Not up for selection"
    expect tab.texts(css("#notebook tbody tr:has(button)"))[8]
      == "No. 9 Nov 21 Carys Bevan / Freya Lind 3:38.2 / 3:39.6 3:41.9 / 3:42.4 Carys Bevan 0.9 s In doubt. Gusty. A launch went by in the second piece."
  }
}

test "both tables fit with the longest names, times and remarks" {
  set_time_limit(2m)
  var sheet =
    sheet_named(["W".repeat(24), "M".repeat(24), "Wilhelmina Featherstone"], [(2, 3, 100)])
  sheet.amend_rower(2, copy sheet.rowers[2], Rower { name: "M".repeat(24), is_candidate: false })
  _ = sheet.add_race(Race {
    first: 1,
    second: 2,
    before: Piece { boat_a: 60_001, boat_b: 599_999 },
    after: Piece { boat_a: 599_999, boat_b: 60_001 },
    day: Date.of(2026, 11, 30),
    note: "W".repeat(200),
  })

  tab = open_with(sheet)
  expect window_widths.filter(width => {
    tab.resize(width, 800)
    not tables_fit(tab)
  }) == []
}

test "a printout has the map and the crew, but no buttons" {
  tab = open_tab("/")
  expect tab.is_visible("Add rower")
  tab.set_printing(true)
  expect tab.is_visible(css("#map"))
    and tab.is_visible(css("#boat"))
    and not tab.is_visible("Add rower")
}

fn shows_whole_map(tab: BrowserTab) -> Bool { is_in_frame(tab, ".box, .label, .stamp") }

test "a printout from a phone has the whole map" {
  tab = open_in_window(360, 740)
  expect not shows_whole_map(tab)
  tab.set_printing(true)
  expect shows_whole_map(tab)
}

// Upright A4, less the browser's usual margins. It shrinks whatever is any wider.
fn print_on_a4(sheet: Sheet) -> BrowserTab {
  tab = open_with(sheet)
  tab.resize(718, 1046)
  tab.set_printing(true)
  tab
}

const long_notes: List<Text> = [
  "https://video.example.com/alder_lock_rowing_club/senior_women/seat_races/2026/november/02/imogen_hale_and_priya_nair/second_piece_from_the_launch.mp4 wash in lane 2",
  "Strong cross headwind in the second piece, and boat B steered wide of the buoy line for the last 200 metres, so do not count this one unless the rerun agrees with it.",
]

test "a long link and a long note are printed whole, and the rest is as large as without them" {
  set_time_limit(2m)
  var sheet = sample.squad()
  for at, note in long_notes {
    sheet.amend_race(at + 1, Race { ..sheet.races[at + 1], note })
  }

  tab = print_on_a4(sample.squad())
  rest = css("#boat li, #merit td")
  plain = tab.bounding_boxes(rest)
  tab.store(:unsent, "sheet", json.encode(sheet))
  expect tab.texts(css(".remarks"))[..2] == long_notes
  expect tab.bounding_boxes(css(".remarks")).all(it => it.x + it.width <= 718.0)
  expect tables_fit(tab) and tab.bounding_boxes(rest) == plain
}

test "a long title is printed whole" {
  var sheet = sample.squad()
  sheet.title = "Alder Lock Rowing Club, senior women's quad, second boat"
  tab = print_on_a4(sheet)
  expect not tab.overflows_horizontally(css(".crew, .crew *"))
  expect tab.has_text(css(".crew"), sheet.title)
}

test "nothing runs off the paper or out of its place, with every text as long as it can be" {
  set_time_limit(3m)
  letter = each("W", "漕")
  names = List.filled_by(7, at => "{letter.repeat(23)}{at}")

  // There's a stamped loop, a reserve, a second group, and a rower who hasn't raced.
  var sheet = sheet_named(names.map(name => name[..]), [
    (1, 2, 900), (2, 3, 900), (1, 3, 100), (3, 4, 500), (5, 6, 100),
  ])

  sheet.title = letter.repeat(60)
  sheet.set_places(2)
  sheet.amend_race(5, Race {
    ..sheet.races[5],
    before: Piece { boat_a: 60_001, boat_b: 599_999 },
    after: Piece { boat_a: 599_999, boat_b: 60_001 },
    day: Date.of(2026, 11, 30),
    note: letter.repeat(200),
  })

  if each(false, true) {
    sheet.set_boat(:sweep)
    for id in 1..=6 {
      put_on(edit sheet, id, if id <= 4 { :stroke } else { :bow })
    }
  }

  tab = print_on_a4(sheet)
  places = ["html", ".crew", ".crew *", "section", "p", "li", "li > *", ".ruled", ".ruled td"]

  // A printer may have wider margins.
  for width in [718, 680] {
    tab.resize(width, 1046)
    expect places.filter(place => tab.overflows_horizontally(css(place))) == []
  }

  expect tab.has_text(css(".crew"), sheet.title)
}

type Browsing = zooming | searching | paging

test "a printout has the whole sheet, however it was being looked at" {
  set_time_limit(3m)
  browsing = each(Browsing.searching, :zooming, :paging)
  var sheet = sample.squad()
  while browsing == :paging and sheet.races.size <= 100 {
    _ = sheet.add_race(copy sheet.races[sheet.races.size % 13 + 1])
  }

  tab = open_with(sheet)
  match browsing {
    :zooming => tab.click("Zoom in")
    :searching => tab.type("Search the races", "imogen")
    :paging => {}
  }

  wait(1s)
  on_screen = tab.texts(css("#notebook td .link"))
  tab.set_printing(true)
  expect tab.texts(css("#notebook td .link")) == sheet.races.map((number, _) => "No. {number}")
  expect shows_whole_map(tab)
  tab.set_printing(false)
  expect tab.texts(css("#notebook td .link")) == on_screen
}

test "nothing that's done at random breaks the page" {
  set_time_limit(3m)
  open_tab("/").run_random_steps(120)
}
