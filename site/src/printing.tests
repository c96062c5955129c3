// The page on paper.
import json
import test_tabs { BrowserTab, css, open_tab, wait }
import time { Date }
import ./page_helpers { is_in_frame, open_in_window, open_with, tables_fit }
import ./rules/helpers { put_on, sheet_named }
import ./rules/race { Piece, Race }
import ./rules/sample
import ./rules/sheet { Sheet }

with test_tabs

test "a printout has the map and the crew, but no buttons" {
  tab = open_tab("/")
  expect tab.is_visible("Add rower")
  tab.set_printing(true)
  expect tab.is_visible(css("#map"))
    and tab.is_visible(css("#boat"))
    and not tab.is_visible("Add rower")
}

fn shows_whole_map(tab: BrowserTab) -> Bool { is_in_frame(tab, ".box, .label, .stamp") }

test "a printout from a phone has the whole map" {
  tab = open_in_window(360, 740)
  expect not shows_whole_map(tab)
  tab.set_printing(true)
  expect shows_whole_map(tab)
}

// Upright A4, less the browser's usual margins. It shrinks whatever is any wider.
fn print_on_a4(sheet: Sheet) -> BrowserTab {
  tab = open_with(sheet)
  tab.resize(718, 1046)
  tab.set_printing(true)
  tab
}

const long_notes: List<Text> = [
  "https://video.example.com/alder_lock_rowing_club/senior_women/seat_races/2026/november/02/imogen_hale_and_priya_nair/second_piece_from_the_launch.mp4 wash in lane 2",
  "Strong cross headwind in the second piece, and boat B steered wide of the buoy line for the last 200 metres, so do not count this one unless the rerun agrees with it.",
]

test "a long link and a long note are printed whole, and the rest is as large as without them" {
  set_time_limit(2m)
  var sheet = sample.squad()
  for at, note in long_notes {
    sheet.amend_race(at + 1, Race { ..sheet.races[at + 1], note })
  }

  tab = print_on_a4(sample.squad())
  rest = css("#boat li, #merit td")
  plain = tab.bounding_boxes(rest)
  tab.store(:unsent, "sheet", json.encode(sheet))
  expect tab.texts(css(".remarks"))[..2] == long_notes
  expect tab.bounding_boxes(css(".remarks")).all(it => it.x + it.width <= 718.0)
  expect tables_fit(tab) and tab.bounding_boxes(rest) == plain
}

test "a long title is printed whole" {
  var sheet = sample.squad()
  sheet.title = "Alder Lock Rowing Club, senior women's quad, second boat"
  tab = print_on_a4(sheet)
  expect not tab.overflows_horizontally(css(".crew, .crew *"))
  expect tab.has_text(css(".crew"), sheet.title)
}

test "nothing runs off the paper or out of its place, with every text as long as it can be" {
  set_time_limit(3m)
  letter = each("W", "漕")
  names = List.filled_by(7, at => "{letter.repeat(23)}{at}")

  // There's a stamped loop, a reserve, a second group, and a rower who hasn't raced.
  var sheet = sheet_named(names.map(name => name[..]), [
    (1, 2, 900), (2, 3, 900), (1, 3, 100), (3, 4, 500), (5, 6, 100),
  ])

  sheet.title = letter.repeat(60)
  sheet.set_places(2)
  sheet.amend_race(5, Race {
    ..sheet.races[5],
    before: Piece { boat_a: 60_001, boat_b: 599_999 },
    after: Piece { boat_a: 599_999, boat_b: 60_001 },
    day: Date.of(2026, 11, 30),
    note: letter.repeat(200),
  })

  if each(false, true) {
    sheet.set_boat(:sweep)
    for id in 1..=6 {
      put_on(edit sheet, id, if id <= 4 { :stroke } else { :bow })
    }
  }

  tab = print_on_a4(sheet)
  places = ["html", ".crew", ".crew *", "section", "p", "li", "li > *", ".ruled", ".ruled td"]

  // A printer may have wider margins.
  for width in [718, 680] {
    tab.resize(width, 1046)
    expect places.filter(place => tab.overflows_horizontally(css(place))) == []
  }

  expect tab.has_text(css(".crew"), sheet.title)
}

type Browsing = zooming | searching | paging

test "a printout has the whole sheet, however it was being looked at" {
  set_time_limit(3m)
  browsing = each(Browsing.searching, :zooming, :paging)
  var sheet = sample.squad()
  while browsing == :paging and sheet.races.size <= 100 {
    _ = sheet.add_race(copy sheet.races[sheet.races.size % 13 + 1])
  }

  tab = open_with(sheet)
  match browsing {
    :zooming => tab.click("Zoom in")
    :searching => tab.type("Search the races", "imogen")
    :paging => {}
  }

  wait(1s)
  on_screen = tab.texts(css("#notebook td .link"))
  tab.set_printing(true)
  expect tab.texts(css("#notebook td .link")) == sheet.races.map((number, _) => "No. {number}")
  expect shows_whole_map(tab)
  tab.set_printing(false)
  expect tab.texts(css("#notebook td .link")) == on_screen
}
