// The page in windows of every width, from a phone's up.
import test_tabs { css, open_tab }
import time { Date }
import ./page_helpers { open_in_window, open_with, tables_fit }
import ./rules/helpers { sheet_named }
import ./rules/race { Piece, Race }
import ./rules/sheet { Rower }

with test_tabs

test "the page fits a phone" {
  tab = open_in_window(360, 740)
  tab.tap(css("#race-7"))
  slip = tab.bounding_box(css("#slip"))
  expect slip.y + slip.height <= 740.0
  expect not tab.overflows_horizontally(css("html"))
  tab.click("Record race")
  expect not tab.overflows_horizontally(css("dialog"))
}

// The layout changes just past 768, 960 and 1,280 pixels, so those are where it's tightest.
const window_widths = [768, 769, 820, 960, 961, 1024, 1080, 1120, 1200, 1280, 1281, 1440, 1920]

test "the sample's order of merit and notebook show every column, from a tablet's width up" {
  set_time_limit(2m)
  tab = open_tab("/")
  for width in window_widths {
    tab.resize(width, 800)
    expect tables_fit(tab)
    expect tab.texts(css("#merit tbody tr:has(.gap)"))[8]
      == "– Nell Ashby 0.0 s 1–0 Not up for selection"
    expect tab.texts(css("#notebook tbody tr:has(button)"))[8]
      == "No. 9 Nov 21 Carys Bevan / Freya Lind 3:38.2 / 3:39.6 3:41.9 / 3:42.4 Carys Bevan 0.9 s In doubt. Gusty. A launch went by in the second piece."
  }
}

test "both tables fit with the longest names, times and remarks" {
  set_time_limit(2m)
  var sheet =
    sheet_named(["W".repeat(24), "M".repeat(24), "Wilhelmina Featherstone"], [(2, 3, 100)])
  sheet.amend_rower(2, copy sheet.rowers[2], Rower { name: "M".repeat(24), is_candidate: false })
  _ = sheet.add_race(Race {
    first: 1,
    second: 2,
    before: Piece { boat_a: 60_001, boat_b: 599_999 },
    after: Piece { boat_a: 599_999, boat_b: 60_001 },
    day: Date.of(2026, 11, 30),
    note: "W".repeat(200),
  })

  tab = open_with(sheet)
  expect window_widths.filter(width => {
    tab.resize(width, 800)
    not tables_fit(tab)
  }) == []
}
