import test_tabs { css }
import ../page_helpers { open_with }
import ../rules/helpers { sheet_of }

test "a swap that isn't the one at the cut is explained" with test_tabs {
  var sheet = sheet_of(3, [(1, 2, 50), (1, 2, 50), (1, 2, 50), (1, 2, 50), (2, 3, 30)])
  sheet.set_places(1)
  tab = open_with(sheet)
  expect tab.texts(css("#next-swap p")) == [
    "Rower 1 ⇄ Rower 3",
    "Rower 1 holds the last place from Rower 2 by 0.5 s, give or take 0.25 s. That's likely to hold, but it isn't safe yet.",
    "The 0.8 s between Rower 1 and Rower 3 rests on less evidence, so their swap is likelier to change the crew.",
  ]
}
