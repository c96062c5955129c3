import test_tabs { css }
import ../page_helpers { open_blank_single, open_with, record_race }
import ../rules/helpers { sheet_of }

with test_tabs

test "a swap that isn't the one at the cut is explained" {
  var sheet = sheet_of(3, [(1, 2, 50), (1, 2, 50), (1, 2, 50), (1, 2, 50), (2, 3, 30)])
  sheet.set_places(1)
  tab = open_with(sheet)
  expect tab.texts(css("#next-swap p")) == [
    "Rower 1 ⇄ Rower 3",
    "Rower 1 holds the last place from Rower 2 by 0.5 s, give or take 0.25 s. That's likely to hold, but it isn't safe yet.",
    "The 0.8 s between Rower 1 and Rower 3 rests on less evidence, so their swap is likelier to change the crew.",
  ]
}

test "how safe a lead is depends on how far a race may be off" {
  tab = open_blank_single(["Ada", "Bea"])
  record_race(tab, ["3:30.0", "3:31.1", "3:30.0", "3:30.0"])
  lead = "Ada holds the last place from Bea by 1.1 s"
  expect tab.texts(css("#next-swap p"))[1] == "{lead}, give or take 0.5 s. That looks safe."
  tab.type("A race may be off by", "1.0 s")
  expect tab.texts(css("#next-swap p"))[1]
    == "{lead}, give or take 1.0 s. That's likely to hold, but it isn't safe yet."
}
