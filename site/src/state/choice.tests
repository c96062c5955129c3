import test_tabs { css, open_tab }
import ../page_helpers { add_rower, choose, rowers_and_races }

with test_tabs

test "a new rower isn't chosen in place of one whose adding was undone" {
  tab = open_tab("/")
  add_rower(tab, "Jo Reed")
  choose(tab, "Jo Reed")
  tab.press("ctrl+z")
  add_rower(tab, "Kim Ash")
  expect tab.count(css("#slip, .box[aria-pressed=true]")) == 0
  tab.press("backspace")
  expect rowers_and_races(tab) == (11, 13)
}
