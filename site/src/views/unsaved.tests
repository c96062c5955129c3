import test_tabs { open_tab }
import ../page_helpers { type_times }

with test_tabs

test "the browser asks before a reload takes four times that have been typed" {
  tab = open_tab("/")
  tab.click("Enter this swap's times")
  type_times(tab, ["3:30", "3:31", "3:32", "3:35"])
  tab.reload()
  expect tab.browser_messages() == ["Leave site?"]
}
