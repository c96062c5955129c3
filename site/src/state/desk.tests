import test_tabs { open_tab }

with test_tabs

test "the particulars are saved, and can be undone and redone" {
  tab = open_tab("/")
  expect tab.is_disabled("Undo") and tab.is_disabled("Redo")
  tab.type("Club and crew", "Second double")
  tab.type("Places in the boat", "2")
  tab.click("Undo")
  expect tab.value("Places in the boat") == "4" and tab.value("Club and crew") == "Second double"
  tab.press("ctrl+shift+z")
  tab.reload()
  expect tab.value("Places in the boat") == "2" and tab.value("Club and crew") == "Second double"
}

test "two tabs share the sheet, and neither can undo the other's work" {
  (one, other) = (open_tab("/"), open_tab("/"))
  one.type("Places in the boat", "2")
  other.type("A race may be off by", "1.0 s")
  expect one.is_disabled("Undo") and one.value("A race may be off by") == "100"
  other.click("Undo")
  expect one.value("Places in the boat") == "2" and one.value("A race may be off by") == "50"
}
