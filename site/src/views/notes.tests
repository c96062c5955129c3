import test_tabs { css, open_tab }

test "the key names each color of box, on screen and in print" with test_tabs {
  tab = open_tab("/")
  tab.set_printing(each(false, true))
  for (kind, words) in [
    ("seated", "In the boat"),
    ("undecided", "Undecided"),
    ("out", "Out"),
    ("spare", "Not up for selection"),
  ] {
    expect tab.texts(css("#key .{kind}")) == [words]
  }
}
