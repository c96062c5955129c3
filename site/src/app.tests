import test_tabs { css, open_tab }

with test_tabs

test "the first visit shows the sample squad, with each race's margin" {
  tab = open_tab("/")
  expect tab.texts(css(".box.seated .name"))
    == ["Imogen Hale", "Priya Nair", "Maeve Doyle", "Tess Okafor"]
  expect tab.texts(css(".box .rank")) == ["1", "2", "3", "4", "5", "7", "6", "8", "–", "–"]
  margins =
    "1.5 s, 1.3 s, 3.1 s, 1.4 s, 2.6 s, 2.2 s, 2.4 s, 1.2 s, 0.9 s, 1.5 s, 4.9 s, 5.8 s, 2.0 s"
  expect tab.texts(css(".label .margin")).join(", ") == margins
}
