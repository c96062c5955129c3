import test_tabs { css, open_tab }
import ../page_helpers { toggle_selection }

with test_tabs

test "the order of merit has each rower's gap within her own group" {
  tab = open_tab("/")
  expect tab.count(css("#merit table")) == 2
  expect tab.texts(css("#merit tbody tr:has(.gap)")) == [
    "1 Imogen Hale 0.0 s 2–0 In the boat",
    "2 Priya Nair 1.69 s 2–1 In the boat",
    "3 Maeve Doyle 2.91 s 1–2 In the boat",
    "4 Tess Okafor 4.04 s 1–1 In the boat",
    "5 Freya Lind 4.56 s 2–2 Out",
    "6 Carys Bevan 5.92 s 2–1 Out",
    "7 Hana Sato 5.97 s 1–2 Out",
    "8 Lucía Vega 8.44 s 0–2 Out",
    "– Nell Ashby 0.0 s 1–0 Not up for selection",
    "– Zofia Wren 2.0 s 0–1 Not up for selection",
  ]

  // Tess is 4.04 s down, in a lane that spans 8.44 s.
  expect (tab.attribute(css("tr:nth-child(4) .scull"), "style") else "").contains("right: 47%")
  expect tab.count(css(".scull.seated")) == 4
}

test "candidates in two groups have two sets of ranks, and the last place waits for a link" {
  tab = open_tab("/")
  toggle_selection(tab, "Nell Ashby")
  expect tab.texts(css(".box .rank")).join(" ") == "A1 A2 A3 A4 A5 A7 A6 A8 B1 –"
  expect tab.texts(css(".box.undecided .name")) == ["Tess Okafor", "Nell Ashby"]
  expect tab.texts(css(".pairing")) == ["Tess Okafor ⇄ Nell Ashby"]
  tab.click(css("#race-13"))
  tab.click("Set aside")
  expect tab.texts(css(".unranked")) == ["Linked to nobody, so not ranked: Nell Ashby, Zofia Wren"]
  expect tab.count(css("#merit table")) == 1 and tab.texts(css("#rower-9 .rank")) == ["–"]
}

test "“Behind by” is over its figures" {
  tab = open_tab("/")
  tab.resize(each(1280, 390), 800)
  heading = tab.bounding_boxes(css("#merit th", text: "Behind by"))[0]
  figure = tab.bounding_boxes(css("#merit .figure"))[0]

  // Both are aligned to the right, so only the cell's padding is between their ends.
  expect 0.0 <= heading.x + heading.width - (figure.x + figure.width) <= 16.0
}

test "a group with no candidates has a heading, but gives no rank or reserve a letter" {
  tab = open_tab("/")
  expect tab.texts(css("#merit > p"))
    == ["Group A", "Group B has no chain to anyone above, so it's ranked by itself."]
  expect tab.texts(css(".box .rank")).join(" ") == "1 2 3 4 5 7 6 8 – –"
  expect tab.texts(css("#merit td:first-child")).join(" ") == "1 2 3 4 5 6 7 8 – –"
  expect tab.texts(css("#reserves .rank")) == ["1", "2", "3", "4"]
  expect tab.texts(css("#reserves .heading")) == ["Behind the last place"]
}
