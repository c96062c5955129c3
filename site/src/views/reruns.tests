import test_tabs { css, open_tab }
import ../page_helpers { crew, slip_lines }

with test_tabs

test "a stamp shows its loop's sum, and setting the suspect aside clears it" {
  tab = open_tab("/")
  expect tab.texts(css(".stamp .miss")) == ["out by 4.5 s", "out by 4.3 s"]
  expect tab.texts(css("#reruns li")) == [
    "Freya Lind, Hana Sato, Carys Bevan out by 4.5 s",
    "Lucía Vega, Carys Bevan, Freya Lind out by 4.3 s",
  ]
  tab.click("Rerun: Lucía Vega, Carys Bevan, Freya Lind")
  expect slip_lines(tab) == [
    "No. 10 Lucía Vega lost to Carys Bevan −1.5 s",
    "No. 9 Carys Bevan beat Freya Lind +0.9 s",
    "No. 11 Freya Lind beat Lucía Vega +4.9 s",
    "Adds up to +4.3 s",
  ]

  expect tab.has_text(css("#slip"), "give or take 1.5 s")
  expect tab.texts(css(".marked .caption")) == ["RACE 9", "RACE 10", "RACE 11"]
  tab.click("Set race 9 aside")
  expect tab.count(css(".stamp, #slip")) == 0 and crew(tab).has("Freya Lind")
  expect tab.has_text(css("#next-swap"), "from Tess Okafor by 0.16 s, give or take 0.51 s")
}

test "a stamp's rerun is of the race that it singles out" {
  tab = open_tab("/")
  tab.click("Rerun: Freya Lind, Hana Sato, Carys Bevan")
  tab.click("Rerun race 9")
  expect tab.texts(css("dialog h2")) == ["Rerun of race 9"]
  expect tab.texts(css("dialog small"))[..2] == ["with Carys Bevan", "with Freya Lind"]
}

test "the allowance decides which loops are stamped" {
  tab = open_tab("/")
  tab.type("A race may be off by", "1.5 s")
  expect tab.count(css(".stamp")) == 0
  tab.type("A race may be off by", "0.0 s")
  expect tab.texts(css(".stamp .miss")) == ["out by 4.5 s", "out by 4.3 s", "out by 0.3 s"]
}

test "the suggested swap is drawn between its two rowers, and opens their form" {
  tab = open_tab("/")
  tab.type("Places in the boat", "1")
  expect tab.attribute(css(".proposed"), "d") != tab.attribute(css("#arrow-1 .shaft"), "d")
  line = tab.bounding_box(css(".proposed"))
  (imogen, priya) = (tab.bounding_box(css("#rower-1")), tab.bounding_box(css("#rower-2")))
  expect line.x.is_near(imogen.x + imogen.width, 25.0)
    and (line.x + line.width).is_near(priya.x, 25.0)
  expect line.y.is_near(imogen.y, 60.0) and line.height < 60.0
  tab.press_in("Race next: Imogen Hale and Priya Nair", "enter")
  expect tab.texts(css("dialog small"))[..2] == ["with Imogen Hale", "with Priya Nair"]
}

test "a loop that no other race bears on blames none of its own" {
  tab = open_tab("/")
  tab.click(css("#race-8"))
  tab.click("Set aside")
  tab.click(css("#reruns button"))
  expect tab.texts(css("#slip .buttons button"))
    == ["Rerun race 9", "Rerun race 10", "Rerun race 11"]
}
