// Picking a sweep crew, from end to end.
import test_tabs { BrowserTab, css, open_tab }
import ./page_helpers {
  add_rower, choose, crew, give_the_sample_sides, open_file, open_with, pick, sample_bow_side,
  sample_stroke_side, set_side, type_times,
}
import ./rules/helpers { the_six }

with test_tabs

const crew_of_six: List<Text> = ["Ada", "Bea", "Dot", "Eve"]
const swaps_of_six: List<Text> = ["Bea ⇄ Cat", "Eve ⇄ Fay"]

fn swaps(tab: BrowserTab) -> List<Text> { tab.texts(css(".pairing")) }

fn undecided_boxes(tab: BrowserTab) -> List<Text> { tab.texts(css(".box.undecided .name")) }

fn left_out(tab: BrowserTab) -> List<Text> {
  tab.texts(css(".box:not(.seated, .undecided, .spare) .name"))
}

fn merit(tab: BrowserTab) -> List<Text> {
  tab.texts(css("#merit h3, #merit > p, #merit tbody tr:has(.gap)"))
}

fn compare(tab: BrowserTab, one: Str, other: Str) -> Text {
  choose(tab, one)
  choose(tab, other)
  answer = tab.texts(css("#slip .headline")).join("")
  tab.click("Close")
  answer
}

test "the six are seated, ranked and raced by side, and keep their sides while sculling" {
  set_time_limit(2m)
  tab = open_with(the_six())
  shown = tab.screen()
  expect tab.texts(css("#boat h3, #boat li"))
    == ["Stroke side", "Ada", "Bea", "Bow side", "Dot", "Eve"]
  expect left_out(tab) == ["Cat", "Fay"] and tab.count(css(".short")) == 0
  expect tab.texts(css(".box .rank")) == ["1", "2", "3", "1", "2", "3"]
  expect tab.texts(css("#next-swap h3, #next-swap p")) == [
    "Stroke side",
    "Bea ⇄ Cat",
    "Bea holds the last place from Cat by 1.0 s, give or take 0.5 s. That's likely to hold, but it isn't safe yet.",
    "This is the swap that's likeliest to change the crew.",
    "Bow side",
    "Eve ⇄ Fay",
    "Eve holds the last place from Fay by 0.4 s, give or take 0.5 s. That's too close to call.",
    "This is the swap that's likeliest to change the crew.",
  ]

  expect compare(tab, "Ada", "Dot") == "They can't be ranked"
  tab.type("Boat", "Sculling")
  expect crew(tab) == ["Ada", "Dot", "Open place", "Open place"]
  for word in ["stroke", "bow"] {
    expect shown.lower_ascii().contains(word) and not tab.screen().lower_ascii().contains(word)
  }

  tab.reload()
  tab.type("Boat", "Sweep")
  expect tab.screen() == shown.replace("[Undo, disabled]", "[Undo]")
}

test "each side's swap has its own button, and its own line on the map" {
  tab = open_with(the_six())
  expect tab.count(css(".proposed")) == 2
  for (button, one, other) in [
    ("Enter this swap's times, stroke side", "Bea", "Cat"),
    ("Race next: Bea and Cat", "Bea", "Cat"),
    ("Enter this swap's times, bow side", "Eve", "Fay"),
    ("Race next: Eve and Fay", "Eve", "Fay"),
  ] {
    tab.click(button)
    expect tab.texts(css("dialog small"))[..2] == ["with {one}", "with {other}"]
    tab.click("Cancel")
  }
}

test "a candidate with no side keeps places open on both, until she has one or withdraws" {
  set_time_limit(2m)
  tab = open_with(the_six())
  add_rower(tab, "Gia")
  expect crew(tab) == ["Ada", "Open place", "Dot", "Open place"]
  expect undecided_boxes(tab) == ["Bea", "Eve", "Gia"] and left_out(tab) == ["Cat", "Fay"]
  expect tab.texts(css("#next-swap li span")) == ["Gia"]
    and tab.count(css(".pairing, .proposed")) == 0
  expect merit(tab).last() == "No side, so not ranked: Gia"
  tab.click("Set side for Gia")
  tab.type("Side", "Bow side")
  tab.click("Save")
  expect crew(tab) == ["Ada", "Bea", "Dot", "Open place"] and undecided_boxes(tab) == ["Eve", "Gia"]
  expect swaps(tab) == ["Bea ⇄ Cat", "Eve ⇄ Gia"]
  expect tab.has_text(css("#next-swap"), "No chain of races links these two")
  expect merit(tab) == [
    "Stroke side",
    "1 Ada 0.0 s 1–0 In the boat",
    "2 Bea 2.0 s 1–1 In the boat",
    "3 Cat 3.0 s 0–1 Out",
    "Bow side",
    "Group A",
    "A1 Dot 0.0 s 1–0 In the boat",
    "A2 Eve 3.0 s 1–1 Undecided",
    "A3 Fay 3.4 s 0–1 Out",
    "Linked to nobody on this side, so not ranked: Gia",
  ]

  choose(tab, "Gia")
  tab.click("Edit rower")
  tab.type("Side", "Not set")
  tab.click("Up for selection")
  tab.click("Save")
  expect crew(tab) == crew_of_six and swaps(tab) == swaps_of_six
  expect merit(tab).last() == "No side, so not ranked: Gia"
}

test "a side that's short says so, and removed rowers keep their sides in a file" {
  set_time_limit(2m)
  tab = open_with(the_six())
  for name in ["Eve", "Fay"] {
    choose(tab, name)
    tab.click("Remove rower")
  }

  expect crew(tab) == ["Ada", "Bea", "Dot", "Open place"] and left_out(tab) == ["Cat"]
  expect tab.texts(css(".short")) == ["Bow side is one short."] and swaps(tab) == ["Bea ⇄ Cat"]
  expect tab.has_text(css("#next-swap"), "nothing to settle")
  pick(tab, "Save to a file")
  pick(tab, "Start a blank sheet")
  tab.click("Replace")
  open_file(tab, tab.downloads()[0].text())
  pick(tab, "Removed rowers…")
  for button in ["Bring back Eve", "Bring back Fay", "Done"] { tab.click(button) }
  expect tab.value("Boat") == "sweep" and crew(tab) == crew_of_six and swaps(tab) == swaps_of_six
}

fn choose_swap(tab: BrowserTab, first: Str, second: Str) -> List<Text> {
  tab.type("Starts in boat A", first)
  tab.type("Starts in boat B", second)
  tab.texts(css("dialog .across"))
}

test "a race across the sides gets a warning and counts, and a rower can change sides" {
  set_time_limit(2m)
  tab = open_with(the_six())
  tab.click("Record race")
  expect choose_swap(tab, "Cat", "Dot")
    == ["These two row on opposite sides. The race can still be saved, and will count."]
  type_times(tab, ["3:30", "3:31.5", "3:30", "3:30"])
  tab.click("Save")
  expect crew(tab) == crew_of_six and swaps(tab) == swaps_of_six
  expect compare(tab, "Ada", "Fay") == "Ada by 7.9 s"
  set_side(tab, "Cat", "Bow side")
  expect crew(tab) == ["Ada", "Bea", "Cat", "Dot"] and swaps(tab) == ["Dot ⇄ Fay"]
  expect tab.texts(css("#next-swap h3, #next-swap p"))[..3] == [
    "Stroke side",
    "There's nothing to settle until more rowers are up for selection than this side has places.",
    "Bow side",
  ]

  tab.click("Undo")
  expect tab.name_of(css("#rower-3")) == "Cat, Stroke side: Out" and crew(tab) == crew_of_six
}

test "there's no warning within a side, for a rower with no side, or in a sculling boat" {
  (boat, other) = each(("Sweep", "Bea"), ("Sweep", "Gia"), ("Sculling", "Dot"))
  tab = open_with(the_six())
  add_rower(tab, "Gia")
  tab.type("Boat", boat)
  tab.click("Record race")
  expect choose_swap(tab, "Ada", other).is_empty()
}

test "each box has its side in words, in print too, but not while the boat is sculling" {
  tab = open_with(the_six())
  add_rower(tab, "Gia")
  tab.set_printing(true)
  expect tab.texts(css(".box .side")).map(it => it.lower_ascii())
    == ["stroke side", "stroke side", "stroke side", "bow side", "bow side", "bow side", "no side"]
  tab.set_printing(false)
  tab.type("Boat", "Sculling")
  expect tab.count(css(".side")) == 0 and tab.name_of(css("#rower-1")) == "Ada: Undecided"
}

test "the sample squad is picked by side, with the same margins and stamps" {
  set_time_limit(3m)
  tab = open_tab("/")
  tab.type("Boat", "Sweep")
  expect crew(tab) == ["Open place"; 4]
  expect tab.texts(css(".short")) == ["Stroke side is two short.", "Bow side is two short."]
  expect tab.texts(css("#next-swap li span")).sorted()
    == (sample_stroke_side + sample_bow_side).sorted()
  give_the_sample_sides(tab)
  expect crew(tab) == ["Imogen Hale", "Priya Nair", "Freya Lind", "Tess Okafor"]
  expect compare(tab, "Maeve Doyle", "Tess Okafor") == "Maeve Doyle by 1.13 s"
  expect merit(tab) == [
    "Stroke side",
    "1 Imogen Hale 0.0 s 2–0 In the boat",
    "2 Priya Nair 1.69 s 2–1 In the boat",
    "3 Maeve Doyle 2.91 s 1–2 Out",
    "4 Hana Sato 5.97 s 1–2 Out",
    "Bow side",
    "1 Tess Okafor 0.0 s 1–1 In the boat",
    "2 Freya Lind 0.52 s 2–2 In the boat",
    "3 Carys Bevan 1.88 s 2–1 Out",
    "4 Lucía Vega 4.4 s 0–2 Out",
    "No side, so not ranked: Nell Ashby, Zofia Wren",
  ]

  expect swaps(tab) == ["Priya Nair ⇄ Maeve Doyle", "Tess Okafor ⇄ Carys Bevan"]
  expect tab.texts(css(".stamp .miss")) == ["out by 4.5 s", "out by 4.3 s"]
}

test "a sweep boat has one oar a seat, on alternate sides, and a side's open seats are its own" {
  var sheet = the_six()
  sheet.set_places(6)
  sheet.remove_rower(1)
  sheet.remove_rower(2)
  tab = open_with(sheet)
  expect tab.count(css(".oars path")) == 6 and tab.count(css(".seat.open")) == 2
  for seat in 1..=6 {
    oars = ".oars:nth-of-type({seat})"
    flip = if seat % 2 == 1 { -1 } else { 1 }
    expect tab.attribute(css("{oars} path"), "transform") == "scale(1 {flip}) rotate(24)"
    expect (tab.count(css("{oars}.open")) == 1) == (seat == 3 or seat == 5)
  }

  tab.type("Boat", "Sculling")
  expect tab.count(css(".oars path")) == 12
}
