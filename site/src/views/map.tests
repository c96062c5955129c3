import json
import test_tabs { BoundingBox, BrowserTab, css, open_tab, wait }
import ../drawing/extent
import ../page_helpers {
  choose, is_in_frame, open_in_window, open_with, pick, result_of, rowers_and_races, slip_lines,
  type_times,
}
import ../rules/helpers { sheet_of }
import ../rules/sample
import ../rules/sheet { Sheet, Spot }

with test_tabs

fn place_of(tab: BrowserTab, rower: Int) -> Text? {
  tab.attribute(css("#rower-{rower}"), "transform")
}

// Presses on something and carries it to a point of the map, without letting go.
fn carry(tab: BrowserTab, selector: Str, x: F64, y: F64) {
  tab.hover(css(selector))
  tab.pointer_down()
  tab.point_at(css("#map"), x, y)
}

test "dragging a box moves it and its arrows, changes no result, and is undone in one step" {
  tab = open_tab("/")
  (figures, shaft) =
    (tab.texts(css("#map text, aside")), tab.attribute(css("#arrow-4 .shaft"), "d"))
  tab.point_at(css("#map"), 150.0, 390.0)
  tab.pointer_down()
  tab.point_at(css("#map"), 400.0, 100.0)
  tab.point_at(css("#map"), 430.0, 345.0)
  tab.pointer_up()
  expect place_of(tab, 4) == "translate(400 340)"
  expect tab.attribute(css("#arrow-4 .shaft"), "d") != shaft
  expect tab.texts(css("#map text, aside")) == figures
  tab.click("Undo")
  expect place_of(tab, 4) == "translate(120 385)" and tab.is_disabled("Undo")
}

test "every result on the page is the same, wherever the boxes are" {
  tab = open_tab("/")
  choose(tab, "Tess Okafor")
  choose(tab, "Freya Lind")
  shown = tab.screen()
  var moved = sample.squad()
  is_heaped = each(true, false)
  for id, spot in sample.squad().spots {
    opposite = Spot { x: 1000 - spot.x, y: 660 - spot.y }
    moved.move_box(id, if is_heaped { Spot { x: 880, y: 275 } } else { opposite })
  }

  tab.store(:unsent, "sheet", json.encode(moved))
  expect place_of(tab, 4) == "translate(880 275)" and tab.screen() == shown
}

test "a drag that's interrupted changes nothing" {
  set_time_limit(2m)
  tab = open_tab("/")
  carry(tab, "#rower-4", 400.0, 340.0)
  tab.press(each("escape", "ctrl+z"))
  tab.pointer_up()
  tab.finger_down(css("#map"), 120.0, 385.0)
  tab.finger_move(css("#map"), 120.0, 500.0)
  expect place_of(tab, 4) == "translate(120 500)"
  tab.cancel_touch()
  expect place_of(tab, 4) == "translate(120 385)" and tab.is_disabled("Undo")
  expect not tab.is_visible(css("#slip"))
  tab.tap(css("#rower-4"))
  expect tab.is_visible(css("#slip"))
}

test "a box follows the pointer when the map is zoomed, and the arrow keys move it too" {
  tab = open_tab("/")
  tab.click("Zoom in")
  wait(1s)
  tab.point_at(css("#map"), 630.0, 255.0)
  tab.pointer_down()
  tab.point_at(css("#map"), 500.0, 300.0)
  tab.pointer_up()
  expect place_of(tab, 5) == "translate(500 300)"
  tab.press_in(css("#rower-5"), "up")
  expect place_of(tab, 5) == "translate(500 280)"
}

test "each arrow key moves a box its own way" {
  tab = open_tab("/")
  for (key, place) in [("left", "610 255"), ("down", "610 275"), ("right", "630 275")] {
    tab.press_in(css("#rower-5"), key)
    expect place_of(tab, 5) == "translate({place})"
  }
}

test "an arrow points the way that its times say, and not the way that it was drawn" {
  set_time_limit(2m)
  tab = open_tab("/")
  carry(tab, "#handle-4", 120.0, 605.0)
  expect tab.texts(css(".target .name")) == ["Nell Ashby"]
  tab.pointer_up()
  type_times(tab, ["3:31", "3:30", "3:30", "3:30"])
  tab.click("Save")
  expect result_of(tab, 14) == "Race 14: Nell Ashby beat Tess Okafor by 1.0 s"

  // Tess's box is straight above Nell's.
  expect tab.bounding_box(css("#arrow-14 .head")).y < tab.bounding_box(css("#race-14")).y
  expect (tab.attribute(css("#arrow-14 .head"), "transform") else "").contains("rotate(-90")
}

test "an arrow that's dropped on bare paper, or on one of its own rowers, changes nothing" {
  set_time_limit(2m)
  tab = open_tab("/")
  tab.click(css("#race-4"))
  for (handle, x, y) in [
    ("#handle-4", 700.0, 60.0), ("#handle-4", 120.0, 385.0), ("#tip", 700.0, 60.0),
    ("#tip", 310.0, 215.0), ("#tip", 120.0, 385.0),
  ] {
    carry(tab, handle, x, y)
    expect tab.count(css("#loose-arrow")) == 1
    tab.pointer_up()
    expect tab.count(css("#loose-arrow, dialog")) == 0 and tab.is_disabled("Undo")
  }
}

test "a reconnected arrow keeps its times" {
  tab = open_tab("/")
  tab.click(css("#race-4"))
  carry(tab, "#tip", 430.0, 490.0)
  tab.pointer_up()
  expect result_of(tab, 4) == "Race 4: Maeve Doyle beat Hana Sato by 1.4 s"
  carry(tab, "#tail", 510.0, 60.0)
  tab.pointer_up()
  expect result_of(tab, 4) == "Race 4: Priya Nair beat Hana Sato by 1.4 s"
  expect slip_lines(tab)[1..3]
    == ["Boat A, with Priya Nair 3:33.1", "Boat B, with Hana Sato 3:34.9"]
}

test "the page says how to reconnect an arrow, tells of the new result, and offers to undo it" {
  tab = open_tab("/")
  tab.click(css("#race-4"))
  expect tab.texts(css("#hint"))[0].starts_with("To reconnect this arrow,")
  carry(tab, "#tip", 430.0, 490.0)
  tab.pointer_up()
  expect tab.is_visible("Race 4 now says that Maeve Doyle beat Hana Sato by 1.4 s.")
  tab.click(css(".toast button", text: "Undo"))
  expect result_of(tab, 4) == "Race 4: Maeve Doyle beat Tess Okafor by 1.4 s"
}

test "Space chooses a box or a margin, Delete removes, and Ctrl+Z and Ctrl+Y undo and redo" {
  tab = open_tab("/")
  tab.press_in(css("#rower-4"), "space")
  expect tab.texts(css(".box[aria-pressed=true] .name")) == ["Tess Okafor"]
  tab.press("delete")
  expect rowers_and_races(tab) == (9, 10)
  tab.press_in(css("#rower-1"), "ctrl+z")
  expect rowers_and_races(tab) == (10, 13)
  tab.press("ctrl+y")
  expect rowers_and_races(tab) == (9, 10)
  tab.press_in(css("#race-1"), "space")
  expect tab.texts(css("#slip .headline")) == ["Imogen Hale beat Priya Nair by 1.5 s"]
  tab.press("space")
  expect not tab.is_visible(css("#slip"))
}

test "a click on bare paper lets go of what was chosen, but zooming and panning don't" {
  tab = open_tab("/")
  tab.click(css("#race-4"))
  tab.click("Zoom in")
  wait(1s)
  tab.point_at(css("#map"), 450.0, 270.0)
  tab.pointer_down()
  tab.point_at(css("#map"), 500.0, 300.0)
  tab.pointer_up()
  tab.click("Show all")
  wait(1s)
  expect tab.is_visible(css("#slip"))
  tab.point_at(css("#map"), 700.0, 60.0)
  tab.pointer_down()
  tab.pointer_up()
  expect not tab.is_visible(css("#slip"))
}

test "a drag comes to nothing if another tab removes its rower" {
  set_time_limit(2m)
  (tab, other) = (open_tab("/"), open_tab("/"))
  carry(tab, each("#rower-4", "#handle-4"), 430.0, 490.0)
  other.press_in(css("#rower-4"), "enter")
  other.press("backspace")
  tab.pointer_up()
  expect tab.count(css(".box")) == 9 and tab.count(css("#loose-arrow, dialog")) == 0
}

test "an arrow's end that's in the hand doesn't pass to another race that takes its number" {
  tab = open_tab("/")
  tab.click(css("#race-4"))
  carry(tab, "#tip", 430.0, 490.0)
  other = json.encode(sample.squad()).replace("Maeve Doyle", "Kim Ash")
  tab.store(:unsent, "sheet", other, is_heard: false)
  tab.pointer_up()
  expect tab.stored(:unsent, "sheet") == other
}

test "an arrow's end doesn't land on a rower who has taken the lit box's number unheard" {
  tab = open_tab("/")
  tab.click(css("#race-4"))
  carry(tab, "#tip", 430.0, 490.0)
  other = json.encode(sample.squad()).replace("Hana Sato", "Kim Ash")
  tab.store(:unsent, "sheet", other, is_heard: false)
  tab.pointer_up()
  expect result_of(tab, 4) == "Race 4: Maeve Doyle beat Tess Okafor by 1.4 s"
}

test "a click on a box's handle starts a race for that rower" {
  tab = open_tab("/")
  tab.click(css("#handle-6"))
  expect tab.texts(css("dialog small"))[..2] == ["with Hana Sato", "with …"]
}

test "on a phone, an arrow's end lands on a box that shows, but not on one behind the slip" {
  set_time_limit(2m)
  tab = open_in_window(390, 800)
  tab.click(css("#race-2"))
  expect tab.bounding_box(css("#rower-6")).y > tab.bounding_box(css("#slip")).y
  carry(tab, "#tip", 430.0, 490.0)
  tab.pointer_up()
  expect result_of(tab, 2) == "Race 2: Priya Nair beat Maeve Doyle by 1.3 s"
  expect tab.is_disabled("Undo")
  carry(tab, "#tip", 630.0, 240.0)
  tab.pointer_up()
  expect result_of(tab, 2) == "Race 2: Priya Nair beat Freya Lind by 1.3 s"
}

test "an arrow's end that's let go below a zoomed map changes nothing" {
  set_time_limit(2m)
  tab = open_in_window(1400, 1000)
  tab.click(css("#race-5"))
  tab.click("Zoom in")
  wait(1s)
  frame = tab.bounding_box(css(".frame"))
  expect tab.bounding_box(css("#rower-7")).y > frame.y + frame.height
  carry(tab, "#tip", 810.0, 570.0)
  tab.pointer_up()
  expect result_of(tab, 5) == "Race 5: Priya Nair beat Freya Lind by 2.6 s"
  expect tab.is_disabled("Undo")
}

fn pixel_at(tab: BrowserTab, sheet: Sheet, x: F64, y: F64) -> BoundingBox {
  map = tab.bounding_box(css("#map"))
  scale = map.width / F64(extent.of(sheet).width)
  BoundingBox { x: map.x + x * scale, y: map.y + y * scale, width: 0.1, height: 0.1 }
}

// The name that's in sight there, going by where the browser has drawn things.
fn name_seen_at(tab: BrowserTab, pixel: BoundingBox) -> Text? {
  is_covered = tab.bounding_boxes(css("#slip, .frame button")).any(it => it.overlaps(pixel))
  if is_covered or not tab.bounding_box(css(".frame")).overlaps(pixel) { return none }
  topmost = try tab.bounding_boxes(css(".box .outline")).find_last_where(it => it.overlaps(pixel))
  tab.texts(css(".box .name"))[topmost]
}

test "wherever an arrow's end or a ⊕ is carried, the box that lights up is the one in sight" {
  set_time_limit(3m)

  // Imogen is partly under Priya, who holds the arrow's other end, and Zofia is under the
  // buttons once the map is zoomed.
  var sheet = sample.squad()
  sheet.move_box(1, Spot { x: 530, y: 50 })
  sheet.move_box(10, Spot { x: 697, y: 467 })
  (width, is_zoomed, handle) = each(
    (390, false, "#tip"),
    (900, false, "#handle-2"),
    (1400, true, "#tip"),
    (1400, false, "#tip"),
  )
  tab = open_in_window(width, 1000)
  window = BoundingBox { x: 0.0, y: 0.0, width: F64(width), height: 1000.0 }
  tab.store(:unsent, "sheet", json.encode(sheet))
  tab.press_in(css("#race-5"), "enter")
  if is_zoomed { tab.click("Zoom in") }
  wait(1s)
  carry(tab, handle, 500.0, 300.0)
  for _, spot in sheet.spots {
    // Inside the box, and just below it.
    for down in [15.0, 27.0] {
      (x, y) = (F64(spot.x) + 20.0, F64(spot.y) + down)
      pixel = pixel_at(tab, sheet, x, y)
      if not pixel.overlaps(window) { continue }
      tab.point_at(css("#map"), x, y)
      seen = name_seen_at(tab, pixel)
      expect tab.texts(css(".target .name")).first()
        == if seen == "Priya Nair" { none } else { seen }
    }
  }
}

test "an arrow's end doesn't land on a box that has been covered since it lit up" {
  set_time_limit(2m)
  tab = open_in_window(390, 1000)
  tab.click(css("#race-2"))
  carry(tab, "#tip", 630.0, 255.0)
  expect tab.texts(css(".target .name")) == ["Freya Lind"]

  // This brings the slip up over her.
  tab.resize(390, 700)
  tab.pointer_up()
  expect tab.is_disabled("Undo")
}

test "on a phone, each box is in the frame while it has the focus" {
  set_time_limit(2m)
  tab = open_in_window(390, 800)
  tab.focus(css("#race-13"))
  for id in 1..=10 {
    tab.press("tab")
    expect is_in_frame(tab, "#rower-{id}:focus")
  }

  expect tab.is_disabled("Undo")
}

// A long name has the smallest type, which is 13 of the map's units high.
fn is_readable_and_full(tab: BrowserTab) -> Bool {
  (map, frame) = (tab.bounding_box(css("#map")), tab.bounding_box(css(".frame")))
  pixels_per_unit = tab.bounding_box(css("#rower-1 .outline")).width / (168.0 + 1.5)
  13.0 * pixels_per_unit >= 9.0
    and map.x <= frame.x
    and map.y <= frame.y
    and map.x + map.width >= frame.x + frame.width
    and map.y + map.height >= frame.y + frame.height
}

test "on a phone the map fills its frame with readable names, and Show all shows every box" {
  set_time_limit(2m)
  tab = open_in_window(each(390, 1280), 800)
  if each(false, true) {
    tab.store(:unsent, "sheet", json.encode(sheet_of(16, [(1, 2, 100); 30])))
  }

  tab.resize(390, 800)
  wait(1s)
  expect is_readable_and_full(tab) and not is_in_frame(tab, ".box")
  tab.click("Show all")
  wait(1s)
  expect is_in_frame(tab, ".box")
}

const window_height = 500

// A phone at its greatest zoom, and a window that's too short for the whole frame.
fn open_zoomed() -> BrowserTab {
  (width, zooms) = each((390, 2), (1280, 1))
  tab = open_in_window(width, window_height)
  for _ in 0..zooms {
    tab.click("Zoom in")
    wait(1s)
  }

  tab
}

fn is_in_sight(tab: BrowserTab, selector: Str) -> Bool {
  part = tab.bounding_box(css(selector))
  is_in_frame(tab, selector) and 0.0 <= part.y and part.y + part.height <= F64(window_height)
}

fn map_width_in(tab: BrowserTab) -> F64 { tab.bounding_box(css("#map")).width.round() }

test "whatever the keyboard reaches on the map is shown, at the same zoom" {
  set_time_limit(3m)
  tab = open_zoomed()
  width = map_width_in(tab)
  tab.focus("Zoom out")
  while tab.count(css("#map :focus")) == 0 { tab.press("shift+tab") }
  for _ in 0..tab.count(css("#map [tabindex]")) {
    expect is_in_sight(tab, "#map :focus")
    tab.press("shift+tab")
  }

  expect map_width_in(tab) == width
}

test "the map follows a box that the arrow keys move, at the same zoom" {
  set_time_limit(3m)
  tab = open_zoomed()
  width = map_width_in(tab)
  tab.point_at(css("#map"), 560.0, 255.0)
  tab.pointer_down()
  tab.pointer_up()
  for key in ["down", "right", "up", "left"] {
    for _ in 0..12 {
      tab.press(key)
      expect is_in_sight(tab, "#rower-5")
    }
  }

  expect map_width_in(tab) == width and place_of(tab, 5) == "translate(630 255)"
}

test "the map stays still under a pointer that presses on a box at its edge" {
  tab = open_in_window(390, 800)
  before = tab.bounding_box(css("#map"))
  tab.point_at(css("#map"), 750.0, 560.0)
  tab.pointer_down()
  wait(1s)
  expect tab.is_focused(css("#rower-7")) and not is_in_frame(tab, "#rower-7")
  expect tab.bounding_box(css("#map")) == before
}

test "the keyboard doesn't shift a map that's all in view" {
  tab = open_in_window(1280, 800)
  before = tab.bounding_box(css("#map"))
  tab.press_in(css("#rower-1"), "up")
  expect place_of(tab, 1) == "translate(120 50)" and tab.bounding_box(css("#map")) == before
}

test "a big squad has room to spread, and a box that's brought back is on the map" {
  set_time_limit(2m)
  var sheet = sheet_of(16, List.filled_by(30, at => (16, at % 15 + 1, 100)))
  sheet.move_box(16, Spot { x: 500, y: 600 })
  tab = open_with(sheet)
  tab.resize(1280, 1000)
  carry(tab, "#rower-16", 1150.0, 950.0)
  tab.pointer_up()
  tab.press_in(css("#rower-16"), "right")
  expect place_of(tab, 16) == "translate(1170 950)"
  tab.press("enter")
  tab.press("delete")
  expect tab.attribute(css("#map"), "viewBox") == "0 0 1000 660"
  tab.reload()
  pick(tab, "Removed rowers…")
  tab.click("Bring back Rower 16")
  tab.click("Done")
  expect place_of(tab, 16) == "translate(1170 950)" and is_in_frame(tab, ".box")
}

test "a map that has grown is printed whole, and is no taller than the page" {
  var sheet = sheet_of(3, [(1, 2, 100)])
  sheet.move_box(2, Spot { x: 1500, y: 2500 })
  tab = open_with(sheet)
  (width, height) = each((720, 1040), (1040, 720))
  tab.resize(width, height)
  tab.set_printing(true)
  frame = tab.bounding_box(css(".frame"))
  expect is_in_frame(tab, ".box, .label") and frame.y + frame.height <= F64(height)
}
