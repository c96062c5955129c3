// A drag on the map. The sheet doesn't change until the drag ends, so one that's interrupted leaves
// no trace.
import browser
import page
import widgets/toasts
import ../drawing/geometry { Point, point_at }
import ../drawing/layout { box_at }
import ../drawing/placing { nearest_spot }
import ../rules/race { RaceNumber, RowerId }
import ../rules/sheet { Chosen, Spot }
import ../rules/wording
import ./choice
import ./desk
import ./forms
import ./results
import ./saving

pub type Grip =
  | paper
  | box(RowerId)
  | new_arrow(anchor: RowerId)
  | arrow_end(race: RaceNumber, held: RowerId, anchor: RowerId)

// `at` is in the window's pixels.
type Press { grip: Grip, pointer: Int, at: Point }

// These points are on the map. `at` is out of sight where the map is covered, or outside its frame.
type Drag { grip: Grip, start: Point, at: Point, is_in_sight: Bool }

// A press that moves less than this many pixels is a click.
const slack = 5.0

var pressed: Press? = none
var drag: Drag? = none

// This outlasts the drag, so that the click which the browser sends after it can be ignored.
var has_dragged = false

pub live grip = @drag?.grip

// A finger on bare paper may scroll the page, but one that holds something mustn't.
pub live is_holding = @pressed is some(down) and down.grip != :paper

// Where the boxes are drawn, including one that's in the hand.
pub live spots = {
  var shown = desk.current.spots
  if @drag is some(drag) and drag.grip is :box(id) and edit shown.get(id) is some(spot) {
    carried = point_at(spot).moved(drag.at.x - drag.start.x, drag.at.y - drag.start.y)
    spot = nearest_spot(carried, results.map_area)
  }

  shown
}

// The rower at the fixed end of an arrow that's in the hand.
live anchor: RowerId? = match @grip {
  some(:new_arrow(id)) | some(:arrow_end(_, _, id)) => id
  else => none
}

// The two ends of that arrow.
pub live loose_arrow = loose_ends()

// The rower whom it would join if it were let go now.
pub live target = if @loose_arrow is some((_, end)) and @drag?.is_in_sight == true {
  rower_under(end)
} else {
  none
}

fn loose_ends() -> (Point, Point)? { (point_at(try @spots.get(try @anchor)), (try @drag).at) }

// Later boxes are drawn over earlier ones, and the anchor's hides them as any other does.
fn rower_under(point: Point) -> RowerId? {
  topmost = desk.current.rowers.keys().last_where(id => box_at(@spots[id]).has(point))
  if topmost == @anchor { none } else { topmost }
}

pub fn press(held: Grip, event: PointerEvent) {
  // Otherwise the frame would take the press as the start of a pan.
  if held != :paper { event.stop_propagation() }
  cancel()
  @has_dragged = false
  if event.button == 0 {
    @pressed = Press { grip: held, pointer: event.id, at: on_screen(event) }
  }
}

pub fn move(event: PointerEvent) {
  down = @pressed else return
  is_dragging = @drag is not none or on_screen(event).distance(down.at) > slack
  if down.pointer != event.id or not @is_holding or not is_dragging { return }
  start = @drag?.start else on_map(down.at)
  pixel = on_screen(event)
  @drag = Drag { grip: down.grip, start, at: on_map(pixel), is_in_sight: shows_map(pixel) }
  @has_dragged = true
}

pub fn release(event: PointerEvent) {
  down = @pressed else return
  if down.pointer != event.id { return }
  if down.grip == :paper and on_screen(event).distance(down.at) <= slack { choice.clear() }

  // The page may have scrolled, or a notice come up, since the pointer last moved.
  if @loose_arrow is not none { move(event) }
  (held, landed, dropped_on) = copy (@grip, @spots, @target)
  cancel()
  match (held, dropped_on) {
    (some(:box(id)), _) => desk.change(it => it.move_box(id, landed.get(id) else return))
    (some(:new_arrow(from)), some(to)) => forms.record_race(from, to)
    (some(:arrow_end(number, from, _)), some(to)) if from != to =>
      reconnect(number, from, desk.current.chosen(to))
    else => {}
  }
}

pub fn cancel() {
  @pressed = none
  @drag = none
}

// Whether the click that has just come is a real one, and not the end of a drag.
pub fn take_click() -> Bool { not replace(edit @has_dragged, false) }

fn reconnect(number: RaceNumber, from: RowerId, to: Chosen) {
  // Catching up ends the choice if another tab has put a different race under this number.
  saving.catch_up()
  if not choice.marked_races.has(number) { return }
  desk.change(it => it.reconnect(number, from, to)) catch refusal {
    toasts.show(refusal.message, kind: :error)
    return
  }

  result = wording.result(desk.current, desk.current.races[number].outcome())
  desk.offer_undo("Race {number} now says that {result}.")
}

fn on_screen(event: PointerEvent) -> Point { Point { x: event.client_x, y: event.client_y } }

fn shows_map(pixel: Point) -> Bool {
  document.element_from_point(pixel.x, pixel.y)?.closest("#map") is not none
}

// The map is measured each time, since it may have been zoomed or scrolled.
fn on_map(pixel: Point) -> Point {
  frame = page.rect("#map") else panic("the map is always drawn")
  scale = results.map_area.width / frame.width
  Point { x: (pixel.x - frame.x) * scale, y: (pixel.y - frame.y) * scale }
}
