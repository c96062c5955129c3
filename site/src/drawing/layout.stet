// Decides where things go on the map. The coach places the boxes, and the rest keeps out of their
// way.
import ../rules/race { Outcome, Race, RaceNumber, RowerId }
import ../rules/sheet { Spot }
import ./geometry { Area, Curve, Point, point_at }

pub const box_width = 168.0
pub const box_height = 46.0
pub const label_width = 76.0
pub const label_height = 38.0

// How far apart two arrows between the same pair are.
const lane_width = 80.0

pub fn box_at(spot: Spot) -> Area {
  Area { middle: point_at(spot), width: box_width, height: box_height }
}

pub data Line { curve: Curve, label: Point }

// The line runs from the winner to the loser.
pub data Arrow { key number: RaceNumber, outcome: Outcome, is_set_aside: Bool, line: Line }

pub type Layout {
  pub readonly arrows: List<Arrow> = [],
  boxes: Map<RowerId, Area>,
  taken: List<Area>,
}

pub fn Layout.new(spots: Map<RowerId, Spot>, races: Map<RaceNumber, Race>) -> Layout {
  boxes = Map.of_pairs(spots.map((id, spot) => (id, box_at(spot).padded(4.0))))
  var layout = Layout { boxes, taken: boxes.values() }
  for number, race in races {
    meetings =
      races.filter((_, other) => other.involves(race.first) and other.involves(race.second))
    lane = F64(meetings.count((other, _) => other < number)) - F64(meetings.size - 1) / 2.0
    outcome = race.outcome()
    line = layout.add_line(outcome.winner, outcome.loser, lane)
    layout.arrows.push(Arrow { number, outcome, is_set_aside: race.is_set_aside, line })
  }

  layout
}

fn Layout.add_line(edit self, from: RowerId, to: RowerId, lane: F64) -> Line {
  // Lanes are counted from the same side whichever way an arrow points.
  curve = if from < to { @route(from, to, lane) } else { @route(to, from, lane).reversed() }
  choices = [0.5, 0.38, 0.62, 0.26, 0.74].map(fraction => curve.at(fraction))
  Line { curve, label: @take_clearest(choices, label_width, label_height) }
}

// A line bends round other boxes if it can, since one that ran under a box would seem to join it.
fn Layout.route(self, from: RowerId, to: RowerId, lane: F64) -> Curve {
  (first, last) = (@boxes[from], @boxes[to])
  others =
    @boxes.filter_map((id, box) => if id == from or id == to { none } else { box.padded(6.0) })
  curves = [0.0, 30.0, -30.0, 60.0, -60.0, 110.0, -110.0].map(detour => {
    Curve(first.middle, last.middle, lane * lane_width + detour)
  })

  (curves.first_where(curve => is_clear(curve, others)) else curves[0]).between(first, last)
}

fn is_clear(curve: Curve, boxes: [Area]) -> Bool {
  for sample in 1..20 {
    point = curve.at(F64(sample) / 20.0)
    if not whole_map.has(point) or boxes.any(box => box.has(point)) { return false }
  }

  true
}

pub const whole_map = Area {
  middle: Point { x: F64(sheet.map_width) / 2.0, y: F64(sheet.map_height) / 2.0 },
  width: F64(sheet.map_width),
  height: F64(sheet.map_height),
}

// Takes the first of the choices that covers the least of what's there already.
fn Layout.take_clearest(edit self, choices: [Point], width: F64, height: F64) -> Point {
  areas = choices.map(middle => kept_on_map(Area { middle, width, height }))
  best = areas.min_by(area => @taken.sum(other => area.overlap(other))) else panic("no choices")
  @taken.push(best)
  best.middle
}

pub fn kept_on_map(area: Area) -> Area {
  x = area.middle.x.clamp(area.width / 2.0, whole_map.width - area.width / 2.0)
  y = area.middle.y.clamp(area.height / 2.0, whole_map.height - area.height / 2.0)
  Area { ..area, middle: Point { x, y } }
}
