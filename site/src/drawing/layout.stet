// Decides where things go on the map. The coach places the boxes, and the rest keeps out of their
// way.
import ../rules/chains { Chain }
import ../rules/race { Outcome, Race, RaceNumber, RowerId }
import ../rules/sheet { Spot }
import ./geometry { Area, Curve, Point, point_at }

pub const box_width = 168.0
pub const box_height = 46.0
pub const label_width = 76.0
pub const label_height = 38.0
const stamp_width = 116.0
const stamp_height = 62.0

// How far apart two arrows between the same pair are.
const lane_width = 80.0

pub fn box_at(spot: Spot) -> Area {
  Area { middle: point_at(spot), width: box_width, height: box_height }
}

pub type Pair = (RowerId, RowerId)
pub data Line { curve: Curve, label: Point }

// The line runs from the winner to the loser.
pub data Arrow { key number: RaceNumber, outcome: Outcome, is_set_aside: Bool, line: Line }

pub type Layout {
  pub readonly arrows: List<Arrow> = [],
  pub readonly proposal: Line? = none,
  pub readonly stamps: List<Point> = [],
  boxes: Map<RowerId, Area>,
  taken: List<Area>,
}

pub fn Layout.new(
  spots: Map<RowerId, Spot>,
  races: Map<RaceNumber, Race>,
  proposed: Pair? = none,
  stamped: List<Chain> = [],
) -> Layout {
  boxes = Map.of_pairs(spots.map((id, spot) => (id, box_at(spot).padded(4.0))))
  var layout = Layout { boxes, taken: boxes.values() }
  var pairs = races.map((_, race) => (race.first, race.second))
  if proposed is some(pair) { pairs.push(pair) }

  for number, race in races {
    outcome = race.outcome()
    line = layout.add_line(outcome.winner, outcome.loser, lane_of(pairs, layout.arrows.size))
    layout.arrows.push(Arrow { number, outcome, is_set_aside: race.is_set_aside, line })
  }

  if proposed is some((one, other)) {
    layout.proposal = layout.add_line(one, other, lane_of(pairs, races.size))
  }

  for round in stamped { layout.add_stamp(round.races()) }
  layout
}

// Lines between the same two rowers are spread evenly on either side of lane 0.
fn lane_of(pairs: [Pair], position: Int) -> F64 {
  (one, other) = pairs[position]
  same = [(one, other), (other, one)]
  F64(pairs[..position].count(pair => same.has(pair)))
    - F64(pairs.count(pair => same.has(pair)) - 1) / 2.0
}

// A stamp goes in the middle of its loop, or else at the first clear place on a spiral from there.
fn Layout.add_stamp(edit self, races: [RaceNumber]) {
  labels = @arrows.filter(arrow => races.has(arrow.number)).map(arrow => arrow.line.label)
  middle = Point {
    x: labels.sum(it => it.x) / F64(labels.size),
    y: labels.sum(it => it.y) / F64(labels.size),
  }

  spiral = List.filled_by(40, turn => {
    (radius, angle) = (20.0 * F64(turn).sqrt(), 2.4 * F64(turn))
    middle.moved(radius * angle.cos(), radius * angle.sin())
  })

  place = @take_clearest(spiral, stamp_width, stamp_height)
  @stamps.push(place)
}

fn Layout.add_line(edit self, from: RowerId, to: RowerId, lane: F64) -> Line {
  // Lanes are counted from the same side whichever way an arrow points.
  curve = if from < to { @route(from, to, lane) } else { @route(to, from, lane).reversed() }
  choices = [0.5, 0.38, 0.62, 0.26, 0.74].map(fraction => curve.at(fraction))
  Line { curve, label: @take_clearest(choices, label_width, label_height) }
}

// A line bends round other boxes if it can, since one that ran under a box would seem to join it.
fn Layout.route(self, from: RowerId, to: RowerId, lane: F64) -> Curve {
  (first, last) = (@boxes[from], @boxes[to])
  others =
    @boxes.filter_map((id, box) => if id == from or id == to { none } else { box.padded(6.0) })
  curves = [0.0, 30.0, -30.0, 60.0, -60.0, 110.0, -110.0].map(detour => {
    Curve(first.middle, last.middle, lane * lane_width + detour)
  })

  (curves.first_where(curve => is_clear(curve, others)) else curves[0]).between(first, last)
}

fn is_clear(curve: Curve, boxes: [Area]) -> Bool {
  for sample in 1..20 {
    point = curve.at(F64(sample) / 20.0)
    if not whole_map.has(point) or boxes.any(box => box.has(point)) { return false }
  }

  true
}

pub const whole_map = Area {
  middle: Point { x: F64(sheet.map_width) / 2.0, y: F64(sheet.map_height) / 2.0 },
  width: F64(sheet.map_width),
  height: F64(sheet.map_height),
}

// Takes the first of the choices that covers the least of what's there already.
fn Layout.take_clearest(edit self, choices: [Point], width: F64, height: F64) -> Point {
  areas = choices.map(middle => kept_on_map(Area { middle, width, height }))
  best = areas.min_by(area => @taken.sum(other => area.overlap(other))) else panic("no choices")
  @taken.push(best)
  best.middle
}

pub fn kept_on_map(area: Area) -> Area {
  x = area.middle.x.clamp(area.width / 2.0, whole_map.width - area.width / 2.0)
  y = area.middle.y.clamp(area.height / 2.0, whole_map.height - area.height / 2.0)
  Area { ..area, middle: Point { x, y } }
}
