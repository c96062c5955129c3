// Decides where things go on the map. The coach places the boxes, and the rest keeps out of their
// way.
import ../rules/chains { Chain }
import ../rules/race { Outcome, Race, RaceNumber, RowerId }
import ../rules/sheet { Spot }
import ./geometry { Area, Curve, Point, point_at }
import ./routes { Pair }

pub const box_width = 168.0
pub const box_height = 46.0
pub const label_width = 66.0
pub const label_height = 38.0
pub const proposal_width = 96.0
pub const proposal_height = 26.0
const head_room = 28.0

// These allow for a stamp's greatest tilt.
const stamp_width = 126.0
const stamp_height = 82.0

const sidesteps: List<(F64, F64)> = [
  (0.0, 0.0), (0.0, -22.0), (0.0, 22.0), (36.0, 0.0), (-36.0, 0.0), (0.0, -44.0), (0.0, 44.0),
  (72.0, 0.0), (-72.0, 0.0),
]

// A label where two lines cross could be either's, which is as bad as covering this much of a box.
const crossing_cost = 200.0

pub fn box_at(spot: Spot) -> Area {
  Area { middle: point_at(spot), width: box_width, height: box_height }
}

pub data Line { curve: Curve, label: Point }

// The line runs from the winner to the loser.
pub data Arrow { key number: RaceNumber, outcome: Outcome, is_set_aside: Bool, line: Line }

pub type Layout {
  pub readonly arrows: List<Arrow> = [],
  pub readonly proposals: List<Line> = [],
  pub readonly stamps: List<Point> = [],
  // There's one for each race, and then one for each proposal.
  curves: List<Curve>,
  taken: List<Area>,
  map: Area,
}

pub fn Layout.new(
  map: Area,
  spots: Map<RowerId, Spot>,
  races: Map<RaceNumber, Race>,
  proposed: List<Pair> = [],
  stamped: List<Chain> = [],
) -> Layout {
  boxes = Map.of_pairs(spots.map((id, spot) => (id, box_at(spot).padded(4.0))))
  raced = races.map((_, race) => (race.outcome().winner, race.outcome().loser))
  curves = routes.joining(raced + proposed, boxes, map)
  heads = curves.map(curve => Area { middle: curve.end, width: head_room, height: head_room })

  var layout = Layout { curves, taken: boxes.values() + heads, map }
  for number, race in races {
    line = layout.add_label(layout.arrows.size, label_width, label_height)
    layout.arrows.push(Arrow {
      number,
      outcome: race.outcome(),
      is_set_aside: race.is_set_aside,
      line,
    })
  }

  for at in 0..proposed.size {
    line = layout.add_label(races.size + at, proposal_width, proposal_height)
    layout.proposals.push(line)
  }

  for round in stamped { layout.add_stamp(round.races()) }
  layout
}

// A label goes on its line, as near the middle as it can, or beside a line that's too short for it.
fn Layout.add_label(edit self, position: Int, width: F64, height: F64) -> Line {
  curve = @curves[position]
  along = [0.5, 0.4, 0.6, 0.3, 0.7, 0.2, 0.8].map(fraction => curve.at(fraction))
  beside = [(0.0, -28.0), (0.0, 28.0), (40.0, 0.0), (-40.0, 0.0)].map(
    ((right, down)) => along[0].moved(right, down)
  )
  is_short = curve.start.distance(curve.end) < width + head_room
  choices = if is_short { along + beside } else { along }
  Line { curve, label: @take_clearest(choices, width, height, () => all_round(curve)) }
}

// Places all along a line, then to either side of it, and then anywhere near.
fn all_round(curve: Curve) -> List<Point> {
  along = List.filled_by(17, at => curve.at(0.1 + 0.05 * F64(at)))
  nearest_first = along.sorted_by(point => point.distance(curve.at(0.5)))
  sidesteps.flat_map(((right, down)) => nearest_first.map(point => point.moved(right, down)))
    + spiral(curve.at(0.5), 100)
}

// A stamp goes in the middle of its loop, or else at the first clear place on a spiral from there.
fn Layout.add_stamp(edit self, races: [RaceNumber]) {
  labels = @arrows.filter(arrow => races.has(arrow.number)).map(arrow => arrow.line.label)
  middle = Point {
    x: labels.sum(it => it.x) / F64(labels.size),
    y: labels.sum(it => it.y) / F64(labels.size),
  }

  place = @take_clearest(spiral(middle, 40), stamp_width, stamp_height, () => spiral(middle, 1000))
  @stamps.push(place)
}

fn spiral(middle: Point, points: Int) -> List<Point> {
  List.filled_by(points, turn => {
    (radius, angle) = (20.0 * F64(turn).sqrt(), 2.4 * F64(turn))
    middle.moved(radius * angle.cos(), radius * angle.sin())
  })
}

// Takes the first of the choices that covers the least of what's there already. If even that covers
// something, it takes the first of the `further` ones that doesn't, if there is one.
fn Layout.take_clearest(
  edit self,
  choices: [Point],
  width: F64,
  height: F64,
  further: fn() -> List<Point>,
) -> Point {
  areas = choices.map(middle => Area { middle, width, height }.kept_on(@map))
  var best = areas.min_by(area => @clutter_under(area)) else panic("there's always a choice")
  if not @is_free(best) {
    others = further().map(middle => Area { middle, width, height }.kept_on(@map))
    if others.first_where(area => @is_free(area)) is some(free) { best = free }
  }

  @taken.push(best)
  best.middle
}

fn Layout.is_free(self, area: Area) -> Bool { @taken.all(other => area.overlap(other) == 0.0) }

fn Layout.clutter_under(self, area: Area) -> F64 {
  lines = @curves.count(curve => curve.passes_within(0.8 * area.height, area.middle))
  @taken.sum(other => area.overlap(other)) + F64(max(lines - 1, 0)) * crossing_cost
}
