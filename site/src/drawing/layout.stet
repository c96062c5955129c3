// Decides where things go on the map. The coach places the boxes, and the rest keeps out of their
// way.
import ../rules/chains { Chain }
import ../rules/race { Outcome, Race, RaceNumber, RowerId }
import ../rules/sheet { Spot }
import ./geometry { Area, Curve, Point, point_at }
import ./routes { Pair }

pub const box_width = 168.0
pub const box_height = 46.0
pub const label_width = 66.0
pub const label_height = 38.0
const stamp_width = 116.0
const stamp_height = 62.0
const head_room = 28.0

// A label where two lines cross could be either's, which is as bad as covering this much of a box.
const crossing_cost = 200.0

pub fn box_at(spot: Spot) -> Area {
  Area { middle: point_at(spot), width: box_width, height: box_height }
}

pub data Line { curve: Curve, label: Point }

// The line runs from the winner to the loser.
pub data Arrow { key number: RaceNumber, outcome: Outcome, is_set_aside: Bool, line: Line }

pub type Layout {
  pub readonly arrows: List<Arrow> = [],
  pub readonly proposals: List<Line> = [],
  pub readonly stamps: List<Point> = [],
  // There's one for each race, and then one for each proposal.
  curves: List<Curve>,
  taken: List<Area>,
  map: Area,
}

pub fn Layout.new(
  map: Area,
  spots: Map<RowerId, Spot>,
  races: Map<RaceNumber, Race>,
  proposed: List<Pair> = [],
  stamped: List<Chain> = [],
) -> Layout {
  boxes = Map.of_pairs(spots.map((id, spot) => (id, box_at(spot).padded(4.0))))
  raced = races.map((_, race) => (race.outcome().winner, race.outcome().loser))
  curves = routes.joining(raced + proposed, boxes, map)
  heads = curves.map(curve => Area { middle: curve.end, width: head_room, height: head_room })

  var layout = Layout { curves, taken: boxes.values() + heads, map }
  for number, race in races {
    line = layout.add_label(layout.arrows.size)
    layout.arrows.push(Arrow {
      number,
      outcome: race.outcome(),
      is_set_aside: race.is_set_aside,
      line,
    })
  }

  for at in 0..proposed.size {
    line = layout.add_label(races.size + at)
    layout.proposals.push(line)
  }

  for round in stamped { layout.add_stamp(round.races()) }
  layout
}

// A label goes on its line, as near the middle as it can, or beside a line that's too short for it.
fn Layout.add_label(edit self, position: Int) -> Line {
  curve = @curves[position]
  along = [0.5, 0.4, 0.6, 0.3, 0.7, 0.2, 0.8].map(fraction => curve.at(fraction))
  beside = [(0.0, -28.0), (0.0, 28.0), (40.0, 0.0), (-40.0, 0.0)].map(
    ((right, down)) => along[0].moved(right, down)
  )
  is_short = curve.start.distance(curve.end) < label_width + head_room
  Line {
    curve,
    label: @take_clearest(if is_short { along + beside } else { along }, label_width, label_height),
  }
}

// A stamp goes in the middle of its loop, or else at the first clear place on a spiral from there.
fn Layout.add_stamp(edit self, races: [RaceNumber]) {
  labels = @arrows.filter(arrow => races.has(arrow.number)).map(arrow => arrow.line.label)
  middle = Point {
    x: labels.sum(it => it.x) / F64(labels.size),
    y: labels.sum(it => it.y) / F64(labels.size),
  }

  spiral = List.filled_by(40, turn => {
    (radius, angle) = (20.0 * F64(turn).sqrt(), 2.4 * F64(turn))
    middle.moved(radius * angle.cos(), radius * angle.sin())
  })

  place = @take_clearest(spiral, stamp_width, stamp_height)
  @stamps.push(place)
}

// Takes the first of the choices that covers the least of what's there already.
fn Layout.take_clearest(edit self, choices: [Point], width: F64, height: F64) -> Point {
  areas = choices.map(middle => Area { middle, width, height }.kept_on(@map))
  best = areas.min_by(area => @clutter_under(area)) else panic("there's always a choice")
  @taken.push(best)
  best.middle
}

fn Layout.clutter_under(self, area: Area) -> F64 {
  lines = @curves.count(curve => curve.passes_within(0.8 * area.height, area.middle))
  @taken.sum(other => area.overlap(other)) + F64(max(lines - 1, 0)) * crossing_cost
}
