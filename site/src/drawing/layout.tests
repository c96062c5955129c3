import random
import ../rules/helpers { sheet_of }
import ../rules/loops
import ../rules/sample
import ../rules/sheet { Sheet }
import ./extent

fn sheet_with(spots: [Spot], races: [(Int, Int, Int)]) -> Sheet {
  var drawn = sheet_of(spots.size, races)
  for at, spot in spots { drawn.move_box(at + 1, spot) }
  drawn
}

fn arrows(spots: [Spot], races: [(Int, Int, Int)]) -> List<Arrow> {
  drawn = sheet_with(spots, races)
  Layout(extent.of(drawn).area(), drawn.spots, drawn.races).arrows
}

const left = Spot { x: 100, y: 300 }
const right = Spot { x: 900, y: 300 }

test "an arrow runs from the edge of the winner's box to the edge of the loser's" {
  curve = arrows([left, right], [(1, 2, -100)])[0].line.curve
  expect curve.start.distance(Point { x: 812.0, y: 300.0 }) < 1.0
  expect curve.end.distance(Point { x: 188.0, y: 300.0 }) < 1.0
  expect curve.heading().abs() == 180.0
}

test "two arrows between one pair keep apart, whichever way they point" {
  drawn = arrows([left, right], [(1, 2, 100), (1, 2, each(100, -100))])
  expect drawn[0].line.curve.at(0.5).distance(drawn[1].line.curve.at(0.5)) > label_width
}

test "an arrow goes round a box that's in its way" {
  middle = Spot { x: 500, y: 300 }
  curve = arrows([left, right, middle], [(1, 2, 100)])[0].line.curve
  expect not box_at(middle).has(curve.at(F64(each(0..100)) / 100.0))
}

test "a race and its rerun keep apart as they go round a box" {
  spots = [Spot { x: 485, y: 47 }, Spot { x: 464, y: 407 }, Spot { x: 415, y: 256 }]
  drawn = arrows(spots, [(1, 2, 100), (1, 2, -100)])
  expect drawn[0].line.curve.at(0.5).distance(drawn[1].line.curve.at(0.5)) > head_room
}

// Eight boxes that don't touch.
fn scattered(seed: u64) -> List<Spot> {
  var rng = random.new(seed), spots = List<Spot>()
  while spots.size < 8 {
    spot = Spot { x: 100 + rng.below(800), y: 40 + rng.below(580) }
    if spots.all(other => box_at(other).overlap(box_at(spot)) == 0.0) { spots.push(spot) }
  }

  spots
}

test "wherever the boxes are, each race has a line of its own, from winner to loser" (seed: u64) {
  spots = scattered(seed)
  races = List.filled_by(each(2..=5), at => (1, 2, if at % 2 == 0 { 100 } else { -100 }))
  curves = arrows(spots, races).map(arrow => arrow.line.curve)
  for at, curve in curves {
    expect box_at(spots[at % 2]).padded(5.0).has(curve.start)
    expect box_at(spots[1 - at % 2]).padded(5.0).has(curve.end)
    expect curves[..at].all(other => other.at(0.5).distance(curve.at(0.5)) > 20.0)
  }
}

test "the labels of arrows that cross keep off the crossing, and off each other" {
  spots = [left, right, Spot { x: 500, y: 50 }, Spot { x: 500, y: 550 }]
  drawn = arrows(spots, [(1, 2, 100), (3, 4, 100)])
  expect drawn[0].line.label.distance(drawn[1].line.label) > label_height
  expect drawn.all(arrow => arrow.line.label.distance(Point { x: 500.0, y: 300.0 }) > label_height)
}

test "a short arrow's label doesn't hide its head" {
  line = arrows([left, Spot { x: 330, y: 300 }], [(1, 2, 100)])[0].line
  expect not Area { middle: line.label, width: label_width, height: label_height }.has(
    line.curve.end
  )
}

test "every label is on the map, even if the boxes are on top of each other" (
  one: Spot,
  other: Spot,
) {
  spots = [one, each(one, other)]
  for arrow in arrows(spots, [(1, 2, 100), (2, 1, 50), (1, 2, 0)]) {
    expect extent.of(sheet_with(spots, [])).area().has(arrow.line.label)
      and arrow.line.curve.heading().is_finite()
  }
}

test "the proposal joins its two rowers, and a stamp lands inside its loop, clear of the labels" {
  drawn = sample.squad()
  layout = Layout(
    extent.of(drawn).area(),
    drawn.spots,
    drawn.races,
    proposed: [(4, 5)],
    stamped: loops.to_stamp(drawn.races, 50),
  )
  curve = layout.proposals[0].curve
  expect box_at(drawn.spots[4]).padded(5.0).has(curve.start)
  expect box_at(drawn.spots[5]).padded(5.0).has(curve.end)

  // This is the middle of Freya, Hana and Carys.
  stamp = Area { middle: layout.stamps[0], width: stamp_width, height: stamp_height }
  expect stamp.has(Point { x: 623.0, y: 438.0 })
  expect layout.arrows.all(arrow => not stamp.has(arrow.line.label))
}

// How many pairs of boxes, margins, Race next labels and stamps cover one another.
pub fn count_covered(spots: Map<RowerId, Spot>, layout: Layout) -> Int {
  // These are the sizes that are drawn, and a stamp's is its bounding box at the greatest tilt.
  parts = spots.map((_, spot) => Area { middle: point_at(spot), width: 170.0, height: 48.0 })
    + layout.arrows.map(it => Area { middle: it.line.label, width: 66.0, height: 38.0 })
    + layout.proposals.map(it => Area { middle: it.label, width: 96.0, height: 26.0 })
    + layout.stamps.map(middle => Area { middle, width: 125.0, height: 81.0 })
  var covered = 0
  for at, part in parts {
    covered += parts[..at].count(other => other.overlap(part) > 0.0)
  }

  covered
}

test "a stamp that has no room in its loop goes further out, and covers nothing" {
  spots = List.filled_by(9, at => Spot { x: 250 + at % 3 * 250, y: 210 + at / 3 * 120 })
  drawn = sheet_with(spots, [(2, 5, 100), (5, 4, 100), (4, 2, 100), (5, 6, 100), (6, 2, 100)])
  stamped = loops.to_stamp(drawn.races, 50)
  layout =
    Layout(extent.smallest.area(), drawn.spots, drawn.races, proposed: [(5, 8)], stamped: stamped)
  expect stamped.size == 2 and count_covered(drawn.spots, layout) == 0
}

test "the margins between two boxes that nearly touch step aside, and cover nothing" {
  drawn = sheet_with([left, Spot { x: 290, y: 300 }], [(1, 2, 100)])
  layout = Layout(extent.smallest.area(), drawn.spots, drawn.races, proposed: [(1, 2)])
  expect count_covered(drawn.spots, layout) == 0
}
