// The way that each line takes from one box to another.
import ../rules/race { RowerId }
import ./geometry { Area, Curve }

pub type Pair = (RowerId, RowerId)

// How far apart two lines between the same pair are.
const lane_width = 80.0
const detours = [0.0, 30.0, -30.0, 60.0, -60.0, 110.0, -110.0, 170.0, -170.0]

// A curve for each pair, from the edge of the first one's box to the edge of the second's.
pub fn joining(pairs: [Pair], boxes: Map<RowerId, Area>, map: Area) -> List<Curve> {
  var curves = List<Curve>(), bulges = Map<Pair, List<F64>>()
  for at, (from, to) in pairs {
    // Lanes are counted from the same side whichever way an arrow points.
    (low, high) = (min(from, to), max(from, to))
    edit taken = bulges.get_or_insert((low, high), [])
    curve = route(map, boxes, low, high, lane_of(pairs, at), edit taken)
    curves.push(if from < to { curve } else { curve.reversed() })
  }

  curves
}

// Lines between the same two rowers are spread evenly on either side of lane 0.
fn lane_of(pairs: [Pair], position: Int) -> F64 {
  (one, other) = pairs[position]
  same = [(one, other), (other, one)]
  earlier = pairs[..position].count(pair => same.has(pair))
  later = pairs[position + 1..].count(pair => same.has(pair))
  F64(earlier - later) / 2.0
}

// A line bends round other boxes if it can, since one that ran under a box would seem to join it.
// It keeps off the bulges that the pair's earlier lines have `taken`. Their lanes are lower, so its
// own furthest detour is always free.
fn route(
  map: Area,
  boxes: Map<RowerId, Area>,
  from: RowerId,
  to: RowerId,
  lane: F64,
  edit taken: List<F64>,
) -> Curve {
  (first, last) = (boxes[from], boxes[to])
  others =
    boxes.filter_map((id, box) => if id == from or id == to { none } else { box.padded(6.0) })
  free = detours
    .map(detour => lane * lane_width + detour)
    .filter(it => taken.all(other => (it - other).abs() > lane_width / 2.0))
  clear = free.first_where(it => is_clear(Curve(first.middle, last.middle, it), others, map))
  bulge = clear else free[0]
  taken.push(bulge)
  Curve(first.middle, last.middle, bulge).between(first, last)
}

fn is_clear(curve: Curve, boxes: [Area], map: Area) -> Bool {
  for sample in 1..20 {
    point = curve.at(F64(sample) / 20.0)
    if not map.has(point) or boxes.any(box => box.has(point)) { return false }
  }

  true
}
