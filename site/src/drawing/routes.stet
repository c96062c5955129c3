// The way that each line takes from one box to another.
import ../rules/race { RowerId }
import ./geometry { Area, Curve, whole_map }

pub type Pair = (RowerId, RowerId)

// How far apart two lines between the same pair are.
const lane_width = 80.0
const detours = [0.0, 30.0, -30.0, 60.0, -60.0, 110.0, -110.0]

// A curve for each pair, from the edge of the first one's box to the edge of the second's.
pub fn joining(pairs: [Pair], boxes: Map<RowerId, Area>) -> List<Curve> {
  List.filled_by(pairs.size, at => {
    (from, to) = pairs[at]

    // Lanes are counted from the same side whichever way an arrow points.
    curve = route(boxes, min(from, to), max(from, to), lane_of(pairs, at))
    if from < to { curve } else { curve.reversed() }
  })
}

// Lines between the same two rowers are spread evenly on either side of lane 0.
fn lane_of(pairs: [Pair], position: Int) -> F64 {
  (one, other) = pairs[position]
  same = [(one, other), (other, one)]
  earlier = pairs[..position].count(pair => same.has(pair))
  later = pairs[position + 1..].count(pair => same.has(pair))
  F64(earlier - later) / 2.0
}

// A line bends round other boxes if it can, since one that ran under a box would seem to join it.
fn route(boxes: Map<RowerId, Area>, from: RowerId, to: RowerId, lane: F64) -> Curve {
  (first, last) = (boxes[from], boxes[to])
  others =
    boxes.filter_map((id, box) => if id == from or id == to { none } else { box.padded(6.0) })
  curves = detours.map(detour => Curve(first.middle, last.middle, lane * lane_width + detour))
  (curves.first_where(curve => is_clear(curve, others)) else curves[0]).between(first, last)
}

fn is_clear(curve: Curve, boxes: [Area]) -> Bool {
  for sample in 1..20 {
    point = curve.at(F64(sample) / 20.0)
    if not whole_map.has(point) or boxes.any(box => box.has(point)) { return false }
  }

  true
}
