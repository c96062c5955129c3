// Finds room on the map for a name box.
import ../rules/sheet { Spot, map_height, map_width }
import ./geometry { Area, Point, whole_map }
import ./layout { box_height, box_width }

// This leaves room for a box's handle.
const edge_gap = 14.0

// The nearest spot at which the whole box is on the map.
pub fn nearest_spot(point: Point) -> Spot {
  box = Area { middle: point, width: box_width, height: box_height }
  middle = box.padded(edge_gap).kept_on_map().middle
  Spot {
    x: middle.x.round().to_int_clamped(0, map_width),
    y: middle.y.round().to_int_clamped(0, map_height),
  }
}

// New boxes go round a ring, where an arrow between any two is clear. Once that's full, they go in
// the widest gap.
pub fn free_spot(taken: [Spot]) -> Spot {
  on_ring = ring().filter(spot => elbow_room(spot, taken) > box_height)
  choices = if on_ring.is_empty() { grid() } else { on_ring }
  choices.max_by(spot => elbow_room(spot, taken)) else panic("the grid has spots")
}

// The gap between a box here and the nearest other.
fn elbow_room(spot: Spot, taken: [Spot]) -> F64 {
  gaps = taken.map(other => {
    max(F64(other.x - spot.x).abs() - box_width, F64(other.y - spot.y).abs() - box_height)
  })

  gaps.min() else F64.infinity()
}

fn ring() -> List<Spot> {
  List.filled_by(10, at => {
    angle = F64(at * 36).to_radians()
    nearest_spot(whole_map.middle.moved(410.0 * angle.sin(), -275.0 * angle.cos()))
  })
}

fn grid() -> List<Spot> {
  List.filled_by(9 * 12, at => nearest_spot(Point {
    x: F64(100 + at % 9 * 100),
    y: F64(55 + at / 9 * 50),
  }))
}
