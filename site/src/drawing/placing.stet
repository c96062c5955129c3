// Finds room on the map for a name box.
import ../rules/sheet { Sheet, Spot, furthest_spot }
import ./extent { Extent }
import ./geometry { Area, Point }
import ./layout { box_height, box_width }

// This leaves room for a box's handle.
const edge_gap = 14.0

// The nearest spot at which the whole box is on the map.
pub fn nearest_spot(point: Point, map: Area) -> Spot {
  box = Area { middle: point, width: box_width, height: box_height }
  middle = box.padded(edge_gap).kept_on(map).middle
  Spot {
    x: middle.x.round().to_int_clamped(0, furthest_spot),
    y: middle.y.round().to_int_clamped(0, furthest_spot),
  }
}

// New boxes go round a ring, where an arrow between any two is clear. Once that's full, they go in
// the widest gap.
pub fn free_spot(sheet: Sheet) -> Spot {
  // A box that took a removed rower's spot would hide hers when she came back.
  taken = sheet.spots.values() + sheet.removed.map((_, entry) => entry.spot)
  size = extent.for_squad(sheet.rowers.size + 1, sheet.races.size)
  on_ring = ring(size.area()).filter(spot => elbow_room(spot, taken) > box_height)
  choices = if on_ring.is_empty() { grid(size) } else { on_ring }
  choices.max_by(spot => elbow_room(spot, taken)) else panic("the grid has spots")
}

// The gap between a box here and the nearest other.
fn elbow_room(spot: Spot, taken: [Spot]) -> F64 {
  gaps = taken.map(other => {
    max(F64(other.x - spot.x).abs() - box_width, F64(other.y - spot.y).abs() - box_height)
  })

  gaps.min() else F64.infinity()
}

fn ring(map: Area) -> List<Spot> {
  List.filled_by(10, at => {
    angle = F64(at * 36).to_radians()
    (across, down) = (map.width / 2.0 - 90.0, map.height / 2.0 - 55.0)
    nearest_spot(map.middle.moved(across * angle.sin(), -down * angle.cos()), map)
  })
}

fn grid(size: Extent) -> List<Spot> {
  (columns, rows) = (size.width / 100 - 1, size.height / 50 - 1)
  List.filled_by(
    columns * rows,
    at => nearest_spot(
      Point { x: F64(100 + at % columns * 100), y: F64(55 + at / columns * 50) },
      size.area(),
    ),
  )
}
