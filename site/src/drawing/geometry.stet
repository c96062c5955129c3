// Points, rectangles and curves, in the map's own units.
import ../rules/sheet { Spot }

pub data Point { x: F64, y: F64 }

pub fn point_at(spot: Spot) -> Point { Point { x: F64(spot.x), y: F64(spot.y) } }

pub fn Point.distance(self, other: Point) -> F64 { (other.x - @x).hypot(other.y - @y) }

pub fn Point.moved(self, right: F64, down: F64) -> Point { Point { x: @x + right, y: @y + down } }

pub fn Point.toward(self, other: Point, fraction: F64) -> Point {
  @moved((other.x - @x) * fraction, (other.y - @y) * fraction)
}

// A rectangle, given by its middle.
pub data Area { middle: Point, width: F64, height: F64 }

pub fn Area.kept_on(self, map: Area) -> Area {
  x = @middle.x.clamp(@width / 2.0, map.width - @width / 2.0)
  y = @middle.y.clamp(@height / 2.0, map.height - @height / 2.0)
  Area { ..self, middle: Point { x, y } }
}

pub fn Area.has(self, point: Point) -> Bool {
  (point.x - @middle.x).abs() <= @width / 2.0 and (point.y - @middle.y).abs() <= @height / 2.0
}

pub fn Area.padded(self, padding: F64) -> Area {
  Area { ..self, width: @width + 2.0 * padding, height: @height + 2.0 * padding }
}

// Roughly the area that two rectangles share.
pub fn Area.overlap(self, other: Area) -> F64 {
  across = (@width + other.width) / 2.0 - (@middle.x - other.middle.x).abs()
  down = (@height + other.height) / 2.0 - (@middle.y - other.middle.y).abs()
  max(across, 0.0) * max(down, 0.0)
}

// A quadratic Bézier curve.
pub data Curve { start: Point, control: Point, end: Point }

// The curve's middle is `bulge` to one side of the straight line.
pub fn Curve.new(start: Point, end: Point, bulge: F64) -> Curve {
  scale = 2.0 * bulge / max(start.distance(end), 1.0)
  control = start.toward(end, 0.5).moved((start.y - end.y) * scale, (end.x - start.x) * scale)
  Curve { start, control, end }
}

pub fn Curve.at(self, fraction: F64) -> Point { @blend(fraction, fraction) }

// De Casteljau's construction, with a fraction for each of its two rounds.
fn Curve.blend(self, first: F64, second: F64) -> Point {
  @start.toward(@control, first).toward(@control.toward(@end, first), second)
}

// This takes the curve for two straight lines, which is near enough.
pub fn Curve.passes_within(self, reach: F64, point: Point) -> Bool {
  middle = @at(0.5)
  is_near_segment(point, @start, middle, reach) or is_near_segment(point, middle, @end, reach)
}

fn is_near_segment(point: Point, from: Point, to: Point, reach: F64) -> Bool {
  (across, down) = (to.x - from.x, to.y - from.y)
  along = (point.x - from.x) * across + (point.y - from.y) * down
  nearest = from.toward(to, (along / max(across * across + down * down, 1.0)).clamp(0.0, 1.0))
  Area { middle: point, width: 2.0 * reach, height: 2.0 * reach }.has(nearest)
}

pub fn Curve.reversed(self) -> Curve { Curve { ..self, start: @end, end: @start } }

// The way that the curve is going when it ends, in degrees.
pub fn Curve.heading(self) -> F64 {
  (@end.y - @control.y).atan2(@end.x - @control.x).to_degrees()
}

// The part that's between the rectangles at its two ends.
pub fn Curve.between(self, first: Area, last: Area) -> Curve {
  (from, to) = (@exit_from(first), 1.0 - @reversed().exit_from(last))
  Curve { start: @at(from), control: @blend(from, to), end: @at(to) }
}

fn Curve.exit_from(self, area: Area) -> F64 {
  var inside = 0.0, outside = 0.49
  for _ in 0..12 {
    fraction = (inside + outside) / 2.0
    if area.has(@at(fraction)) { inside = fraction } else { outside = fraction }
  }

  outside
}

// The curve as SVG writes it.
pub fn Curve.path(self) -> Text {
  "M {@start.x} {@start.y} Q {@control.x} {@control.y} {@end.x} {@end.y}"
}
