// Has boxes trade places, so that the lines between them are short and seldom cross.
import ../rules/race { RowerId }
import ./geometry { Area, Point }
import ./layout { box_height, box_width }
import ./routes { Pair }

// A place for a box. A rower stays within her own band.
pub data Slot { at: Point, band: Int, rower: RowerId? }

// Each of these is as bad as a line that's so much longer.
const crossing_cost = 300.0
const under_box_cost = 700.0
const reserved_cost = 100_000.0

const most_rounds = 6

// A huge sheet is left partly tangled once this many lines and boxes have been compared, rather
// than keep the coach waiting.
const most_comparisons = 10_000_000

type Tangle {
  slots: List<Slot>,
  links: List<Pair>,
  reserved: List<Area>,
  points: Map<RowerId, Point>,
  comparisons: Int = 0,
}

// Boxes keep off the `reserved` areas if there are slots to spare.
pub fn untangled(slots: List<Slot>, links: List<Pair>, reserved: List<Area>) -> List<Slot> {
  points = Map.of_pairs(slots.filter_map(slot => (try slot.rower, slot.at)))
  var tangle = Tangle { slots, links, reserved, points }
  for _ in 0..most_rounds {
    for one in 0..slots.size {
      for other in 0..one {
        if tangle.comparisons > most_comparisons { return tangle.slots }
        if slots[one].band == slots[other].band { tangle.trade_if_better(one, other) }
      }
    }
  }

  tangle.slots
}

fn Tangle.trade_if_better(edit self, one: Int, other: Int) {
  before = @cost_of(one) + @cost_of(other)
  @trade(one, other)
  if @cost_of(one) + @cost_of(other) >= before - 1.0 { @trade(one, other) }
}

fn Tangle.trade(edit self, one: Int, other: Int) {
  (@slots[one].rower, @slots[other].rower) = copy (@slots[other].rower, @slots[one].rower)
  for position in [one, other] {
    if @slots[position].rower is some(rower) { @points[rower] = @slots[position].at }
  }
}

fn Tangle.cost_of(edit self, position: Int) -> F64 {
  Slot { at, rower: some(rower), .. } = copy @slots[position] else return 0.0
  hers = @links.filter(((one, other)) => one == rower or other == rower)
  @comparisons += (hers.size + 1) * (@links.size + @slots.size)
  box = Area { middle: at, width: box_width, height: box_height }
  F64(@reserved.count(area => area.overlap(box) > 0.0)) * reserved_cost
    + hers.sum(((one, other)) => @cost_of_line(@points[one], @points[other]))
}

fn Tangle.cost_of_line(self, from: Point, to: Point) -> F64 {
  crossings = @links.count(((one, other)) => do_cross(from, to, @points[one], @points[other]))
  boxes = @slots.count(slot => slot.at != from and slot.at != to and runs_under(from, to, slot.at))
  from.distance(to) + F64(crossings) * crossing_cost + F64(boxes) * under_box_cost
}

fn runs_under(from: Point, to: Point, box: Point) -> Bool {
  (right, down) = (box_width / 2.0, box_height / 2.0)
  do_cross(from, to, box.moved(-right, -down), box.moved(right, down))
    or do_cross(from, to, box.moved(-right, down), box.moved(right, -down))
}

// Two lines that only share an end don't cross.
fn do_cross(from: Point, to: Point, one: Point, other: Point) -> Bool {
  turn(from, to, one) * turn(from, to, other) < 0.0
    and turn(one, other, from) * turn(one, other, to) < 0.0
}

// Its sign says which side of the line the point is on.
fn turn(from: Point, to: Point, point: Point) -> F64 {
  (to.x - from.x) * (point.y - from.y) - (to.y - from.y) * (point.x - from.x)
}
