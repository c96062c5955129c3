// How large the map is. That follows from the sheet and isn't saved, so no box can be left off it.
import ../rules/sheet { Sheet, Spot }
import ./geometry { Area, Point }

pub data Extent { width: Int, height: Int }

pub const smallest = Extent { width: 1000, height: 660 }

// It grows down faster than across, since it's printed on an upright page.
const step_across = 100
const step_down = 140

// From the middle of a box to the far side of its handle.
const reach_across = 98
const reach_down = 37

// The area that each rower and each race needs, with its share of the stamps. A map may fall a
// little short of their sum, which keeps the sample on the smallest.
const area_per_rower = 45_000
const area_per_race = 30_000
const tolerated = 240_000

fn after(steps: Int) -> Extent {
  Extent {
    width: smallest.width + steps * step_across,
    height: smallest.height + steps * step_down,
  }
}

fn Extent.size(self) -> Int { @width * @height }

// The room that so many rowers and races need, wherever their boxes are now.
pub fn for_squad(rowers: Int, races: Int) -> Extent { after(steps_for_squad(rowers, races)) }

fn steps_for_squad(rowers: Int, races: Int) -> Int {
  needed = rowers * area_per_rower + races * area_per_race - tolerated
  var steps = 0
  while after(steps).size() < needed { steps += 1 }
  steps
}

fn steps_to_hold(spot: Spot) -> Int {
  across = (spot.x + reach_across - smallest.width).ceil_div(step_across)
  down = (spot.y + reach_down - smallest.height).ceil_div(step_down)
  max(across, down)
}

pub fn of(sheet: Sheet) -> Extent {
  // No box is over the right edge or the bottom one, including one that has just been brought back.
  claim every _, spot in sheet.spots {
    spot.x + 84 <= result.width and spot.y + 23 <= result.height
  }

  var steps = steps_for_squad(sheet.rowers.size, sheet.races.size)
  for _, spot in sheet.spots { steps = max(steps, steps_to_hold(spot)) }
  after(steps)
}

pub fn Extent.area(self) -> Area {
  (width, height) = (F64(@width), F64(@height))
  Area { middle: Point { x: width / 2.0, y: height / 2.0 }, width, height }
}
