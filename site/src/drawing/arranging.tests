import random
import ../rules/helpers { put_on, sheet_of, swap, the_sixteen }
import ../rules/loops
import ../rules/pools
import ./layout { Layout, count_covered }

// A season of swaps between rowers who are picked at random, nearly all within a side. Each margin
// is off by up to a second, and one in ten by up to four.
pub fn season(seed: u64, rowers: Int, races: Int, is_sweep: Bool) -> Sheet {
  var rng = random.new(seed), sheet = sheet_of(rowers, [])
  if is_sweep { sheet.set_boat(:sweep) }
  for id in 1..=rowers { put_on(edit sheet, id, Side.all[id % 2]) }
  speeds = List.filled_by(rowers + 1, _ => rng.below(800))
  while sheet.races.size < races {
    (one, other) = (1 + rng.below(rowers), 1 + rng.below(rowers))
    is_across = sheet.side_of(one) != sheet.side_of(other)
    if one == other or (is_across and rng.below(10) > 0) { continue }
    error = (rng.below(201) - 100) * if rng.below(10) == 0 { 4 } else { 1 }
    _ = sheet.add_race(swap(one, other, speeds[one] - speeds[other] + error))
  }

  sheet
}

pub fn covered_on(sheet: Sheet) -> Int {
  layout = Layout(
    extent.of(sheet).area(),
    sheet.spots,
    sheet.races,
    proposed: pools.advise(sheet, Ranking(sheet)).filter_map(it => it.advice.pair()),
    stamped: loops.to_stamp(sheet.races, sheet.allowance),
  )

  count_covered(sheet.spots, layout)
}

// README.md gives the largest of these as the size that stays readable.
test "after arranging a season, nothing on the map covers anything else" {
  set_time_limit(2m)
  (rowers, races) = each((2, 4), (6, 24), (8, 20), (12, 16), (16, 30), (20, 5), (24, 48))
  var sheet = season(u64(each(0..8)), rowers, races, each(true, false))
  arrange(edit sheet)
  expect covered_on(sheet) == 0
}

test "however the sides are split, the boxes are on the map, none overlap, and the sides are apart" {
  set_time_limit(2m)
  (stroke, unset, bow) = (each(0, 1, 3, 4, 9, 40), each(0, 1, 3, 10), each(0, 2, 3, 8, 25))
  var sheet = sheet_of(stroke + unset + bow, [])
  sheet.set_boat(:sweep)
  for id in 1..=stroke + bow {
    put_on(edit sheet, id, if id <= bow { :bow } else { :stroke })
  }

  arrange(edit sheet)
  map = extent.for_squad(sheet.rowers.size, 0).area()
  expect covered_on(sheet) == 0
  for id, spot in sheet.spots {
    expect nearest_spot(geometry.point_at(spot), map) == spot
    if sheet.side_of(id) == :stroke {
      expect every other in 1..=bow { sheet.spots[other].x - spot.x > 168 }
    }
  }
}

test "arranging doesn't depend on where the boxes were, nor on a sculling sheet's sides" {
  var sided = the_sixteen(), plain = the_sixteen()
  for id in 1..=16 {
    put_on(edit plain, id, none)
    plain.move_box(id, Spot { x: 5000, y: 100 * id })
  }

  sided.set_boat(:sculling)
  plain.set_boat(:sculling)
  arrange(edit sided)
  arrange(edit plain)
  expect sided.spots == plain.spots
}

test "arranging keeps a removed rower's spot free, when there's one to spare" {
  var sheet = the_sixteen()
  arrange(edit sheet)
  id = each(1, 4, 11)
  sheet.remove_rower(id)
  arrange(edit sheet)
  expect sheet.spots.all((_, spot) => box_at(spot).overlap(box_at(sheet.removed[id].spot)) == 0.0)
}
