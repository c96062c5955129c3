import ./race { Piece, Race, RowerId }
import ./sheet { Rower, Sheet, Side, Spot }

// A race that `first` wins by `margin`, or loses if that's negative.
pub fn swap(first: RowerId, second: RowerId, margin: Int) -> Race {
  Race {
    first,
    second,
    before: Piece { boat_a: 20000, boat_b: 20150 + margin },
    after: Piece { boat_a: 20300, boat_b: 20450 },
  }
}

// A sheet of rowers who are numbered from 1, with a race for each (first, second, margin).
pub fn sheet_of(rowers: Int, races: [(RowerId, RowerId, Int)]) -> Sheet {
  var sheet = Sheet()
  for at in 0..rowers {
    spot = Spot { x: 100 + at % 5 * 200, y: 50 + at / 5 * 70 }
    _ = sheet.add_rower(Rower { name: "Rower {at + 1}" }, spot)
  }

  for (first, second, margin) in races { _ = sheet.add_race(swap(first, second, margin)) }
  sheet
}

// The same, with a rower for each name.
pub fn sheet_named(names: [Str], races: [(RowerId, RowerId, Int)]) -> Sheet {
  var sheet = sheet_of(names.size, races)
  for at, name in names {
    sheet.amend_rower(at + 1, copy sheet.rowers[at + 1], Rower { name })
  }

  sheet
}

pub fn put_on(edit sheet: Sheet, id: RowerId, side: Side?) {
  seen = copy sheet.rowers[id]
  sheet.amend_rower(id, seen, Rower { ..seen, side })
}

// A sweep four, with Ada, Bea and Cat on stroke side, and Dot, Eve and Fay on bow side.
pub fn the_six() -> Sheet {
  var sheet = Sheet()
  sheet.set_boat(:sweep)
  for at, name in ["Ada", "Bea", "Cat", "Dot", "Eve", "Fay"] {
    spot = Spot { x: 150 + at % 3 * 350, y: 150 + at / 3 * 300 }
    _ = sheet.add_rower(Rower { name, side: if at < 3 { :stroke } else { :bow } }, spot)
  }

  for race in [swap(1, 2, 200), swap(2, 3, 100), swap(4, 5, 300), swap(5, 6, 40)] {
    _ = sheet.add_race(race)
  }

  sheet
}

// A sweep eight from eight a side, with every box on one spot. Each rower beat the next by 1.0 s
// and the next but one by 2.0 s, except that the third beat the fourth by 4.0 s.
pub fn the_sixteen() -> Sheet {
  var sheet = sheet_of(16, [])
  sheet.set_places(8)
  sheet.set_boat(:sweep)
  for id in 1..=16 {
    rank = (id - 1) % 8 + 1
    put_on(edit sheet, id, if id <= 8 { :stroke } else { :bow })
    sheet.move_box(id, Spot { x: 500, y: 300 })
    if rank < 8 {
      _ = sheet.add_race(swap(id, id + 1, if rank == 3 { 400 } else { 100 }))
    }

    if rank < 7 { _ = sheet.add_race(swap(id, id + 2, 200)) }
  }

  sheet
}

// With so few rowers, generated races often repeat a pair or close a loop.
pub const small_squad = 6
type SmallId = Int where 1 <= it <= small_squad
type SmallMargin = Int where -400 <= it <= 400
pub data Drawn { first: SmallId, second: SmallId, margin: SmallMargin, is_set_aside: Bool }

// The slow models try every path, so a generated sheet has at most 14 races that count.
pub fn generated_sheet(drawn: [Drawn]) -> Sheet {
  var sheet = sheet_of(small_squad, [])
  for race in drawn {
    if sheet.races.count((_, other) => not other.is_set_aside) == 14 { break }
    if race.first == race.second { continue }
    number = sheet.add_race(swap(race.first, race.second, race.margin))
    sheet.set_aside(number, race.is_set_aside)
  }

  sheet
}

pub data Route { races: List<Int>, lead: Int }

// Every way from one rower to another that passes nobody twice, by trying them all.
pub fn all_routes(
  sheet: Sheet,
  from: RowerId,
  to: RowerId,
  passed: List<RowerId> = [],
) -> List<Route> {
  if from == to { return [Route { races: [], lead: 0 }] }
  var routes = List<Route>()
  for number, race in sheet.races {
    if race.is_set_aside or not race.involves(from) { continue }
    arrow = race.outcome()
    (next, lead) = if arrow.winner == from {
      (arrow.loser, arrow.margin)
    } else {
      (arrow.winner, -arrow.margin)
    }

    if passed.has(next) { continue }
    for rest in all_routes(sheet, next, to, passed: passed + [from]) {
      routes.push(Route { races: [number] + rest.races, lead: lead + rest.lead })
    }
  }

  routes
}
