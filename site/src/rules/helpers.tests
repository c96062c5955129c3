import ./race { Piece, Race, RowerId }
import ./sheet { Rower, Sheet, Spot }

// A race that `first` wins by `margin`, or loses if that's negative.
pub fn swap(first: RowerId, second: RowerId, margin: Int) -> Race {
  Race {
    first,
    second,
    before: Piece { boat_a: 20000, boat_b: 20150 + margin },
    after: Piece { boat_a: 20300, boat_b: 20450 },
  }
}

// A sheet of rowers who are numbered from 1, with a race for each (first, second, margin).
pub fn sheet_of(rowers: Int, races: [(RowerId, RowerId, Int)]) -> Sheet {
  var sheet = Sheet()
  for at in 0..rowers {
    spot = Spot { x: 100 + at % 5 * 200, y: 50 + at / 5 * 70 }
    _ = sheet.add_rower(Rower { name: "Rower {at + 1}" }, spot)
  }

  for (first, second, margin) in races { _ = sheet.add_race(swap(first, second, margin)) }
  sheet
}
