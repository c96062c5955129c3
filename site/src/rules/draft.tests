import ./helpers { sheet_of }

test "an edit changes only the part of a race that was touched" (
  before: Piece,
  after: Piece,
  is_set_aside: Bool,
) {
  day = each(Date.of(2026, 11, 2), none)
  race = Race { first: 3, second: 1, before, after, day, note: "Gusty", is_set_aside }
  var sheet = sheet_of(3, [(1, 2, 100)])
  number = sheet.add_race(race)
  was = sheet

  var form = amending(sheet, number, race)
  expect form.enter(form.race(), edit sheet) == number and sheet == was
  form.after.boat_a = "3:24.6"
  _ = form.enter(form.race(), edit sheet)
  expect sheet.races[number] == Race { ..race, after: Piece { ..after, boat_a: 20460 } }
}

// A race whose times are all `usual`, apart from the one at `position`.
fn with_odd_time(usual: Time, position: Int, odd: Time) -> Race {
  var times = [usual; 4]
  times[position] = odd
  Race {
    first: 1,
    second: 2,
    before: Piece { boat_a: times[0], boat_b: times[1] },
    after: Piece { boat_a: times[2], boat_b: times[3] },
  }
}

test "any of the four times looks mistyped once it's over a fifth longer than another" {
  position = each(0..4)
  expect not looks_mistyped(with_odd_time(20000, position, 24000))
  expect looks_mistyped(with_odd_time(20000, position, 24001))
  expect not looks_mistyped(with_odd_time(24000, position, 20000))
  expect looks_mistyped(with_odd_time(24000, position, 19999))
}

// From a half-minute sprint to a head race, in seconds.
type Length = Int where 30 <= it < 1795
type Behind = Int where 0 <= it <= 5

test "however a close race is typed, it gets a warning just when it's misread" (
  length: Length,
  behind: Behind,
) {
  (mark, ending) = each((":", ""), (":", ".0"), (".", ""), (".", ".0"), (",", ""), (",", ",0"))
  typed = [length, length + behind].map(it => "{it / 60}{mark}{(it % 60).zero_pad(2)}{ending}")
  piece = PieceDraft { boat_a: typed[0], boat_b: typed[1] }
  (first, second) = (Chosen { id: 1, name: "Ann" }, Chosen { id: 2, name: "Bea" })
  race = RaceDraft { first, second, before: piece, after: piece }.race()
  meant = Piece { boat_a: length * 100, boat_b: (length + behind) * 100 }
  expect looks_mistyped(race) == (race.before != meant)
}
