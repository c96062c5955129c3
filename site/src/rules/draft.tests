import ./helpers { sheet_of }

test "an edit changes only the part of a race that was touched" (
  before: Piece,
  after: Piece,
  is_set_aside: Bool,
) {
  day = each(Date.of(2026, 11, 2), none)
  race = Race { first: 3, second: 1, before, after, day, note: "Gusty", is_set_aside }
  var sheet = sheet_of(3, [(1, 2, 100)])
  number = sheet.add_race(race)
  was = sheet

  var form = amending(number, race)
  expect form.enter(form.race(), edit sheet) == number and sheet == was
  form.after.boat_a = "3:24.6"
  _ = form.enter(form.race(), edit sheet)
  expect sheet.races[number] == Race { ..race, after: Piece { ..after, boat_a: 20460 } }
}
