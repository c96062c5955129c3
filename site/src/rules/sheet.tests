import ./helpers { sheet_of, swap }

test "a name has to be there, fit its box and be nobody else's" {
  var sheet = sheet_of(2, [])
  spot = Spot { x: 0, y: 0 }
  expect sheet.add_rower(Rower { name: " " }, spot) fails Refusal.blank_name
  expect sheet.add_rower(Rower { name: "é".repeat(25) }, spot) fails Refusal.long_name
  expect sheet.add_rower(Rower { name: "ROWER 1" }, spot) fails Refusal.name_taken
  expect sheet.amend_rower(2, Rower { name: "rower 1" }) fails Refusal.name_taken
  expect sheet.add_rower(Rower { name: "é".repeat(24) }, spot) == 3
  sheet.amend_rower(1, Rower { name: "ROWER 1" })
  expect sheet.name(1) == "ROWER 1"
}

test "a race needs two different rowers who are on the sheet" {
  var sheet = sheet_of(2, [(1, 2, 100)])
  expect sheet.add_race(swap(1, 1, 100)) fails Refusal.same_rower
  expect sheet.add_race(swap(1, 3, 100)) fails Refusal.unknown_rower
  expect sheet.reconnect(1, 1, 2) fails Refusal.same_rower
  expect sheet.amend_race(2, swap(1, 2, 100)) fails Refusal.unknown_race
}

test "either end of an arrow can be reconnected" {
  var sheet = sheet_of(4, [(1, 2, 100)])
  sheet.reconnect(1, 2, 3)
  sheet.reconnect(1, 1, 4)
  expect sheet.races[1] == swap(4, 3, 100)
}

test "a change to what has gone from the sheet is refused" {
  var sheet = sheet_of(3, [(1, 2, 100)])
  expect sheet.amend_rower(4, Rower { name: "Ada" }) fails Refusal.unknown_rower
  expect sheet.reconnect(2, 1, 3) fails Refusal.unknown_race
  expect sheet.reconnect(1, 3, 1) fails Refusal.unknown_rower
}

test "removing a rower leaves the particulars and the other boxes as they were" {
  var sheet = sheet_of(3, [(1, 2, 100), (1, 3, 100)])
  sheet.title = "Second double"
  sheet.places = 2
  sheet.allowance = 120
  sheet.remove_rower(2)
  expect (sheet.title, sheet.places, sheet.allowance) == ("Second double", 2, 120)
  expect sheet.spots.values() == [Spot { x: 100, y: 50 }, Spot { x: 500, y: 50 }]
}

test "a removed race's number isn't used again" {
  var sheet = sheet_of(3, [(1, 2, 100), (2, 3, 100), (1, 3, 200)])
  sheet.remove_rower(3)
  expect sheet.races.keys() == [1]
  sheet.remove_race(1)
  expect sheet.add_race(swap(1, 2, 50)) == 4
}

test "a sheet reads back from JSON, unless an arrow in it leads nowhere" {
  sheet = sheet_of(2, [(1, 2, 100)])
  text = json.encode(sheet)
  expect json.try_decode<Sheet>(text) == sheet
  expect json.try_decode<Sheet>(text.replace(`"second":2`, `"second":9`)) is none
}
