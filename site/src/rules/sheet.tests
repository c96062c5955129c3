import ./helpers { Drawn, generated_sheet, sheet_of, small_squad, swap }

test "a name has to be there, fit its box and be nobody else's" {
  var sheet = sheet_of(2, [])
  spot = Spot { x: 0, y: 0 }
  expect sheet.add_rower(Rower { name: " " }, spot) fails Refusal.blank_name
  expect sheet.add_rower(Rower { name: "é".repeat(25) }, spot) fails Refusal.long_name
  expect sheet.add_rower(Rower { name: "ROWER 1" }, spot) fails Refusal.name_taken
  expect sheet.amend_rower(
    2,
    Rower { name: "Rower 2" },
    Rower { name: "rower 1" },
  ) fails Refusal.name_taken
  expect sheet.add_rower(Rower { name: "é".repeat(24) }, spot) == 3
  sheet.amend_rower(1, Rower { name: "Rower 1" }, Rower { name: "ROWER 1" })
  expect sheet.name(1) == "ROWER 1"
}

type Letter = a | e_acute | cyrillic_a
type Pick = Int where 0 <= it < 8
data Keystroke { letter: Letter, is_new_word: Bool, form: Pick, gap: Pick, unseen: Pick }

const gaps = [" ", "  ", "\u{a0}", "\t", "\u{2009}", "\u{3000}", "\u{2800}", " \u{200b} "]
const unseen = ["", "\u{200b}", "\u{ad}", "\u{200e}", "\u{2060}", "\u{feff}", "\u{fe0f}", "\u{1}"]

// What a reader would see, and one of the many ways of typing that.
fn seen_and_typed(keystrokes: [Keystroke]) -> (Text, Text) {
  var seen = "", typed = ""
  for at, key in keystrokes[..min(keystrokes.size, 3)] {
    if key.is_new_word { typed.add(gaps[key.gap]) }
    if key.is_new_word and at > 0 { seen.add(" ") }
    forms = match key.letter {
      :a => ["a", "A", "a"]
      :e_acute => ["é", "É", "e{unseen[key.gap]}\u{301}"]
      :cyrillic_a => ["\u{430}", "\u{410}", "\u{430}"]
    }

    seen.add("{key.letter.name}.")
    typed.add("{forms[key.form % 3]}{unseen[key.unseen]}")
  }

  (seen, typed)
}

test "however it's typed, a name is refused just when a reader would take it for another's" (
  first: List<Keystroke>,
  second: List<Keystroke>,
) {
  if first.is_empty() or second.is_empty() { return }
  retyped =
    first.map(key => Keystroke { ..second[0], letter: key.letter, is_new_word: key.is_new_word })
  (taken, wanted) =
    (seen_and_typed(first), seen_and_typed(if each(true, false) { retyped } else { second }))
  (rower, spot) = (Rower { name: wanted.1 }, Spot { x: 0, y: 0 })
  var sheet = sheet_of(2, [])
  away = sheet.add_rower(rower, spot)
  sheet.remove_rower(away)
  sheet.amend_rower(1, Rower { name: "Rower 1" }, Rower { name: taken.1 })
  var refusal: Refusal? = none
  {
    match each("add", "rename", "bring back") {
      "add" => _ = sheet.add_rower(rower, spot)
      "rename" => sheet.amend_rower(2, Rower { name: "Rower 2" }, rower)
      else => sheet.bring_back(away, Removed { rower, spot })
    }
  } catch found {
    refusal = found
  }

  expect refusal == if taken.0 == wanted.0 { Refusal.name_taken } else { none }
}

test "a name of nothing but spaces and invisible characters is blank" {
  rower = Rower { name: "{unseen[each(0..8)]}{gaps[each(0..8)].repeat(each(0, 1))}" }
  var sheet = sheet_of(1, [])
  expect sheet.add_rower(rower, Spot { x: 0, y: 0 }) fails Refusal.blank_name
  expect sheet.amend_rower(1, Rower { name: "Rower 1" }, rower) fails Refusal.blank_name
}

test "a race needs two different rowers who are on the sheet" {
  var sheet = sheet_of(2, [(1, 2, 100)])
  expect sheet.add_race(swap(1, 1, 100)) fails Refusal.same_rower
  expect sheet.add_race(swap(1, 3, 100)) fails Refusal.unknown_rower
  expect sheet.reconnect(1, 1, sheet.chosen(2)) fails Refusal.same_rower
  expect sheet.amend_race(2, swap(1, 2, 100)) fails Refusal.unknown_race
}

test "either end of an arrow can be reconnected" {
  var sheet = sheet_of(4, [(1, 2, 100)])
  sheet.reconnect(1, 2, sheet.chosen(3))
  sheet.reconnect(1, 1, sheet.chosen(4))
  expect sheet.races[1] == swap(4, 3, 100)
}

test "a change to what has gone from the sheet is refused" {
  var sheet = sheet_of(3, [(1, 2, 100)])
  expect sheet.amend_rower(
    4,
    Rower { name: "Rower 4" },
    Rower { name: "Ada" },
  ) fails Refusal.unknown_rower
  expect sheet.reconnect(2, 1, sheet.chosen(3)) fails Refusal.unknown_race
  expect sheet.reconnect(1, 3, sheet.chosen(1)) fails Refusal.unknown_rower
}

test "removing a rower leaves the particulars and the other boxes as they were" {
  var sheet = sheet_of(3, [(1, 2, 100), (1, 3, 100)])
  sheet.title = "Second double"
  sheet.set_places(2)
  sheet.allowance = 120
  sheet.remove_rower(2)
  expect (sheet.title, sheet.places, sheet.allowance) == ("Second double", 2, 120)
  expect sheet.spots.values() == [Spot { x: 100, y: 50 }, Spot { x: 500, y: 50 }]
}

test "a removed race's number isn't used again" {
  var sheet = sheet_of(3, [(1, 2, 100), (2, 3, 100), (1, 3, 200)])
  sheet.remove_rower(3)
  expect sheet.races.keys() == [1]
  sheet.remove_race(1)
  expect sheet.add_race(swap(1, 2, 50)) == 4
}

test "a sheet reads back from JSON, unless an arrow in it leads nowhere" {
  sheet = sheet_of(2, [(1, 2, 100)])
  text = json.encode(sheet)
  expect json.try_decode<Sheet>(text) == sheet
  expect json.try_decode<Sheet>(text.replace(`"second":2`, `"second":9`)) is none
}

test "a sheet that's read keeps the rules for names" {
  text = json.encode(sheet_of(3, [(1, 2, 100)]))
  refused = each("", " ", "\u{a0}", "Rower 1", " ROWER 1 ", "Twenty-five letters, all.")
  expect json.try_decode<Sheet>(text.replace("Rower 3", refused)) is none
  expect json.try_decode<Sheet>(text.replace("Rower 3", "é".repeat(24))) is not none
}

test "a sheet that's read has no number that the page couldn't have given out" {
  (blank, raced) = (json.encode(Sheet()), json.encode(sheet_of(2, [(1, 2, 100)])))
  number = each("0", "-1", "1000000001", "9223372036854775807", "-9223372036854775808")
  for field in [`"next_rower":`, `"next_race":`] {
    expect json.try_decode<Sheet>(blank.replace("{field}1", "{field}{number}")) is none
  }

  expect json.try_decode<Sheet>(raced.replace(`"races":[[1`, `"races":[[` + number)) is none
}

test "a sheet that's read has no box without a rower" {
  text = json.encode(sheet_of(1, [])).replace(`"spots":[`, `"spots":[[7,{"x":1,"y":1}],`)
  expect json.try_decode<Sheet>(text) is none
}

test "a sheet that has given out its last numbers refuses more, and still reads back" {
  var sheet = Sheet { ..sheet_of(2, []), next_rower: 999_999_999, next_race: 999_999_999 }
  spot = Spot { x: 0, y: 0 }
  expect sheet.add_rower(Rower { name: "Ada" }, spot) == 999_999_999
  expect sheet.add_race(swap(1, 2, 100)) == 999_999_999
  expect sheet.add_rower(Rower { name: "Bo" }, spot) fails Refusal.out_of_numbers
  expect sheet.add_race(swap(1, 2, 100)) fails Refusal.out_of_numbers
  expect json.try_decode<Sheet>(json.encode(sheet)) == sheet
}

test "a sheet that was saved before removed rowers were kept opens with nobody removed" {
  text = `{"title":"","places":4,"allowance":50,"rowers":[[2,{"name":"Bo","is_candidate":true}]],`
    + `"races":[],"spots":[[2,{"x":1,"y":1}]],"next_rower":3,"next_race":2}`
  sheet = json.decode<Sheet>(text)
  expect sheet.name(2) == "Bo" and sheet.removed.is_empty() and sheet.waiting.is_empty()
}

test "a sheet that's read keeps the rules for removed rowers and their races too" {
  var sheet = sheet_of(3, [(1, 2, 100), (2, 3, 100)])
  sheet.remove_rower(3)
  text = json.encode(sheet)
  expect json.try_decode<Sheet>(text) == sheet
  expect json.try_decode<Sheet>(text.replace("Rower 3", "Rower 1")) is not none
  (good, bad) = each(
    ("Rower 3", " "),
    (`"next_rower":4`, `"next_rower":3`),
    (`"next_race":3`, `"next_race":2`),
    (`"removed":[`, `"removed":[[1,{"rower":{"name":"Ada"},"spot":{"x":1,"y":1}}],`),
    (`"waiting":[[2`, `"waiting":[[1`),
    (`"first":2,"second":3`, `"first":3,"second":3`),
    (`"first":2,"second":3`, `"first":9,"second":3`),
    (`"first":2,"second":3`, `"first":2,"second":1`),
  )

  expect json.try_decode<Sheet>(text.replace(good, bad)) is none
}

test "a rower isn't brought back while someone else has her name" {
  var sheet = sheet_of(2, [(1, 2, 100)])
  sheet.remove_rower(2)
  seen = copy sheet.removed[2]
  expect sheet.add_rower(Rower { name: "ROWER 2" }, seen.spot) == 3
  expect sheet.bring_back(2, seen) fails Refusal.name_taken
  sheet.remove_rower(3)
  sheet.bring_back(2, seen)
  expect sheet.name(2) == "Rower 2" and sheet.races_of(2) == [1]
}

test "an older sheet's rower whose name looks blank can be edited, brought back and given one" {
  var sheet =
    json.decode<Sheet>(json.encode(sheet_of(2, [(1, 2, 100)])).replace("Rower 2", "\u{200b}"))
  spare = Rower { name: "\u{200b}", is_candidate: false }
  sheet.amend_rower(2, Rower { name: "\u{200b}" }, spare)
  sheet.remove_rower(2)
  sheet.bring_back(2, copy sheet.removed[2])
  sheet.amend_rower(2, spare, Rower { name: "Bo" })
  expect sheet.name(2) == "Bo" and sheet.races_of(2) == [1]
}

test "a rower is brought back or forgotten only if she's listed as she was seen" {
  var sheet = sheet_of(3, [])
  sheet.remove_rower(2)
  sheet.remove_rower(3)
  (id, seen) = (each(1, 3, 4), copy sheet.removed[2])
  expect sheet.bring_back(id, seen) fails Refusal.not_removed
  expect sheet.forget(id, seen) fails Refusal.not_removed
}

type Member = Int where 1 <= it <= small_squad
type Move = remove(Member) | bring_back(Member) | forget(Member)

// The model never changes the first sheet. It only notes who's away, and who's been forgotten.
test "whoever comes and goes, the sheet is the first one without those who are away" (
  drawn: List<Drawn>,
  moves: List<Move>,
) {
  whole = generated_sheet(drawn)
  var sheet = copy whole, away = List<Int>(), forgotten = List<Int>()
  for move in moves {
    match move {
      :remove(id) => {
        sheet.remove_rower(id)
        if not away.has(id) { away.push(id) }
      }
      :bring_back(id) => {
        sheet.bring_back(id, copy (sheet.removed.get(id) else continue))
        away.retain(other => other != id)
      }
      :forget(id) => {
        sheet.forget(id, copy (sheet.removed.get(id) else continue))
        forgotten.push(id)
      }
    }

    expect sheet.rowers.into_list() == whole.rowers.filter((id, _) => not away.has(id)).into_list()
    expect sheet.spots.into_list() == whole.spots.filter((id, _) => not away.has(id)).into_list()
    expect sheet.races.into_list() == races_without(whole, away).into_list()
    expect sheet.removed.keys() == away.filter(id => not forgotten.has(id))
    kept = races_without(whole, forgotten)
    for id in away {
      expect sheet.count_waiting(id) == kept.count((_, race) => race.involves(id))
    }
  }

  expect json.try_decode<Sheet>(json.encode(sheet)) == sheet
}

fn races_without(sheet: Sheet, rowers: [RowerId]) -> Map<RaceNumber, Race> {
  sheet.races.filter((_, race) => not rowers.has(race.first) and not rowers.has(race.second))
}

test "a sweep boat can't have an odd number of places, whichever is set first" {
  var sheet = Sheet()
  odd = each(1, 3, 5, 7)
  sheet.set_places(odd)
  expect sheet.set_boat(:sweep) fails Refusal.odd_places
  sheet.set_places(odd + 1)
  sheet.set_boat(:sweep)
  expect sheet.set_places(odd) fails Refusal.odd_places
  text = json.encode(sheet)
  expect json.try_decode<Sheet>(text) == sheet
  expect json.try_decode<Sheet>(text.replace(`"places":` + "{odd + 1}", `"places":` + "{odd}"))
    is none
}
