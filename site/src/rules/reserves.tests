import ./helpers { put_on, sheet_named, sheet_of, the_six }
import ./sheet { Rower }

fn undecided_on(sheet: Sheet) -> List<Text> {
  undecided(sheet, Ranking(sheet)).map(rower => Text(sheet.name(rower)))
}

test "the undecided go by name, whatever its case or accents" {
  sheet = sheet_named(["Zoe", "Émilie", "de Vries", "Fay", "Ada"], [])
  expect undecided_on(sheet) == ["Ada", "de Vries", "Émilie", "Fay", "Zoe"]
}

test "the undecided of both sides, and of neither, are in one list" {
  var sheet = the_six()
  expect undecided_on(sheet).is_empty() and undecided_on(Sheet()).is_empty()
  put_on(edit sheet, 3, none)
  expect undecided_on(sheet) == ["Cat", "Eve"]
}

// Each line has a reserve's group, number, name and margin.
fn lines(sheet: Sheet) -> List<Text> {
  reserves = pools.on(sheet).flat_map(pool => of_pool(sheet, Ranking(sheet), pool))
  reserves.map(it => "{it.group} {it.number} {sheet.name(it.rower)} {it.behind}")
}

test "reserves who are level share a number and go by name, and the next number skips" {
  var sheet = sheet_named(
    ["Ada", "Zoe", "Émilie", "de Vries", "Bea"],
    [(1, 2, 100), (1, 3, 100), (1, 4, 100), (1, 5, 101)],
  )
  sheet.set_places(1)
  expect lines(sheet) == ["0 1 de Vries 100", "0 1 Émilie 100", "0 1 Zoe 100", "0 4 Bea 101"]
}

test "a rower who isn't up for selection is no reserve, and doesn't set the mark" {
  var sheet = sheet_of(5, [(1, 2, 100), (2, 3, 20), (3, 4, 300), (4, 5, 4)])
  sheet.set_places(2)
  for id in [2, 4] {
    sheet.amend_rower(id, copy sheet.rowers[id], Rower { name: "Spare {id}", is_candidate: false })
  }

  expect lines(sheet) == ["0 1 Rower 5 304"]
}

test "reserves with no chain between them are numbered and measured within their own groups" {
  var sheet = sheet_of(8, [(1, 2, 10), (2, 3, 30), (4, 5, 100), (5, 6, 200), (6, 7, 400)])
  sheet.set_places(2)
  expect lines(sheet) == ["0 1 Rower 6 200", "0 2 Rower 7 600", "1 1 Rower 3 30"]
}

test "there are no reserves on a blank sheet, or before any race" {
  expect lines(sheet_of(each(0, 9), [])).is_empty()
}
