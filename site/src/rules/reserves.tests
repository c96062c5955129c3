import ./helpers { put_on, sheet_named, the_six }

fn undecided_on(sheet: Sheet) -> List<Text> {
  undecided(sheet, Ranking(sheet)).map(rower => Text(sheet.name(rower)))
}

test "the undecided go by name, whatever its case or accents" {
  sheet = sheet_named(["Zoe", "Émilie", "de Vries", "Fay", "Ada"], [])
  expect undecided_on(sheet) == ["Ada", "de Vries", "Émilie", "Fay", "Zoe"]
}

test "the undecided of both sides, and of neither, are in one list" {
  var sheet = the_six()
  expect undecided_on(sheet).is_empty() and undecided_on(Sheet()).is_empty()
  put_on(edit sheet, 3, none)
  expect undecided_on(sheet) == ["Cat", "Eve"]
}
