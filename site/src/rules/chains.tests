import ./groups { group_of }
import ./helpers { Drawn, Route, all_routes, generated_sheet, sheet_of }

test "a chain adds the margins along its arrows, and takes off those against them" {
  sheet = sheet_of(5, [(1, 3, 100), (4, 3, 30), (4, 2, 250), (1, 5, 200), (5, 2, 150)])
  found = between(sheet.races, 1, 2, 10)
  expect found.map(chain => chain.races()) == [[4, 5], [1, 2, 3]]
  expect found.map(chain => chain.lead()) == [350, 320]
}

test "the chains are those that trying every route finds, shortest first" (drawn: List<Drawn>) {
  sheet = generated_sheet(drawn)
  expected = all_routes(sheet, 1, 2)
  found = between(sheet.races, 1, 2, 1000)
    .map(chain => Route { races: chain.races(), lead: chain.lead() })
  expect Set.of(found) == Set.of(expected)
  expect found.map(route => route.races.size) == expected.map(route => route.races.size).sorted()
  expect group_of(sheet.races, 1).has(2) == not expected.is_empty()
}

test "a crowd of rowers who lead nowhere doesn't slow the search" {
  var races: List<(Int, Int, Int)> = [(1, 17, 100)]
  for first in 1..=16 {
    for second in 1..first { races.push((first, second, 0)) }
  }

  sheet = sheet_of(17, races)
  expect between(sheet.races, 1, 17, 10).size == 1
  expect between(sheet.races, 2, 17, 10).size == 10
}
