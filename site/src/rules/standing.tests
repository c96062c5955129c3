import ./helpers { Drawn, generated_sheet, sheet_of }
import ./sheet { Places }

test "rowers who are level share a rank, and each group counts from 1" {
  sheet = sheet_of(7, [(1, 2, 100), (2, 3, 0), (3, 4, 100), (6, 5, 100)])
  ranks = of_everyone(sheet, Ranking(sheet)).map((_, standing) => standing.rank)
  expect ranks == ["A1", "A2", "A2", "A4", "B2", "B1", "–"]
}

test "the rowers who are marked as seated are those in the boat" (
  drawn: List<Drawn>,
  places: Places,
) {
  var sheet = generated_sheet(drawn)
  sheet.places = places
  ranking = Ranking(sheet)
  marked = of_everyone(sheet, ranking).filter((_, standing) => standing.verdict == :seated)
  expect marked.keys() == crew.seated(ranking, crew.candidates_on(sheet), places)
}

test group_letter {
  0  => "A"
  25 => "Z"
  26 => "AA"
  53 => "BBB"
}
