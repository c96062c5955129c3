import ./helpers { Drawn, generated_sheet, sheet_of }
import ./loops
import ./race { Piece, Race }
import ./sheet { Allowance, Places, Rower }

test "rowers who are level share a rank, and each group counts from 1" {
  sheet = sheet_of(7, [(1, 2, 100), (2, 3, 0), (3, 4, 100), (6, 5, 100)])
  ranks = of_everyone(sheet, Ranking(sheet)).map((_, standing) => standing.rank)
  expect ranks == ["A1", "A2", "A2", "A4", "B2", "B1", "–"]
}

test "the rowers who are marked as seated are those in the boat" (
  drawn: List<Drawn>,
  places: Places,
) {
  var sheet = generated_sheet(drawn)
  sheet.set_places(places)
  ranking = Ranking(sheet)
  marked = of_everyone(sheet, ranking).filter((_, standing) => standing.verdict == :seated)
  expect marked.keys() == crew.seated(ranking, crew.candidates_on(sheet), places)
}

type Member = Int where 1 <= it <= 10
type Event = race(Member, Member, Piece, Piece) | withdraw(Member) | leave(Member)

// No proof rules out a panic, so this tries any times at all, with rowers who withdraw or leave.
test "every result can be worked out after each event of a season" (
  season: List<Event>,
  places: Places,
  allowance: Allowance,
) {
  var sheet = sheet_of(10, [(1, 2, 100), (2, 3, 100), (3, 4, 100), (4, 5, 100), (6, 7, 100)])
  sheet.set_places(places)
  sheet.allowance = allowance
  for event in season {
    match event {
      :race(first, second, before, after) => {
        if first == second or not sheet.rowers.has(first) or not sheet.rowers.has(second) {
          continue
        }

        _ = sheet.add_race(Race { first, second, before, after })
      }
      :withdraw(id) => {
        seen = copy (sheet.rowers.get(id) else continue)
        sheet.amend_rower(id, seen, Rower { ..seen, is_candidate: false })
      }
      :leave(id) => sheet.remove_rower(id)
    }

    ranking = Ranking(sheet)
    standings = of_everyone(sheet, ranking)
    expect sheet.rowers.all(
      (id, rower) => (standings[id].verdict is not none) == rower.is_candidate
    )
    if crew.advise(ranking, crew.candidates_on(sheet), places) is :link(one, other) {
      expect standings[one].verdict == :undecided and standings[other].verdict == :undecided
    }

    for round in loops.to_stamp(sheet.races, allowance) {
      if ranking.suspect(sheet.races, round) is some(number) { expect round.races().has(number) }
    }
  }
}

test group_letter {
  0  => "A"
  25 => "Z"
  26 => "AA"
  53 => "BBB"
}
