import ./helpers { Drawn, all_routes, generated_sheet, sheet_of, swap }

fn stamped(rowers: Int, races: [(Int, Int, Int)]) -> List<(List<RaceNumber>, Int)> {
  to_stamp(sheet_of(rowers, races).races, 50).map(round => (round.races().sorted(), round.lead()))
}

test "a loop is stamped only once it misses by more than its allowance, either way" {
  expect stamped(3, [(1, 2, 200), (2, 3, 200), (1, 3, each(250, 400, 550))]).is_empty()
  expect stamped(3, [(1, 2, 200), (2, 3, 200), (1, 3, each(249, 551))]) == [([1, 2, 3], 151)]
}

test "two races between the same pair are a loop" {
  expect stamped(2, [(1, 2, 200), (2, 1, 100)]) == [([1, 2], 300)]
  expect stamped(2, [(1, 2, 200), (2, 1, -180)]).is_empty()
}

test "stamps come shortest first, and then worst first" {
  triangle = [(5, 6, 300), (6, 7, 300), (7, 5, 300)]
  pairs = [(1, 2, 100), (2, 1, 100), (3, 4, 200), (4, 3, 200)]
  expect stamped(7, triangle[..] + pairs) == [([6, 7], 400), ([4, 5], 200), ([1, 2, 3], 900)]
}

test "a pair who disagree slightly don't hide a loop that's far out" {
  races = [(1, 2, 100), (1, 2, 210), (2, 3, 500), (3, 1, 500)]
  expect stamped(3, races) == [([1, 2], 110), ([2, 3, 4], 1210)]
}

// Race 1 would have to be too wide to spoil the triangle, and too narrow to spoil the square.
test "a stamp doesn't hide a loop that misses the other way" {
  races = [(1, 2, 100), (2, 3, 100), (3, 1, 100), (2, 4, -150), (4, 5, -100), (5, 1, -100)]
  expect stamped(5, races) == [([1, 2, 3], 300), ([1, 4, 5, 6], 250)]
}

test "one bad race is stamped only on its shortest loops" {
  var races: List<(Int, Int, Int)> = [(1, 2, each(900, -900))]
  for first in 3..=6 {
    for second in 1..first { races.push((first, second, 0)) }
  }

  expect stamped(6, races).map(((numbers, _)) => numbers.size) == [3, 3, 3, 3]
}

test "a long loop is found, however many ways there are round it" {
  var races: List<(Int, Int, Int)> = [(20, 1, 100)]
  for rower in 1..20 {
    races.extend([(rower, rower + 1, 100), (rower, rower + 1, 100)])
  }

  found = stamped(20, races)
  expect not found.is_empty()
    and found.all(((numbers, miss)) => numbers.size == 20 and miss == 2000)
}

test "each stamp is on a real loop, and no loop gets two" (
  drawn: List<Drawn>,
  allowance: Allowance,
) {
  sheet = generated_sheet(drawn)
  found = to_stamp(sheet.races, allowance)
  expect Set.of(found.map(round => round.races().sorted())).size == found.size
  for round in found {
    size = round.steps.size
    expect Set.of(round.races()).size == size
    expect Set.of(round.steps.map(step => step.from)).size == size
    for at, step in round.steps {
      expect chains.steps_of(sheet.races).has(step)
      expect step.to == round.steps[(at + 1) % size].from
    }
  }
}

test "every failing loop shares a race with a stamp that's no longer" (
  drawn: List<Drawn>,
  allowance: Allowance,
) {
  sheet = generated_sheet(drawn)
  found = to_stamp(sheet.races, allowance)
  for number, race in sheet.races.filter((_, race) => not race.is_set_aside) {
    arrow = race.outcome()
    for route in all_routes(sheet, arrow.winner, arrow.loser) {
      numbers = route.races + [number]
      if (route.lead - arrow.margin).abs() <= numbers.size * allowance { continue }
      expect found.any(
        round => round.steps.size <= numbers.size and numbers.any(it => round.races().has(it))
      )
    }
  }
}

test "a race that's minutes out gets a stamp if it's on any loop, whatever else disagrees" (
  drawn: List<Drawn>,
  allowance: Allowance,
) {
  var sheet = generated_sheet(drawn)
  closes_a_loop = not all_routes(sheet, 1, 2).is_empty()
  blunder = sheet.add_race(swap(1, 2, 30_000))
  expect to_stamp(sheet.races, allowance).any(round => round.races().has(blunder)) == closes_a_loop
}

// The most that a stamp shows a race could flatter a rower by, if the rest of its loop is sound.
fn most_flattery(stamps: [Chain], allowance: Allowance, race: RaceNumber, rower: RowerId) -> Int {
  through = stamps.filter(round => round.steps.any(step => (step.race, step.from) == (race, rower)))
  through.map(round => round.lead() + (round.steps.size - 1) * allowance).max() else allowance
}

test "no loop misses by more than the stamps can account for" (drawn: List<Drawn>) {
  (sheet, allowance) = (generated_sheet(drawn), each(0, 50))
  found = to_stamp(sheet.races, allowance)
  for last in chains.steps_of(sheet.races) {
    for route in all_routes(sheet, last.to, last.from) {
      var rower = last.to, accounted_for = 0
      for number in route.races + [last.race] {
        accounted_for += most_flattery(found, allowance, number, rower)
        race = sheet.races[number]
        rower = if race.first == rower { race.second } else { race.first }
      }

      expect route.lead + last.lead <= accounted_for
    }
  }
}
