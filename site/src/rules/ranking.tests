import ./helpers { Drawn, generated_sheet, sheet_of, small_squad, swap }

test "a loop's miss is shared out among its races" {
  ranking = Ranking(sheet_of(3, [(1, 2, 200), (2, 3, 200), (3, 1, -100)]))
  expect (ranking.lead(1, 2), ranking.lead(2, 3), ranking.lead(3, 1)) == (100, 100, -200)
}

test "groups are ranked apart, and the largest comes first" {
  ranking = Ranking(sheet_of(6, [(1, 2, -900), (4, 5, 100), (6, 4, 50)]))
  expect ranking.groups.map(group => ranking.fastest_first(group)) == [[6, 4, 5], [2, 1], [3]]
  expect ranking.lead(2, each(3, 4, 5, 6)) is none
}

test "setting aside the only link parts a group" {
  var sheet = sheet_of(3, [(1, 2, 100), (2, 3, 100)])
  expect Ranking(sheet).lead(1, 3) == 200
  sheet.set_aside(2, true)
  expect Ranking(sheet).lead(1, 3) is none
}

test "a race that's set aside moves neither a lead nor its doubt" {
  var sheet = sheet_of(2, [(1, 2, 100), (2, 1, 900)])
  sheet.set_aside(2, true)
  expect Ranking(sheet).lead(1, 2) == 100 and Ranking(sheet).doubt(1, 2) == 50
}

// Rowers 2 and 3 are each fitted half a hundredth from a whole one, where noise could part them.
test "rowers with the same results are level, and are listed in the order that they were added" {
  margin = each(1..60)
  twins = [(1, 3, margin), (1, 3, margin + 1), (1, 2, margin), (1, 2, margin + 1), (2, 3, 0)]
  ranking = Ranking(sheet_of(3, twins))
  expect ranking.lead(2, 3) == 0 and ranking.fastest_first(ranking.groups[0]) == [1, 2, 3]
}

test "doubt grows along a chain, shrinks with repeats, and grows again if they disagree" {
  line = Ranking(sheet_of(5, [(1, 2, 100), (2, 3, 100), (3, 4, 100), (4, 5, 100)]))
  expect line.doubt(1, 2) == 50 and line.doubt(1, 5) == 100
  expect Ranking(sheet_of(2, [(1, 2, 100); 4])).doubt(1, 2) == 25
  expect Ranking(sheet_of(2, [(1, 2, 400), (1, 2, 0)])).doubt(1, 2) == 200
}

test "a race is suspected only if other races tell against it" {
  triangle = [(1, 2, 100), (2, 3, 100), (1, 3, 900)]
  round = Chain {
    steps: chains.steps_of(sheet_of(3, triangle).races)
      .filter(step => step.to == step.from % 3 + 1),
  }

  alone = sheet_of(3, triangle)
  expect Ranking(alone).suspect(alone.races, round) is none
  checked = sheet_of(4, triangle + [(1, 4, 100), (4, 3, 100)])
  expect Ranking(checked).suspect(checked.races, round) == 3
}

// One pair races three times, and the loop is that of the first two races.
fn suspect_among(margins: [Int]) -> RaceNumber? {
  sheet = sheet_of(2, margins.map(margin => (1, 2, margin)))
  round = Chain { steps: chains.steps_of(sheet.races).filter(step => step.race == step.from) }
  Ranking(sheet).suspect(sheet.races, round)
}

// Each three margins add up to 0, so the pair is fitted level, and a race misses by its own margin.
test "a race is singled out only if it fits over a tenth worse than the rest of its loop" {
  expect suspect_among([1099, -1000, -99]) is none
  expect suspect_among([1101, -1000, -101]) == 1
  expect suspect_among([1000, -1101, 101]) == 2
}

// The fit leans on race 3, since nothing repeats it, and so misses it by just 200, where it misses
// race 1 by 280. But without race 3 the rest would contradict it by 700, give or take √3.5 races'
// error, and without race 1 by 490, give or take √1.75. Those are within a tenth of each other.
test "a race isn't cleared just because the fit bends to meet it" {
  sheet = sheet_of(4, [(1, 2, 380), (1, 2, 20), (2, 3, 200), (3, 4, 200), (4, 1, 100)])
  round = Chain {
    steps: chains.steps_of(sheet.races)
      .filter(step => step.race != 2 and step.to == step.from % 4 + 1),
  }

  expect Ranking(sheet).lead(1, 2) == 100 and Ranking(sheet).lead(2, 3) == 0
  expect Ranking(sheet).suspect(sheet.races, round) is none
}

// A fit is the least-squares one just when no rower did better overall than it predicts, or worse.
test "each rower's margins add up to what the ranking predicts" (drawn: List<Drawn>) {
  sheet = generated_sheet(drawn)
  ranking = Ranking(sheet)
  for rower in 1..=small_squad {
    hers = chains.steps_of(sheet.races).filter(step => step.from == rower)
    surplus = hers.sum(step => step.lead - (ranking.lead(rower, step.to) else panic("unranked")))
    expect surplus.abs() <= hers.size  // Each lead is rounded to a hundredth.
  }
}

// The "give or take" and the choice of the next swap both rest on this.
test "a surprising race moves a lead by as much as its variance says" (drawn: List<Drawn>) {
  var sheet = generated_sheet(drawn)
  before = Ranking(sheet)
  lead = before.lead(1, 2) else return
  variance = before.variance(1, 2)
  _ = sheet.add_race(swap(1, 2, lead + 10_000))
  moved = (Ranking(sheet).lead(1, 2) else panic("they've just raced")) - lead

  // Each of the two leads is rounded to a hundredth.
  expect F64(moved).is_near(10_000.0 * variance / (1.0 + variance), 2.0)
}
