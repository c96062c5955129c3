fn race_with(before: (Time, Time), after: (Time, Time)) -> Race {
  Race {
    first: 1,
    second: 2,
    before: Piece { boat_a: before.0, boat_b: before.1 },
    after: Piece { boat_a: after.0, boat_b: after.1 },
  }
}

test "a rower who wins in both boats wins by both leads together" {
  race = race_with((20000, 20100), (20350, 20200))
  expect race.outcome() == Outcome { winner: 1, loser: 2, margin: 250 }
}

test "when the same boat wins twice, the rower who made it win by more is the winner" {
  race = race_with((20000, 20100), (20200, 20600))
  expect race.outcome() == Outcome { winner: 2, loser: 1, margin: 300 }
}

test "a swap that changes nothing is a dead heat" {
  expect race_with((20000, 20300), (21000, 21300)).outcome().margin == 0
}
