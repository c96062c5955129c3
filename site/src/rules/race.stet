// One seat race: two boats race, two rowers change boats, and the boats race again.
import json { Json }
import time { Date }
import ./stopwatch { Time }

pub type RowerId = Int
pub type RaceNumber = Int

// How long each boat took over one run of the course.
pub data Piece is Json { boat_a: Time, boat_b: Time }

// `first` rows in boat A before the swap and in boat B after it, and `second` does the opposite.
// There's no field for the winner or the margin, so neither can ever disagree with the times.
pub data Race is Json {
  first: RowerId,
  second: RowerId,
  before: Piece,
  after: Piece,
  day: Date? = none,
  note: Text = "",
  is_set_aside: Bool = false,
}

// What an arrow shows. In a dead heat the margin is 0, and the order of the two means nothing.
pub data Outcome { winner: RowerId, loser: RowerId, margin: Int }

// How far boat A finished ahead of boat B.
pub fn Piece.lead(self) -> Int { @boat_b - @boat_a }

// How much of its lead boat A lost by the swap. It's positive if `first` is the faster rower.
pub fn Race.swing(self) -> Int { @before.lead() - @after.lead() }

pub fn Race.times(self) -> List<Time> {
  [@before.boat_a, @before.boat_b, @after.boat_a, @after.boat_b]
}

pub fn Race.involves(self, rower: RowerId) -> Bool { @first == rower or @second == rower }

// The races that aren't set aside.
pub fn counted(races: Map<RaceNumber, Race>) -> Map<RaceNumber, Race> {
  claim result.entry_list() == races.entry_list().filter(entry => not entry.value.is_set_aside)
  claim every number: RaceNumber {
    result.get(number)
      == if races.get(number)?.is_set_aside == true { none } else { races.get(number) }
  }

  races.filter((_, race) => not race.is_set_aside)
}

// The time that a rower spent racing, in one boat and then in the other.
spec fn time_rowed(race: Race, rower: RowerId) -> Int {
  if rower == race.first {
    race.before.boat_a + race.after.boat_b
  } else {
    race.before.boat_b + race.after.boat_a
  }
}

pub fn Race.outcome(self) -> Outcome {
  claim (result.winner, result.loser) == (@first, @second)
    or (result.winner, result.loser) == (@second, @first)

  // The winner is whoever's two boats took less time, and the margin is how much less.
  claim result.margin >= 0
  claim if @first != @second {
    result.margin == time_rowed(self, result.loser) - time_rowed(self, result.winner)
  }

  swing = @swing()
  if swing >= 0 {
    Outcome { winner: @first, loser: @second, margin: swing }
  } else {
    Outcome { winner: @second, loser: @first, margin: -swing }
  }
}

// Nobody loses a seat because one hull is slower, or because the wind got up for the second piece.
pub proof fn conditions_cancel_out(fair: Race, rowed: Race, slow_hull: Int, wind: Int) {
  require rowed.first == fair.first and rowed.second == fair.second
  require rowed.before.boat_a == fair.before.boat_a
  require rowed.before.boat_b == fair.before.boat_b + slow_hull
  require rowed.after.boat_a == fair.after.boat_a + wind
  require rowed.after.boat_b == fair.after.boat_b + slow_hull + wind
  claim rowed.outcome() == fair.outcome()
}
