// Which rowers are linked by a chain of races, and so may be ranked against each other.
import ./race { Race, RaceNumber, RowerId, counted }

// Whether no race that counts is between a rower in `side` and one outside it.
pub spec fn is_cut_off(races: Map<RaceNumber, Race>, side: Set<RowerId>) -> Bool {
  every _, race in races {
    race.is_set_aside or side.has(race.first) == side.has(race.second)
  }
}

// There's a chain between two rowers just when they can't be parted without cutting a race.
pub spec fn are_linked(races: Map<RaceNumber, Race>, one: RowerId, other: RowerId) -> Bool {
  every side: Set<RowerId> {
    if is_cut_off(races, side) { side.has(one) == side.has(other) }
  }
}

pub proof fn only_counted_races_link(races: Map<RaceNumber, Race>, one: RowerId, other: RowerId) {
  claim are_linked(counted(races), one, other) == are_linked(races, one, other)
}

// A rower, and everyone whom a chain links her to.
pub fn group_of(races: Map<RaceNumber, Race>, rower: RowerId) -> Set<RowerId> {
  claim result.has(rower) and is_cut_off(races, result)
  claim every other: RowerId { result.has(other) == are_linked(races, rower, other) }

  var group = Set<RowerId>()
  group.add(rower)
  loop {
    invariant group.has(rower)

    // Each newcomer has raced a member, so she too is linked to the first.
    invariant every member in group { are_linked(races, rower, member) }

    group.add(opponent_outside(races, group) else return group)
  }
}

fn opponent_outside(races: Map<RaceNumber, Race>, group: Set<RowerId>) -> RowerId? {
  for _, race in races {
    if race.is_set_aside or group.has(race.first) == group.has(race.second) { continue }
    return if group.has(race.first) { race.second } else { race.first }
  }

  none
}
