// Ranks each linked group by itself. Every comparison of two rowers goes through `Ranking.lead`.
import ./chains { Chain }
import ./fit { Fit }
import ./groups { are_linked, group_of, only_counted_races_link }
import ./race { Race, RaceNumber, RowerId, counted }
import ./sheet { Allowance, Sheet }

pub type Group { pub readonly members: Set<RowerId>, fit: Fit }

pub type Ranking {
  pub readonly groups: List<Group>,  // The largest is first.
  gaps: Map<RowerId, Size>,
  allowance: Allowance,
}
  claim share_nobody(@groups)

spec fn share_nobody(found: [Group]) -> Bool {
  every at, group in found {
    every other_at, other in found {
      at == other_at or every rower in group.members { not other.members.has(rower) }
    }
  }
}

pub fn Ranking.new(sheet: Sheet) -> Ranking {
  groups = fitted_groups(sheet.rowers.keys(), counted(sheet.races))
  Ranking { gaps: gaps_in(groups), groups, allowance: sheet.allowance }
}

fn fitted_groups(rowers: [RowerId], races: Map<RaceNumber, Race>) -> List<Group> {
  claim every group in result { is_whole_group(races, group.members) }
  claim share_nobody(result)
  claim every rower in rowers {
    any group in result { group.members.has(rower) }
  }

  var found = List<Group>()
  for rower in rowers {
    invariant share_nobody(found)
    invariant every group in found { is_whole_group(races, group.members) }

    if found.any(group => group.members.has(rower)) { continue }
    members = group_of(races, rower)

    // An earlier group that had one of these would have had this rower too.
    prove every member in members { are_linked(races, member, rower) }
    prove every group in found {
      every member in members { not group.members.has(member) }
    }

    theirs = races.values().filter(race => members.has(race.first))
    found.push(Group { members, fit: Fit(members, theirs) })
  }

  found.sorted_by(group => -group.members.size)
}

spec fn is_whole_group(races: Map<RaceNumber, Race>, members: Set<RowerId>) -> Bool {
  every one in members {
    every other: RowerId { members.has(other) == are_linked(races, one, other) }
  }
}

fn gaps_in(groups: [Group]) -> Map<RowerId, Size> {
  var gaps = Map<RowerId, Size>()
  for group in groups {
    fastest = group.members.map(rower => group.fit.speed(rower)).max() else continue
    for rower in group.members { gaps[rower] = rounded(fastest - group.fit.speed(rower)) }
  }

  gaps
}

// Rounding twice stops floating-point noise from parting two rowers who are exactly level.
fn rounded(hundredths: F64) -> Int {
  hundredths.round_to(4).round().to_int() else panic("a fitted margin is finite")
}

// How far a rower is behind the fastest of her own group.
pub fn Ranking.gap(self, rower: RowerId) -> Int { @gaps.get(rower) else 0 }

// How much faster `one` is than `other`, on all the evidence.
pub fn Ranking.lead(self, one: RowerId, other: RowerId) -> Int? {
  if not @groups.any(group => group.members.has(one) and group.members.has(other)) { return none }
  @gap(other) - @gap(one)
}

pub proof fn only_linked_rowers_are_ranked(sheet: Sheet, one: RowerId, other: RowerId) {
  require sheet.rowers.has(one)
  claim if Ranking(sheet) returns ranking {
    if ranking.lead(one, other) returns lead {
      (lead is not none) == are_linked(sheet.races, one, other)
    }
  }

  only_counted_races_link(sheet.races, one, other)
}

// Two sheets have the very same fit, whatever races either has set aside.
pub proof fn only_counted_races_are_fitted(one: Sheet, other: Sheet) {
  require one.rowers.keys() == other.rowers.keys(), one.allowance == other.allowance
  require one.races.entry_list().filter(entry => not entry.value.is_set_aside)
    == other.races.entry_list().filter(entry => not entry.value.is_set_aside)
  claim if Ranking(one) returns ranking and Ranking(other) returns again {
    identical(ranking, again)
  }

  maps_go_by_entries()
  prove identical(counted(one.races), counted(other.races))
}

pub fn Ranking.is_ahead(self, one: RowerId, other: RowerId) -> Bool {
  @lead(one, other) is some(lead) and lead > 0
}

pub fn Ranking.fastest_first(self, group: Group) -> List<RowerId> {
  group.members.keys().sorted_by(rower => (@gap(rower), rower))
}

fn Ranking.fit_for(self, rower: RowerId) -> read Fit {
  group = @groups.first_where(group => group.members.has(rower)) else panic("no such rower")
  group.fit
}

// The variance of the lead between two linked rowers, where that of a single race is 1.
pub fn Ranking.variance(self, one: RowerId, other: RowerId) -> F64 {
  @fit_for(one).variance(one, other)
}

// The "give or take" on the lead between two linked rowers. Each race is taken to be off by the
// allowance, or by more if the group's races disagree by more.
pub fn Ranking.doubt(self, one: RowerId, other: RowerId) -> Int {
  each_race = max(F64(@allowance), @fit_for(one).scatter())
  rounded(each_race * @variance(one, other).sqrt())
}

// How many times worse than the rest of its loop a race has to fit before it's singled out.
const suspect_ratio = 1.1

// The race in a loop that the rest of the sheet contradicts most, if one stands out.
pub fn Ranking.suspect(self, races: Map<RaceNumber, Race>, round: Chain) -> RaceNumber? {
  misfits = round.steps.map(step => (step.race, @fit_for(step.from).misfit(races[step.race])))
  [(number, worst), (_, next), ..] = misfits.sorted_by(((_, misfit)) => -misfit) else return none
  if worst > next * suspect_ratio { number } else { none }
}
