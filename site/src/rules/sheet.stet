// Everything that the coach has written down. All that the page shows is worked out from this.
import json { Json }
import unicode
import ./race { Race, RaceNumber, RowerId }

pub const map_width = 1000
pub const map_height = 660
pub const longest_name = 24

pub type Places = Int where 1 <= it <= 8

// How far one race's margin may be from the truth, in hundredths of a second.
pub type Allowance = Int where 0 <= it <= 500

pub data Rower is Json {
  name: Text,
  // A rower who isn't up for selection takes no place in the boat, but her races still link others.
  is_candidate: Bool = true,
}

// Where the middle of a name box is on the map.
pub data Spot is Json { x: Int, y: Int } where 0 <= x <= map_width and 0 <= y <= map_height

pub table Refusal | message: Str {
  blank_name      | "Give the rower a name."
  long_name       | "That name is too long for its box. Use 24 letters or fewer."
  name_taken      | "There's already a rower with that name."
  same_rower      | "A swap needs two different rowers."
  unknown_rower   | "That rower is no longer on the sheet."
  unknown_race    | "That race is no longer on the sheet."
}

// No field has a default, or any JSON object would read as a blank sheet.
pub type Sheet {
  pub title: Text,
  pub places: Places,
  pub allowance: Allowance,
  pub readonly rowers: Map<RowerId, Rower>,
  pub readonly races: Map<RaceNumber, Race>,
  pub readonly spots: Map<RowerId, Spot>,
  next_rower: RowerId,
  next_race: RaceNumber,
}
  // Every arrow joins two different rowers who are on the sheet, and every rower has a box.
  claim every _, race in @races {
    race.first != race.second and @rowers.has(race.first) and @rowers.has(race.second)
  }
  claim every id, _ in @rowers { @spots.has(id) and id < @next_rower }
  claim every number, _ in @races { number < @next_race }

pub Sheet is Json

pub fn Sheet.new() -> Sheet {
  Sheet {
    title: "",
    places: 4,
    allowance: 50,
    rowers: Map(),
    races: Map(),
    spots: Map(),
    next_rower: 1,
    next_race: 1,
  }
}

pub fn Sheet.name(self, id: RowerId) -> Str { @rowers[id].name }

pub fn Sheet.races_of(self, id: RowerId) -> List<RaceNumber> {
  @races.filter((_, race) => race.involves(id)).keys()
}

// Whether two maps have the same entries, apart from the one under `changed`.
pub spec fn agree_except<V: Equal>(one: Map<Int, V>, other: Map<Int, V>, changed: Int) -> Bool {
  every key: Int { key == changed or one.get(key) == other.get(key) }
}

pub spec fn differ_only_in_race(one: Sheet, other: Sheet, number: RaceNumber) -> Bool {
  identical(one, Sheet { ..other, races: one.races })
    and agree_except(one.races, other.races, number)
}

pub fn Sheet.add_rower(edit self, rower: Rower, spot: Spot) -> RowerId {
  claim if fails { identical(self, old self) } else { @rowers.get(result) == rower }
  claim identical(self, Sheet {
    ..old self,
    rowers: @rowers,
    spots: @spots,
    next_rower: @next_rower,
  })

  claim if succeeds {
    not (old @rowers).has(result)
      and @spots.get(result) == spot
      and agree_except(@rowers, old @rowers, result)
      and agree_except(@spots, old @spots, result)
  }

  id = @next_rower
  @check_name(id, rower.name)
  @next_rower += 1
  @spots[id] = spot
  @rowers[id] = rower
  id
}

pub fn Sheet.amend_rower(edit self, id: RowerId, rower: Rower) {
  claim if fails { identical(self, old self) } else { @rowers.get(id) == rower }
  claim identical(self, Sheet { ..old self, rowers: @rowers })
  claim agree_except(@rowers, old @rowers, id)

  if not @rowers.has(id) { fail Refusal.unknown_rower }
  @check_name(id, rower.name)
  @rowers[id] = rower
}

fn Sheet.check_name(self, id: RowerId, name: Str) {
  if unicode.trim(name).is_empty() { fail Refusal.blank_name }
  if name.char_count() > longest_name { fail Refusal.long_name }
  key = unicode.name_key(name)
  if @rowers.any((other, rower) => other != id and unicode.name_key(rower.name) == key) {
    fail Refusal.name_taken
  }
}

pub fn Sheet.move_box(edit self, id: RowerId, spot: Spot) {
  claim identical(self, Sheet { ..old self, spots: @spots })
  claim if @rowers.has(id) { @spots.get(id) == spot }
  claim agree_except(@spots, old @spots, id)

  if @rowers.has(id) { @spots[id] = spot }
}

// A rower's races go with her, and nobody else's do.
pub fn Sheet.remove_rower(edit self, id: RowerId) {
  claim identical(self, Sheet { ..old self, rowers: @rowers, races: @races, spots: @spots })
  claim not @rowers.has(id) and agree_except(@rowers, old @rowers, id)
  claim not @spots.has(id) and agree_except(@spots, old @spots, id)
  claim every number, _ in @races { (old @races).has(number) }
  claim every number, race in old @races {
    if race.first == id or race.second == id {
      not @races.has(number)
    } else {
      @races.get(number) == race
    }
  }

  @races.retain((_, race) => not race.involves(id))
  @rowers.retain((other, _) => other != id)
  @spots.retain((other, _) => other != id)
}

pub fn Sheet.add_race(edit self, race: Race) -> RaceNumber {
  claim succeeds == (old self).can_swap(race.first, race.second)
  claim if fails { identical(self, old self) } else { @races.get(result) == race }
  claim identical(self, Sheet { ..old self, races: @races, next_race: @next_race })
  claim if succeeds {
    not (old @races).has(result) and agree_except(@races, old @races, result)
  }

  @check_pair(race)
  number = @next_race
  @next_race += 1
  @races[number] = race
  number
}

pub fn Sheet.amend_race(edit self, number: RaceNumber, race: Race) {
  claim succeeds == ((old @races).has(number) and (old self).can_swap(race.first, race.second))
  claim if fails { identical(self, old self) } else { @races.get(number) == race }
  claim differ_only_in_race(self, old self, number)

  if not @races.has(number) { fail Refusal.unknown_race }
  @check_pair(race)
  @races[number] = race
}

pub spec fn Sheet.can_swap(self, one: RowerId, other: RowerId) -> Bool {
  one != other and @rowers.has(one) and @rowers.has(other)
}

fn Sheet.check_pair(self, race: Race) {
  if race.first == race.second { fail Refusal.same_rower }
  if not @rowers.has(race.first) or not @rowers.has(race.second) { fail Refusal.unknown_rower }
}

// Moves one end of an arrow. The rower `to` takes over the seats, and so the times, of `from`.
pub fn Sheet.reconnect(edit self, number: RaceNumber, from: RowerId, to: RowerId) {
  claim succeeds
    == ((old @races).get(number) is some(was)
      and was.involves(from)
      and (old self).can_swap(to, if was.first == from { was.second } else { was.first }))
  claim if fails { identical(self, old self) }
  claim differ_only_in_race(self, old self, number)
  claim if succeeds and (old @races).get(number) is some(was) {
    @races.get(number)
      == if was.first == from { Race { ..was, first: to } } else { Race { ..was, second: to } }
  }

  var race = copy (@races.get(number) else fail Refusal.unknown_race)
  if not race.involves(from) { fail Refusal.unknown_rower }
  if race.first == from { race.first = to } else { race.second = to }
  @amend_race(number, race)
}

// Sets a race aside, or counts it again. Either way it keeps its times.
pub fn Sheet.set_aside(edit self, number: RaceNumber, is_set_aside: Bool) {
  claim differ_only_in_race(self, old self, number)
  claim @races.get(number) == (old @races).get(number).map(was => Race { ..was, is_set_aside })

  if edit @races.get(number) is some(race) { race.is_set_aside = is_set_aside }
}

pub fn Sheet.remove_race(edit self, number: RaceNumber) {
  claim not @races.has(number)
  claim differ_only_in_race(self, old self, number)

  @races.retain((other, _) => other != number)
}
