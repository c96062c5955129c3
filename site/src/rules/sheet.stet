// Everything that the coach has written down. All that the page shows is worked out from this.
import json { Json }
import unicode
import ./names
import ./race { Race, RaceNumber, RowerId }

pub const longest_name = 24

// The map grows to hold every box. No squad needs this much of it, but a file could hold any
// number.
pub const furthest_spot = 1_000_000

// Rowers and races are numbered from 1, and stay below this. No coach gets near it, but a file
// could hold any number, and counting on from that or adding such numbers up would overflow.
const number_limit = 1_000_000_000

pub type Places = Int where 1 <= it <= 8

// How far one race's margin may be from the truth, in hundredths of a second.
pub type Allowance = Int where 0 <= it <= 500

pub table Rig | label: Str {
  sculling    | "Sculling"
  sweep       | "Sweep"
}

pub Rig is Json

pub table Side | label: Str {
  stroke       | "Stroke side"
  bow          | "Bow side"
}

pub Side is Json

pub data Rower is Json {
  name: Text,
  // A rower who isn't up for selection takes no place in the boat, but her races still link others.
  is_candidate: Bool = true,
  // She keeps this while the boat is sculling, though it then counts for nothing.
  side: Side? = none,
}

// Where the middle of a name box is on the map.
pub data Spot is Json { x: Int, y: Int } where 0 <= x <= furthest_spot and 0 <= y <= furthest_spot

// A rower and her box, as they were when she was removed.
pub data Removed is Json { rower: Rower, spot: Spot }

// A rower, and the name that the coach chose her by. Her number alone won't do, since another tab
// can give that to someone else.
pub data Chosen { id: RowerId, name: Text }

pub table Refusal | message: Str {
  blank_name      | "Give the rower a name."
  long_name       | "That name is too long for its box. Use 24 letters or fewer."
  name_taken      | "There's already a rower with that name."
  same_rower      | "A swap needs two different rowers."
  unknown_rower   | "That rower is no longer on the sheet."
  rower_renamed   | "A rower no longer has the name that she was chosen by. Choose her again."
  not_removed     | "That rower is no longer on this list."
  unknown_race    | "That race is no longer on the sheet."
  rower_changed   | "This rower has changed since you opened the form. Cancel, and edit her again."
  race_changed    | "This race has changed since you opened the form. Cancel, and edit it again."
  earlier_changed | "The earlier race has changed. Untick the box to save this one beside it."
  odd_places      | "A sweep boat has half its places on each side, so it needs 2, 4, 6 or 8."
  out_of_numbers  | "This sheet is full. Start a new one to add more."
}

// Only the fields that older sheets lack have defaults, or any JSON object would read as a blank
// sheet. One that's read from a file or from the browser is refused unless it meets these claims.
pub type Sheet {
  pub title: Text,
  pub readonly boat: Rig = :sculling,
  pub readonly places: Places,
  pub allowance: Allowance,
  pub readonly rowers: Map<RowerId, Rower>,
  pub readonly races: Map<RaceNumber, Race>,
  pub readonly spots: Map<RowerId, Spot>,
  // In the order that they were removed.
  pub readonly removed: Map<RowerId, Removed> = Map(),
  // A race waits here for as long as either of its rowers is removed.
  pub readonly waiting: Map<RaceNumber, Race> = Map(),
  next_rower: RowerId,
  next_race: RaceNumber,
}
  claim @boat == :sculling or @places % 2 == 0
  // Every arrow joins two different rowers who are on the sheet, and every rower has a box.
  claim every _, race in @races {
    race.first != race.second and @rowers.has(race.first) and @rowers.has(race.second)
  }
  claim every id, _ in @rowers { @spots.has(id) and 1 <= id < @next_rower }
  claim every id, _ in @spots { @rowers.has(id) }
  claim every number, _ in @races { 1 <= number < @next_race }
  claim 1 <= @next_rower <= number_limit and 1 <= @next_race <= number_limit
  // Every rower has a name, and it's nobody else's, by the rule for saved names.
  claim every _, rower in @rowers { is_valid_saved_name(rower.name) }
  claim are_all_different(@rowers.values().map(rower => unicode.name_key(rower.name)))
  // By the rule for new names, no change makes two clash, or gives anyone a blank one.
  claim every method {
    every one, rower in @rowers {
      every two, other in @rowers {
        one == two
          or not new_names_clash(rower.name, other.name)
          or ((old @rowers).get(one)?.name == rower.name
            and (old @rowers).get(two)?.name == other.name)
      }
    }
  }
  claim every method {
    every id, rower in @rowers {
      not names.looks_blank(rower.name)
        or (old @rowers).get(id)?.name == rower.name
        or (old @removed).get(id)?.rower.name == rower.name
    }
  }
  // Nothing but her name being taken can keep a removed rower or her races from coming back.
  claim every id, entry in @removed {
    not @rowers.has(id) and 1 <= id < @next_rower and is_valid_saved_name(entry.rower.name)
  }
  claim every number, _ in @waiting { not @races.has(number) and 1 <= number < @next_race }
  claim every _, race in @waiting {
    race.first != race.second
      and (@removed.has(race.first) or @removed.has(race.second))
      and (@removed.has(race.first) or @rowers.has(race.first))
      and (@removed.has(race.second) or @rowers.has(race.second))
  }
  // No change loses a rower or a race, apart from one that's meant to erase it.
  claim every method {
    every id, _ in old @rowers { @rowers.has(id) or @removed.has(id) }
  }
  claim every method except [remove_race] {
    every number, _ in old @races { @races.has(number) or @waiting.has(number) }
  }
  // What's been removed stays exactly as it was, until it's brought back or forgotten.
  claim every method except [bring_back, forget] {
    every id, entry in old @removed { @removed.get(id) == entry }
  }
  claim every method except [bring_back, forget] {
    every number, race in old @waiting { @waiting.get(number) == race }
  }

pub Sheet is Json

// There are two rules for names. Each says that a name isn't blank, is at most 24 characters long
// and clashes with nobody else's. They differ in what counts as blank, and as a clash.
//
// A sheet that breaks the rule for saved names doesn't open. It's the looser, and can't be made
// stricter, since older sheets have names that look blank or alike and those must still open.
spec fn is_valid_saved_name(name: Str) -> Bool {
  unicode.trim(name).size > 0 and name.char_count() <= 24
}

spec fn saved_names_clash(one: Str, other: Str) -> Bool {
  unicode.name_key(one) == unicode.name_key(other)
}

// The rule for new names goes by how they show, so that no more such names are made. It's for a
// rower who's added or renamed. One who's brought back just mustn't clash.
spec fn is_valid_new_name(name: Str) -> Bool {
  not names.looks_blank(name) and name.char_count() <= 24
}

spec fn new_names_clash(one: Str, other: Str) -> Bool {
  names.shown_key(one) == names.shown_key(other)
}

// A reader runs this, so it takes keys that have been made once each.
spec fn are_all_different(keys: [Text]) -> Bool {
  every later in 0..keys.size {
    every earlier in 0..later { keys[earlier] != keys[later] }
  }
}

spec fn have_own_names(rowers: Map<RowerId, Rower>) -> Bool {
  every one, rower in rowers {
    every two, other in rowers { one == two or not saved_names_clash(rower.name, other.name) }
  }
}

// The rule for saved names doesn't depend on the order that the rowers are in.
proof fn names_differ_in_any_order(rowers: Map<RowerId, Rower>) {
  claim have_own_names(rowers)
    == are_all_different(rowers.values().map(rower => unicode.name_key(rower.name)))
}

pub fn Sheet.new() -> Sheet {
  Sheet {
    title: "",
    places: 4,
    allowance: 50,
    rowers: Map(),
    races: Map(),
    spots: Map(),
    next_rower: 1,
    next_race: 1,
  }
}

pub fn Sheet.name(self, id: RowerId) -> Str { @rowers[id].name }

pub fn Sheet.chosen(self, id: RowerId) -> Chosen { Chosen { id, name: @name(id) } }

// Whether she's on the sheet, under the name that she was chosen by.
pub fn Sheet.has_by_name(self, rower: Chosen) -> Bool { @rowers.get(rower.id)?.name == rower.name }

pub fn Sheet.check_chosen(self, rower: Chosen) {
  if not @rowers.has(rower.id) { fail Refusal.unknown_rower }
  if not @has_by_name(rower) { fail Refusal.rower_renamed }
}

// The side that counts and shows, which is none while the boat is sculling.
pub fn Sheet.side_of(self, id: RowerId) -> Side? {
  if @boat == :sweep { (try @rowers.get(id)).side } else { none }
}

pub fn Sheet.races_of(self, id: RowerId) -> List<RaceNumber> {
  @races.filter((_, race) => race.involves(id)).keys()
}

// A race between two removed rowers counts for both.
pub fn Sheet.count_waiting(self, id: RowerId) -> Int {
  @waiting.count((_, race) => race.involves(id))
}

// Whether two maps have the same entries, apart from the one under `changed`.
pub spec fn agree_except<V: Equal>(one: Map<Int, V>, other: Map<Int, V>, changed: Int) -> Bool {
  every key: Int { key == changed or one.get(key) == other.get(key) }
}

pub spec fn differ_only_in_race(one: Sheet, other: Sheet, number: RaceNumber) -> Bool {
  identical(one, Sheet { ..other, races: one.races })
    and agree_except(one.races, other.races, number)
}

pub spec fn agree_apart_from_races(one: Sheet, other: Sheet) -> Bool {
  identical(one, Sheet { ..other, races: one.races, next_race: one.next_race })
}

pub spec fn differ_only_in_boxes(one: Sheet, other: Sheet) -> Bool {
  identical(one, Sheet { ..other, spots: one.spots })
}

pub spec fn differ_only_in_removed(one: Sheet, other: Sheet) -> Bool {
  identical(one, Sheet { ..other, removed: one.removed, waiting: one.waiting })
}

pub spec fn differ_only_in_boat_and_sides(one: Sheet, other: Sheet) -> Bool {
  identical(one, Sheet { ..other, boat: one.boat, rowers: one.rowers })
    and one.rowers.keys() == other.rowers.keys()
    and every id, rower in one.rowers {
      other.rowers.get(id).map(it => Rower { ..it, side: rower.side }) == rower
    }
}

spec fn have_same_particulars(one: Sheet, other: Sheet) -> Bool {
  (one.title, one.boat, one.places, one.allowance, one.next_rower, one.next_race)
    == (other.title, other.boat, other.places, other.allowance, other.next_rower, other.next_race)
}

pub fn Rig.can_have(self, places: Int) -> Bool { self == :sculling or places % 2 == 0 }

pub fn Sheet.set_boat(edit self, boat: Rig) {
  claim succeeds == (boat == :sculling or [2, 4, 6, 8].has(@places))
  claim identical(self, if fails { old self } else { Sheet { ..old self, boat } })

  if not boat.can_have(@places) { fail Refusal.odd_places }
  @boat = boat
}

pub fn Sheet.set_places(edit self, places: Places) {
  claim succeeds == (@boat == :sculling or [2, 4, 6, 8].has(places))
  claim identical(self, if fails { old self } else { Sheet { ..old self, places } })

  if not @boat.can_have(places) { fail Refusal.odd_places }
  @places = places
}

pub fn Sheet.add_rower(edit self, rower: Rower, spot: Spot) -> RowerId {
  spec is_free = every _, other in old @rowers { not new_names_clash(other.name, rower.name) }
  claim succeeds == (is_valid_new_name(rower.name) and is_free and old @next_rower < number_limit)
  claim if fails { identical(self, old self) } else { @rowers.get(result) == rower }
  claim identical(self, Sheet {
    ..old self,
    rowers: @rowers,
    spots: @spots,
    next_rower: @next_rower,
  })

  claim if succeeds {
    not (old @rowers).has(result)
      and @spots.get(result) == spot
      and agree_except(@rowers, old @rowers, result)
      and agree_except(@spots, old @spots, result)
  }

  id = @next_rower
  @check_new_name(id, rower.name)
  if id == number_limit { fail Refusal.out_of_numbers }
  @next_rower += 1
  @spots[id] = spot
  @rowers[id] = rower
  id
}

// `seen` is the rower as she was when the edit began. Another tab may have changed her since.
pub fn Sheet.amend_rower(edit self, id: RowerId, seen: Rower, rower: Rower) {
  spec is_free = every other_id, other in old @rowers {
    other_id == id or not new_names_clash(other.name, rower.name)
  }

  claim succeeds
    == ((old @rowers).get(id) == seen
      and (rower.name == seen.name or (is_valid_new_name(rower.name) and is_free)))
  claim if fails { identical(self, old self) } else { @rowers.get(id) == rower }
  claim identical(self, Sheet { ..old self, rowers: @rowers })
  claim agree_except(@rowers, old @rowers, id)

  claim if rower == Rower { ..seen, side: rower.side } {
    differ_only_in_boat_and_sides(self, old self)
  }

  // Nothing is overwritten unseen.
  claim @rowers.get(id) == (old @rowers).get(id) or (old @rowers).get(id) == seen

  current = @rowers.get(id) else fail Refusal.unknown_rower
  if current != seen { fail Refusal.rower_changed }
  if rower.name != current.name { @check_new_name(id, rower.name) }
  @rowers[id] = rower
}

fn Sheet.check_new_name(self, id: RowerId, name: Str) {
  if names.looks_blank(name) { fail Refusal.blank_name }
  if name.char_count() > longest_name { fail Refusal.long_name }
  @check_name_is_free(id, name)
}

fn Sheet.check_name_is_free(self, id: RowerId, name: Str) {
  key = names.shown_key(name)
  if @rowers.any((other, rower) => other != id and names.shown_key(rower.name) == key) {
    fail Refusal.name_taken
  }
}

pub fn Sheet.move_box(edit self, id: RowerId, spot: Spot) {
  claim differ_only_in_boxes(self, old self)
  claim if @rowers.has(id) { @spots.get(id) == spot }
  claim agree_except(@spots, old @spots, id)

  if @rowers.has(id) { @spots[id] = spot }
}

// A rower's races go with her, and nobody else's do. The sheet keeps them all.
pub fn Sheet.remove_rower(edit self, id: RowerId) {
  claim have_same_particulars(self, old self)
  claim not @rowers.has(id) and agree_except(@rowers, old @rowers, id)
  claim not @spots.has(id) and agree_except(@spots, old @spots, id)
  claim every number, _ in @races { (old @races).has(number) }
  claim every number, race in old @races {
    if race.first == id or race.second == id {
      not @races.has(number) and @waiting.get(number) == race
    } else {
      @races.get(number) == race
    }
  }

  claim every number, _ in @waiting { (old @waiting).has(number) or (old @races).has(number) }
  claim if (old @rowers).get(id) is some(rower) {
    @removed.keys() == (old @removed).keys() + [id]
      and @removed.get(id) == Removed { rower, spot: (old @spots)[id] }
  } else {
    identical(self, old self)
  }

  if not @rowers.has(id) { return }
  @removed[id] = Removed { rower: @rowers[id], spot: @spots[id] }
  @waiting = merged(@waiting, @races.filter((_, race) => race.involves(id)))
  @races.retain((_, race) => not race.involves(id))
  @rowers.retain((other, _) => other != id)
  @spots.retain((other, _) => other != id)

  // The rowers of every waiting race are still kept, on the sheet or off it.
  prove every other: RowerId {
    (@rowers.has(other) or @removed.has(other))
      == ((old @rowers).has(other) or (old @removed).has(other))
  }

  prove every number, race in @waiting {
    (old @waiting).get(number) == race or (old @races).get(number) == race
  }

  // Any two who are left were on the sheet before, where their names differed.
  proof names_differ_in_any_order(old @rowers)
  prove have_own_names(@rowers)
  proof names_differ_in_any_order(@rowers)
}

// `seen` is her entry as the coach saw it listed. Another tab may have changed the list since.
pub fn Sheet.bring_back(edit self, id: RowerId, seen: Removed) {
  spec is_free = every _, other in old @rowers { not new_names_clash(other.name, seen.rower.name) }
  claim succeeds == ((old @removed).get(id) == seen and is_free)
  claim if fails { identical(self, old self) } else { have_same_particulars(self, old self) }
  claim if succeeds {
    @rowers.get(id) == seen.rower and @spots.get(id) == seen.spot and not @removed.has(id)
  }

  // Each race returns as it was, once both of its rowers are on the sheet.
  claim every number, race in old @waiting {
    if @rowers.has(race.first) and @rowers.has(race.second) {
      @races.get(number) == race
    } else {
      @waiting.get(number) == race
    }
  }

  // No other rower, box or race is altered, and no race is made up.
  claim agree_except(@rowers, old @rowers, id) and agree_except(@spots, old @spots, id)
  claim agree_except(@removed, old @removed, id)
  claim every number, race in old @races { @races.get(number) == race }
  claim every number, _ in @races { (old @races).has(number) or (old @waiting).has(number) }
  claim every number, _ in @waiting { (old @waiting).has(number) }

  if @removed.get(id) != seen { fail Refusal.not_removed }

  // Her name isn't refused for looking blank, since she can't be renamed until she's back.
  @check_name_is_free(id, seen.rower.name)

  // Names that don't clash as new ones don't clash as saved ones either.
  prove every _, other in @rowers { not saved_names_clash(other.name, seen.rower.name) }
  @removed.retain((other, _) => other != id)
  @rowers = merged(@rowers, Map.of_pairs([(id, seen.rower)]))
  @spots = merged(@spots, Map.of_pairs([(id, seen.spot)]))
  returning = @waiting.filter((_, race) => @rowers.has(race.first) and @rowers.has(race.second))

  // So a race stays waiting only if one of its rowers is still away.
  prove every number, race in @waiting {
    returning.has(number) == (@rowers.has(race.first) and @rowers.has(race.second))
  }

  @races = merged(@races, returning)
  @waiting.retain((number, _) => not returning.has(number))

  // The others' names differed already, and hers has been checked against them.
  proof names_differ_in_any_order(old @rowers)
  prove have_own_names(@rowers)
  proof names_differ_in_any_order(@rowers)
}

// Erases a removed rower and all her races. `seen` is as it is for `bring_back`.
pub fn Sheet.forget(edit self, id: RowerId, seen: Removed) {
  claim succeeds == ((old @removed).get(id) == seen)
  claim if fails { identical(self, old self) } else { differ_only_in_removed(self, old self) }
  claim if succeeds {
    not @removed.has(id) and every _, race in @waiting { race.first != id and race.second != id }
  }

  claim agree_except(@removed, old @removed, id)
  claim every number, _ in @waiting { (old @waiting).has(number) }
  claim every number, race in old @waiting {
    race.first == id or race.second == id or @waiting.get(number) == race
  }

  if @removed.get(id) != seen { fail Refusal.not_removed }
  @removed.retain((other, _) => other != id)
  @waiting.retain((_, race) => not race.involves(id))
}

// The entries of both maps, by number. That puts whatever comes back where it used to be, which
// matters because ties between chains, stamps and swaps go by that order.
fn merged<V: Copy + Equal>(one: Map<Int, V>, other: Map<Int, V>) -> Map<Int, V> {
  claim every key, _ in result { one.has(key) or other.has(key) }
  claim every key: Int { identical(result.get(key), one.get(key) else other.get(key)) }

  Map.of(sorted_keys(one, other), key => (key, one.get(key) else other[key]))
}

fn sorted_keys<V>(one: Map<Int, V>, other: Map<Int, V>) -> List<Int> {
  claim every key: Int { result.has(key) == (one.has(key) or other.has(key)) }

  (one.keys() + other.keys()).sorted()
}

pub fn Sheet.add_race(edit self, race: Race) -> RaceNumber {
  claim succeeds
    == ((old self).can_swap(race.first, race.second) and (old self).has_room_for_race())
  claim if fails { identical(self, old self) } else { @races.get(result) == race }
  claim agree_apart_from_races(self, old self)
  claim if succeeds {
    not (old @races).has(result) and agree_except(@races, old @races, result)
  }

  @check_pair(race)
  number = @next_race
  if number == number_limit { fail Refusal.out_of_numbers }
  @next_race += 1
  @races[number] = race
  number
}

pub fn Sheet.amend_race(edit self, number: RaceNumber, race: Race) {
  claim succeeds == ((old @races).has(number) and (old self).can_swap(race.first, race.second))
  claim if fails { identical(self, old self) } else { @races.get(number) == race }
  claim differ_only_in_race(self, old self, number)

  if not @races.has(number) { fail Refusal.unknown_race }
  @check_pair(race)
  @races[number] = race
}

pub spec fn Sheet.can_swap(self, one: RowerId, other: RowerId) -> Bool {
  one != other and @rowers.has(one) and @rowers.has(other)
}

pub spec fn Sheet.has_room_for_race(self) -> Bool { @next_race < number_limit }

fn Sheet.check_pair(self, race: Race) {
  if race.first == race.second { fail Refusal.same_rower }
  if not @rowers.has(race.first) or not @rowers.has(race.second) { fail Refusal.unknown_rower }
}

// Moves one end of an arrow. The rower `to` takes over the seats, and so the times, of `from`.
pub fn Sheet.reconnect(edit self, number: RaceNumber, from: RowerId, to: Chosen) {
  claim succeeds
    == ((old @races).get(number) is some(was)
      and was.involves(from)
      and (old self).has_by_name(to)
      and (old self).can_swap(to.id, if was.first == from { was.second } else { was.first }))
  claim if fails { identical(self, old self) }
  claim differ_only_in_race(self, old self, number)
  claim if succeeds and (old @races).get(number) is some(was) {
    @races.get(number)
      == if was.first == from {
        Race { ..was, first: to.id }
      } else {
        Race { ..was, second: to.id }
      }
  }

  var race = copy (@races.get(number) else fail Refusal.unknown_race)
  if not race.involves(from) { fail Refusal.unknown_rower }
  @check_chosen(to)
  if race.first == from { race.first = to.id } else { race.second = to.id }
  @amend_race(number, race)
}

// Sets a race aside, or counts it again. Either way it keeps its times.
pub fn Sheet.set_aside(edit self, number: RaceNumber, is_set_aside: Bool) {
  claim differ_only_in_race(self, old self, number)
  claim @races.get(number) == (old @races).get(number).map(was => Race { ..was, is_set_aside })

  if edit @races.get(number) is some(race) { race.is_set_aside = is_set_aside }
}

pub fn Sheet.remove_race(edit self, number: RaceNumber) {
  claim not @races.has(number)
  claim differ_only_in_race(self, old self, number)

  @races.retain((other, _) => other != number)
}
