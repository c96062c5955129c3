// A race as it's being typed in.
import time { Date }
import ./race { Piece, Race, RaceNumber }
import ./sheet { Chosen, Refusal, Sheet, agree_apart_from_races, differ_only_in_race }
import ./stopwatch { Time, clock }

// `seen` is the race as it was when the form opened. Another tab may have changed it since.
pub type Purpose =
  | new
  | amend(number: RaceNumber, seen: Race)
  | rerun(number: RaceNumber, seen: Race)

// The mark of being set aside doesn't matter, since no form shows it.
spec fn Purpose.has_seen(self, number: RaceNumber, race: Race) -> Bool {
  match self {
    :new => false
    :amend(opened, seen) | :rerun(opened, seen) => opened == number
      and race == Race { ..seen, is_set_aside: race.is_set_aside }
  }
}

pub data PieceDraft { boat_a: Text = "", boat_b: Text = "" }

pub data RaceDraft {
  purpose: Purpose = :new,
  first: Chosen? = none,
  second: Chosen? = none,
  before: PieceDraft = PieceDraft {},
  after: PieceDraft = PieceDraft {},
  day: Date? = none,
  note: Text = "",
  // Whether a rerun sets aside the race that it repeats.
  replaces_earlier: Bool = true,
}

pub type Problem = missing_rower | same_rower | missing_time | unreadable_time(Text)

pub fn Problem.message(self) -> Text {
  match self {
    :missing_rower => "Choose the two rowers who swapped."
    :same_rower => Refusal.same_rower.message
    :missing_time => "Enter all four times, and the arrow will follow."
    :unreadable_time(typed) => "“{typed}” isn't a time. Write it as 3:24.6, or as 204.6 seconds."
  }
}

pub fn amending(sheet: Sheet, number: RaceNumber, race: Race) -> RaceDraft {
  claim result.purpose == :amend(number, race)
  claim result.before.reads_as(race.before) and result.after.reads_as(race.after)

  // A form that's saved untouched gives the race back. `enter` keeps its mark of being set aside.
  claim if result.race() returns saved {
    saved == Race { ..race, note: race.note.trim(), is_set_aside: false }
  }

  RaceDraft {
    purpose: :amend(number, race),
    first: sheet.chosen(race.first),
    second: sheet.chosen(race.second),
    before: written_out(race.before),
    after: written_out(race.after),
    day: race.day,
    note: race.note,
  }
}

fn written_out(piece: Piece) -> PieceDraft {
  PieceDraft { boat_a: clock(piece.boat_a), boat_b: clock(piece.boat_b) }
}

fn PieceDraft.piece(self) -> Piece {
  Piece { boat_a: read_time(@boat_a), boat_b: read_time(@boat_b) }
}

fn read_time(typed: Str) -> Time {
  if typed.is_blank() { fail Problem.missing_time }
  stopwatch.parse(typed) else fail Problem.unreadable_time(typed)
}

spec fn PieceDraft.reads_as(self, piece: Piece) -> Bool {
  stopwatch.parse(@boat_a) == piece.boat_a and stopwatch.parse(@boat_b) == piece.boat_b
}

pub fn RaceDraft.race(self) -> Race {
  // Each part of the race comes from its own field, so changing one field changes no other part.
  claim if succeeds {
    @first?.id == result.first
      and @second?.id == result.second
      and @before.reads_as(result.before)
      and @after.reads_as(result.after)
      and result.day == @day
      and result.note == @note.trim()
      and not result.is_set_aside
  }

  (some(first), some(second)) = (@first, @second) else fail Problem.missing_rower
  if first.id == second.id { fail Problem.same_rower }
  Race {
    first: first.id,
    second: second.id,
    before: @before.piece(),
    after: @after.piece(),
    day: @day,
    note: @note.trim(),
  }
}

// Enters the race that was read from this draft, and returns its number.
pub fn RaceDraft.enter(self, race: Race, edit sheet: Sheet) -> RaceNumber {
  require @first?.id == race.first and @second?.id == race.second
  claim if fails { identical(sheet, old sheet) } else { agree_apart_from_races(sheet, old sheet) }

  // The times are saved under the very names that the coach chose.
  claim if succeeds {
    sheet.rowers.get(sheet.races[result].first)?.name == @first?.name
      and sheet.rowers.get(sheet.races[result].second)?.name == @second?.name
  }

  // A form alters no race but the very one that it was opened on.
  claim every number, was in (old sheet).races {
    sheet.races.get(number) == was or @purpose.has_seen(number, was)
  }

  // So long as both rowers keep their names, only a change to that race gets in a form's way.
  spec has_pair = @first is some(first)
    and @second is some(second)
    and first.id != second.id
    and (old sheet).has_by_name(first)
    and (old sheet).has_by_name(second)

  claim if @purpose is :amend(number, _) and (old sheet).races.get(number) is some(was) {
    succeeds == (has_pair and @purpose.has_seen(number, was))
  }

  spec would_replace_another = @purpose is :rerun(earlier, _)
    and @replaces_earlier
    and (old sheet).races.get(earlier) is some(was)
    and not @purpose.has_seen(earlier, was)

  claim if @purpose is not :amend(_, _) {
    succeeds == (has_pair and not would_replace_another and (old sheet).has_room_for_race())
  }

  claim if succeeds and @purpose is :amend(number, _) {
    result == number
      and differ_only_in_race(sheet, old sheet, number)
      and sheet.races.get(number)
        == Race { ..race, is_set_aside: (old sheet).races[number].is_set_aside }
  }

  // A new race goes in as it was typed, and sets aside only a race that it replaces.
  claim if succeeds and @purpose is not :amend(_, _) {
    sheet.races.get(result) == race and every other, was in (old sheet).races {
      is_replaced = @purpose is :rerun(earlier, _) and earlier == other and @replaces_earlier
      sheet.races.get(other) == Race { ..was, is_set_aside: was.is_set_aside or is_replaced }
    }
  }

  (some(first), some(second)) = (@first, @second) else panic("a race has been read from this draft")
  sheet.check_chosen(first)
  sheet.check_chosen(second)
  if @purpose is :amend(number, seen) {
    if has_changed(sheet, number, seen) { fail Refusal.race_changed }
    is_set_aside = sheet.races.get(number)?.is_set_aside else false
    sheet.amend_race(number, Race { ..race, is_set_aside })
    return number
  }

  if @purpose is :rerun(earlier, seen) and @replaces_earlier and has_changed(sheet, earlier, seen) {
    fail Refusal.earlier_changed
  }

  number = sheet.add_race(race)

  // If another tab has undone the earlier race, its rerun is given the same number.
  if @purpose is :rerun(earlier, _) and @replaces_earlier and earlier != number {
    sheet.set_aside(earlier, true)
  }

  number
}

fn has_changed(sheet: Sheet, number: RaceNumber, seen: Race) -> Bool {
  sheet.races.get(number) is some(race) and Race { ..race, is_set_aside: seen.is_set_aside } != seen
}

// No piece takes under half a minute, so such a time is probably minutes, as in 3.24 for 3:24.
pub fn looks_too_quick(race: Race) -> Bool { race.times().any(time => time < 3000) }

// Boats in a seat race finish close together, so a time that's over a fifth longer than another was
// probably mistyped too.
pub fn looks_mistyped(race: Race) -> Bool {
  spec slowest =
    max(max(race.before.boat_a, race.before.boat_b), max(race.after.boat_a, race.after.boat_b))
  spec fastest =
    min(min(race.before.boat_a, race.before.boat_b), min(race.after.boat_a, race.after.boat_b))
  claim result == (fastest < 30 * 100 or 5 * (slowest - fastest) > fastest)

  times = race.times()
  looks_too_quick(race) or times.any(slow => times.any(fast => slow * 5 > fast * 6))
}
