// A race as it's being typed in.
import time { Date }
import ./race { Piece, Race, RaceNumber, RowerId }
import ./sheet { Refusal, Sheet }
import ./stopwatch { Time, clock }

pub type Purpose = new | amend(RaceNumber) | rerun(RaceNumber)

pub data PieceDraft { boat_a: Text = "", boat_b: Text = "" }

pub data RaceDraft {
  purpose: Purpose = :new,
  first: RowerId? = none,
  second: RowerId? = none,
  before: PieceDraft = PieceDraft {},
  after: PieceDraft = PieceDraft {},
  day: Date? = none,
  note: Text = "",
  // Whether a rerun sets aside the race that it repeats.
  replaces_earlier: Bool = true,
}

pub type Problem = missing_rower | same_rower | missing_time | unreadable_time(Text)

pub fn Problem.message(self) -> Text {
  match self {
    :missing_rower => "Choose the two rowers who swapped."
    :same_rower => Refusal.same_rower.message
    :missing_time => "Enter all four times, and the arrow will follow."
    :unreadable_time(typed) => "“{typed}” isn't a time. Write it as 3:24.6, or as 204.6 seconds."
  }
}

pub fn amending(number: RaceNumber, race: Race) -> RaceDraft {
  RaceDraft {
    purpose: :amend(number),
    first: race.first,
    second: race.second,
    before: written_out(race.before),
    after: written_out(race.after),
    day: race.day,
    note: race.note,
  }
}

fn written_out(piece: Piece) -> PieceDraft {
  PieceDraft { boat_a: clock(piece.boat_a), boat_b: clock(piece.boat_b) }
}

fn PieceDraft.piece(self) -> Piece {
  Piece { boat_a: read_time(@boat_a), boat_b: read_time(@boat_b) }
}

fn read_time(typed: Str) -> Time {
  if typed.is_blank() { fail Problem.missing_time }
  stopwatch.parse(typed) else fail Problem.unreadable_time(typed)
}

pub fn RaceDraft.race(self) -> Race {
  (some(first), some(second)) = (@first, @second) else fail Problem.missing_rower
  if first == second { fail Problem.same_rower }
  Race {
    first,
    second,
    before: @before.piece(),
    after: @after.piece(),
    day: @day,
    note: @note.trim(),
  }
}

// Enters the race that was read from this draft, and returns its number.
pub fn RaceDraft.enter(self, race: Race, edit sheet: Sheet) -> RaceNumber {
  if @purpose is :amend(number) {
    is_set_aside = sheet.races.get(number)?.is_set_aside else false
    sheet.amend_race(number, Race { ..race, is_set_aside })
    return number
  }

  number = sheet.add_race(race)
  if @purpose is :rerun(earlier) and @replaces_earlier { sheet.set_aside(earlier, true) }
  number
}

// Boats in a seat race finish close together, so a time that's a fifth longer than another was
// probably mistyped.
pub fn looks_mistyped(race: Race) -> Bool {
  times = race.times()
  times.any(slow => times.any(fast => slow * 5 > fast * 6))
}
