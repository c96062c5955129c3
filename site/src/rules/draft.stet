// A race as it's being typed in.
import time { Date }
import ./race { Piece, Race, RaceNumber, RowerId }
import ./sheet { Refusal, Sheet }
import ./stopwatch { clock }

pub type Purpose = new | amend(RaceNumber) | rerun(RaceNumber)

pub data RaceDraft {
  purpose: Purpose = :new,
  first: RowerId? = none,
  second: RowerId? = none,
  // Boat A's and boat B's before the swap, and then theirs after it.
  times: List<Text> = ["", "", "", ""],
  day: Date? = none,
  note: Text = "",
  // Whether a rerun sets aside the race that it repeats.
  replaces_earlier: Bool = true,
}

pub type Problem = missing_rower | same_rower | missing_time | unreadable_time(Text)

pub fn Problem.message(self) -> Text {
  match self {
    :missing_rower => "Choose the two rowers who swapped."
    :same_rower => Refusal.same_rower.message
    :missing_time => "Enter all four times, and the arrow will follow."
    :unreadable_time(typed) => "“{typed}” isn't a time. Write it as 3:24.6, or as 204.6 seconds."
  }
}

pub fn amending(number: RaceNumber, race: Race) -> RaceDraft {
  RaceDraft {
    purpose: :amend(number),
    first: race.first,
    second: race.second,
    times: race.times().map(clock),
    day: race.day,
    note: race.note,
  }
}

pub fn RaceDraft.race(self) -> Race {
  (some(first), some(second)) = (@first, @second) else fail Problem.missing_rower
  if first == second { fail Problem.same_rower }
  times = @times.map(typed => {
    if typed.is_blank() { fail Problem.missing_time }
    stopwatch.parse(typed) else fail Problem.unreadable_time(typed)
  })

  Race {
    first,
    second,
    before: Piece { boat_a: times[0], boat_b: times[1] },
    after: Piece { boat_a: times[2], boat_b: times[3] },
    day: @day,
    note: @note.trim(),
  }
}

// Enters the race that was read from this draft, and returns its number.
pub fn RaceDraft.enter(self, race: Race, edit sheet: Sheet) -> RaceNumber {
  if @purpose is :amend(number) {
    is_set_aside = sheet.races.get(number)?.is_set_aside else false
    sheet.amend_race(number, Race { ..race, is_set_aside })
    return number
  }

  number = sheet.add_race(race)
  if @purpose is :rerun(earlier) and @replaces_earlier { sheet.set_aside(earlier, true) }
  number
}

// Boats in a seat race finish close together, so a time that's a fifth longer than another was
// probably mistyped.
pub fn looks_mistyped(race: Race) -> Bool {
  times = race.times()
  times.any(slow => times.any(fast => slow * 5 > fast * 6))
}
