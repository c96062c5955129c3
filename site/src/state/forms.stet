// Which form is open over the sheet.
import locale
import ../rules/draft { RaceDraft }
import ../rules/race { RaceNumber, RowerId }
import ./desk

pub type Form = new_rower | rower(RowerId) | race(RaceDraft)

pub var open: Form? = none

pub fn show(form: Form) { @open = form }

pub fn close() { @open = none }

pub fn record_race(first: RowerId?, second: RowerId?, purpose: draft.Purpose = :new) {
  show(:race(RaceDraft {
    purpose,
    first: first.map(id => desk.current.chosen(id)),
    second: second.map(id => desk.current.chosen(id)),
    day: locale.local_date(Clock.now()),
  }))
}

pub fn rerun(number: RaceNumber) {
  earlier = desk.current.races[number]
  record_race(earlier.first, earlier.second, purpose: :rerun(number, earlier))
}
