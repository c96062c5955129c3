// What the coach has picked on the map, to look at more closely.
import ../rules/race { RaceNumber, RowerId }
import ./desk

pub type Choice = nothing | rower(RowerId) | race(RaceNumber)

var picked = Choice.nothing

// What was picked may since have gone, through a removal, an undo or another tab.
pub live current = if is_on_sheet(@picked) { @picked } else { Choice.nothing }

// The races to go over with a highlighter.
pub live marked_races: List<RaceNumber> = match @current {
  :nothing => []
  :rower(id) => desk.current.races_of(id)
  :race(number) => [number]
}

pub live rowers: List<RowerId> = match @current {
  :rower(id) => [id]
  :nothing | :race(_) => []
}

fn is_on_sheet(choice: Choice) -> Bool {
  match choice {
    :nothing => true
    :rower(id) => desk.current.rowers.has(id)
    :race(number) => desk.current.races.has(number)
  }
}

pub fn pick(choice: Choice) { @picked = choice }

pub fn clear() { pick(:nothing) }

pub fn toggle(choice: Choice) {
  pick(if @current == choice { :nothing } else { choice })
}

pub fn toggle_rower(id: RowerId) { toggle(:rower(id)) }

pub fn remove_chosen() {
  match copy @current {
    :rower(id) => {
      races = desk.current.races_of(id).size.with_noun("race", "races")
      notice = "Removed {desk.current.name(id)} and {races}."
      desk.change(it => it.remove_rower(id))
      desk.offer_undo(notice)
    }
    :race(number) => {
      desk.change(it => it.remove_race(number))
      desk.offer_undo("Removed race {number}.")
    }
    :nothing => {}
  }
}
