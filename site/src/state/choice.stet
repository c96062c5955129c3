// What the coach has picked on the map, to look at more closely.
import ../rules/chains { Chain }
import ../rules/race { RaceNumber, RowerId }
import ../rules/sheet { Sheet }
import ./desk
import ./results
import ./saving

pub type Choice =
  | nothing
  | rower(RowerId)
  | pair(RowerId, RowerId)
  | race(RaceNumber)
  | stamp(List<RaceNumber>)

const chains_at_a_time = 6

var picked = Choice.nothing
var traced_position = 0
pub var most_chains = chains_at_a_time

// The sheet that `picked` refers to, which is compared with the one that another tab has saved.
var picked_on = desk.current

// What was picked may since have gone, and Undo or Redo may yet bring it back.
pub live current = if is_on_sheet(@picked) { @picked } else { Choice.nothing }

// One chain more than is listed shows whether there are others.
live found_chains: List<Chain> = if @current is :pair(one, other) {
  chains.between(desk.current.races, one, other, @most_chains + 1)
} else {
  []
}

pub live listed_chains: List<Chain> = @found_chains[..min(@most_chains, @found_chains.size)]
pub live has_more_chains = @found_chains.size > @most_chains
pub live traced_chain: Chain? = @listed_chains.get(@traced_position) else @listed_chains.first()

// The races to go over with a highlighter.
pub live marked_races: List<RaceNumber> = match @current {
  :nothing => []
  :rower(id) => desk.current.races_of(id)
  :pair(_, _) => @traced_chain?.races() else []
  :race(number) => [number]
  :stamp(races) => races
}

pub live rowers: List<RowerId> = match @current {
  :rower(id) => [id]
  :pair(one, other) => [one, other]
  :nothing | :race(_) | :stamp(_) => []
}

// While two rowers are compared, the races that are on none of the listed chains recede.
pub fn is_faded(race: RaceNumber) -> Bool {
  @current is :pair(_, _) and not @listed_chains.any(chain => chain.races().has(race))
}

fn is_on_sheet(choice: Choice) -> Bool {
  match choice {
    :nothing => true
    :rower(id) => desk.current.rowers.has(id)
    :pair(one, other) => desk.current.rowers.has(one) and desk.current.rowers.has(other)
    :race(number) => desk.current.races.has(number)
    :stamp(races) => results.stamp_on(races) is not none
  }
}

// This comes before each change, which could give an undone rower's or race's number to another.
pub fn drop_if_gone() { @picked = @current }

// This comes after each change, from any tab, so that the choice refers to the sheet as it is now.
pub fn carry_over() { @picked_on = desk.current }

// There's no telling another tab's edit from its undoing one rower or race and adding another, so a
// choice only outlasts its change if the names and the times are as they were.
pub fn drop_unless_same() {
  (before, after) = (@picked_on, desk.current)
  is_same = match @picked {
    :nothing => true
    :rower(id) => is_same_rower(before, after, id)
    :pair(one, other) => is_same_rower(before, after, one) and is_same_rower(before, after, other)
    :race(number) => is_same_race(before, after, number)
    :stamp(races) => races.all(number => is_same_race(before, after, number))
  }

  if not is_same { clear() }
  carry_over()
}

fn is_same_rower(before: Sheet, after: Sheet, id: RowerId) -> Bool {
  before.rowers.has(id) and after.has_by_name(before.chosen(id))
}

fn is_same_race(before: Sheet, after: Sheet, number: RaceNumber) -> Bool {
  (some(was), some(now)) = (before.races.get(number), after.races.get(number)) else return false
  (was.first, was.second, was.times()) == (now.first, now.second, now.times())
    and is_same_rower(before, after, now.first)
    and is_same_rower(before, after, now.second)
}

pub fn pick(choice: Choice) {
  @picked = choice
  @traced_position = 0
  @most_chains = chains_at_a_time
}

pub fn list_more_chains() { @most_chains += chains_at_a_time }

pub fn trace_chain(position: Int) { @traced_position = position }

pub fn clear() { pick(:nothing) }

pub fn toggle(choice: Choice) {
  pick(if @current == choice { :nothing } else { choice })
}

// A second rower makes a pair, and a third starts again.
pub fn toggle_rower(id: RowerId) {
  pick(match @current {
    :rower(one) => if one == id { :nothing } else { :pair(one, id) }
    :pair(one, other) if one == id => :rower(other)
    :pair(one, other) if other == id => :rower(one)
    else => :rower(id)
  })
}

pub fn set_aside(race: RaceNumber, is_set_aside: Bool) {
  // Catching up ends the choice if another tab has put a different race under this number.
  saving.catch_up()
  if @marked_races.has(race) { desk.change(it => it.set_aside(race, is_set_aside)) }
}

pub fn remove_chosen() {
  saving.catch_up()
  match copy @current {
    :rower(id) => {
      races = desk.current.races_of(id).size.with_noun("race", "races")
      notice = "Removed {desk.current.name(id)} and {races}."
      desk.change(it => it.remove_rower(id))
      desk.offer_undo(notice)
    }
    :race(number) => {
      desk.change(it => it.remove_race(number))
      desk.offer_undo("Removed race {number}.")
    }
    :nothing | :pair(_, _) | :stamp(_) => {}
  }
}
