// Loops of races whose margins don't add up.
//
// Going round a loop brings you back to the same rower, so its margins should add up to nothing. It
// fails if they miss by more than the allowance for each of its races could explain.
import ./chains { Chain, Step }
import ./race { Race, RaceNumber, RowerId }
import ./sheet { Allowance }

// A loop is known by its races, wherever it starts and whichever way it goes.
pub fn races_in(round: Chain) -> List<RaceNumber> { round.races().sorted() }

// The most that a loop may miss by.
pub fn allowed(round: Chain, allowance: Allowance) -> Int { round.steps.size * allowance }

// For each step of a stamped loop, how much more than the allowance its lead may be too great by.
type Excuses = Map<Step, Int>

fn excuse_for(step: Step, excuses: Excuses) -> Int { excuses.get(step) else 0 }

fn is_accounted_for(round: Chain, allowance: Allowance, excuses: Excuses) -> Bool {
  excess = round.lead() - allowed(round, allowance)
  excess <= 0 or excess <= round.steps.sum(step => excuse_for(step, excuses))
}

spec fn is_loop(round: Chain, steps: [Step]) -> Bool {
  round.steps.first() is some(step) and round.runs(steps, step.from, step.from)
}

// The loops to stamp, shortest and then worst first, each taken the way that makes its lead
// positive.
//
// One bad race spoils every long way round that includes it, and stamping all of those would bury
// the map. So a failing loop may go unstamped, but only if the races that it shares with stamped
// ones could account for its miss.
pub fn to_stamp(races: Map<RaceNumber, Race>, allowance: Allowance) -> List<Chain> {
  claim every round in result {
    round.steps.sum(step => step.lead) > round.steps.size * allowance
  }

  claim every round in result { is_loop(round, chains.steps_of(races)) }

  steps = chains.steps_of(races)
  var stamped = List<Chain>(), marked = Set<RaceNumber>(), excuses: Excuses = Map()
  loop {
    failing = shortest_failing(steps, allowance, excuses)
    if failing.is_empty() { return stamped }
    for round in failing.sorted_by(round => -round.lead()) {
      adds_no_race = round.steps.all(step => marked.has(step.race))
      if adds_no_race and is_accounted_for(round, allowance, excuses) { continue }
      marked.extend(round.races())
      add_excuses(edit excuses, round, allowance)
      stamped.push(round)
    }
  }
}

// Any one race may be off by the whole miss, and by as much again as the others could have hidden.
fn add_excuses(edit excuses: Excuses, round: Chain, allowance: Allowance) {
  off_by = round.lead() + (round.steps.size - 1) * allowance
  for step in round.steps {
    excuses[step] = max(excuse_for(step, excuses), off_by - allowance)
  }
}

type Walk { chain: Chain, unexcused_lead: Int }

// For each start and end, the walk of a given length that has the greatest unexcused lead.
type Walks = Map<(RowerId, RowerId), Walk>

spec fn join_their_ends(walks: Walks, steps: [Step]) -> Bool {
  every ends, walk in walks { walk.chain.runs(steps, ends.0, ends.1) }
}

// Of the shortest loops that aren't accounted for, the worst that begins with each step. None
// passes a rower twice, since it would then split into two shorter loops, and one of those would
// have been found first.
fn shortest_failing(steps: [Step], allowance: Allowance, excuses: Excuses) -> List<Chain> {
  claim every round in result { round.lead() > round.steps.size * allowance }
  claim every round in result { is_loop(round, steps) }

  rowers = Set.of(steps.map(step => step.from)).keys()
  no_steps = Walk { chain: Chain { steps: [] }, unexcused_lead: 0 }
  var walks: Walks = Map.of(rowers, rower => ((rower, rower), no_steps))
  for _ in 1..rowers.size {
    walks = lengthened(walks, rowers, steps, excuses)
    rounds = closed(walks, steps)
    failing = rounds.filter(round => not is_accounted_for(round, allowance, excuses))
    if not failing.is_empty() { return failing }
  }

  []
}

// For each step, the loop that goes on by a walk back to its start.
fn closed(walks: Walks, steps: [Step]) -> List<Chain> {
  proved require join_their_ends(walks, steps)
  claim every round in result { is_loop(round, steps) }

  var rounds = List<Chain>()
  for step in steps {
    back = walks.get((step.to, step.from)) else continue
    rounds.push(Chain { steps: [step] + back.chain.steps })
  }

  rounds
}

fn lengthened(walks: Walks, rowers: [RowerId], steps: [Step], excuses: Excuses) -> Walks {
  proved require join_their_ends(walks, steps)
  claim join_their_ends(result, steps)

  var longer: Walks = Map()
  for step in steps {
    gain = step.lead - excuse_for(step, excuses)
    for start in rowers {
      walk = walks.get((start, step.from)) else continue
      ends = (start, step.to)
      unexcused_lead = walk.unexcused_lead + gain
      if longer.get(ends) is some(best) and best.unexcused_lead >= unexcused_lead { continue }
      longer[ends] = Walk { chain: walk.chain.followed_by(step), unexcused_lead }
    }
  }

  longer
}
