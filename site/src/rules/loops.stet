// Loops of races whose margins don't add up.
//
// Going round a loop brings you back to the same rower, so its margins should add up to nothing. It
// fails if they miss by more than the allowance for each of its races could explain.
import ./chains { Chain, Step }
import ./race { Race, RaceNumber, RowerId }
import ./sheet { Allowance }

// A loop is known by its races, wherever it starts and whichever way it goes.
pub fn races_in(round: Chain) -> List<RaceNumber> { round.races().sorted() }

// The most that a loop may miss by.
pub fn allowed(round: Chain, allowance: Allowance) -> Int { round.steps.size * allowance }

fn excess(round: Chain, allowance: Allowance) -> Int { round.lead() - allowed(round, allowance) }

spec fn is_loop(round: Chain, steps: [Step]) -> Bool {
  round.steps.first() is some(step) and round.runs(steps, step.from, step.from)
}

// The loops to stamp, shortest and then worst first, each taken the way that makes its lead
// positive.
//
// One bad race spoils every long way round that includes it, and stamping all of those would bury
// the map. So a failing loop may go unstamped, but only if it shares a race with a stamped one
// that's no longer.
pub fn to_stamp(races: Map<RaceNumber, Race>, allowance: Allowance) -> List<Chain> {
  claim every round in result {
    round.steps.sum(step => step.lead) > round.steps.size * allowance
  }

  claim every round in result { is_loop(round, chains.steps_of(races)) }

  steps = chains.steps_of(races)
  var stamped = List<Chain>(), marked = Set<RaceNumber>()
  loop {
    unmarked = steps.filter(step => not marked.has(step.race))
    failing = shortest_failing(unmarked, allowance)
    prove every round in failing { is_loop(round, steps) }
    if failing.is_empty() { return stamped }
    for round in failing.sorted_by(round => -round.lead()) {
      if round.steps.all(step => marked.has(step.race)) { continue }
      marked.extend(round.races())
      stamped.push(round)
    }
  }
}

// For each start and end, the walk of a given length that has the greatest lead.
type Walks = Map<(RowerId, RowerId), Chain>

spec fn join_their_ends(walks: Walks, steps: [Step]) -> Bool {
  every ends, walk in walks { walk.runs(steps, ends.0, ends.1) }
}

// Of the failing loops that have the fewest races, the worst that begins with each step. None
// passes a rower twice, since it would then split into two shorter loops, and one of those would
// fail too.
fn shortest_failing(steps: [Step], allowance: Allowance) -> List<Chain> {
  claim every round in result { round.lead() > round.steps.size * allowance }
  claim every round in result { is_loop(round, steps) }

  rowers = Set.of(steps.map(step => step.from)).keys()
  var walks: Walks = Map.of(rowers, rower => ((rower, rower), Chain { steps: [] }))
  for _ in 1..rowers.size {
    walks = lengthened(walks, rowers, steps)
    rounds = steps.filter_map(step => Chain {
      steps: [step] + (try walks.get((step.to, step.from))).steps,
    })

    failing = rounds.filter(round => excess(round, allowance) > 0)
    if not failing.is_empty() { return failing }
  }

  []
}

fn lengthened(walks: Walks, rowers: [RowerId], steps: [Step]) -> Walks {
  proved require join_their_ends(walks, steps)
  claim join_their_ends(result, steps)

  var longer: Walks = Map()
  for start in rowers {
    for step in steps {
      walk = walks.get((start, step.from)) else continue
      ends = (start, step.to)
      if longer.get(ends) is some(best) and best.lead() >= walk.lead() + step.lead { continue }
      longer[ends] = walk.followed_by(step)
    }
  }

  longer
}
