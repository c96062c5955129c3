// The chains of races between two rowers, and the margin that each implies.
import ./race { Race, RaceNumber, RowerId }

// One race, crossed in either direction. `lead` is how much faster `from` was than `to`.
pub data Step { race: RaceNumber, from: RowerId, to: RowerId, lead: Int }

// Steps that follow on from one another.
pub data Chain { steps: List<Step> }

// How much faster the chain says that its first rower is than its last.
pub fn Chain.lead(self) -> Int { @steps.sum(step => step.lead) }

// Whether the chain goes from one rower to the other without a break, by some of `steps`.
pub spec fn Chain.runs(self, steps: [Step], from: RowerId, to: RowerId) -> Bool {
  if @steps.is_empty() { return from == to }
  @steps[0].from == from
    and @steps[@steps.size - 1].to == to
    and (every at in 1..@steps.size { @steps[at - 1].to == @steps[at].from })
    and every step in @steps { steps.has(step) }
}

pub fn Chain.races(self) -> List<RaceNumber> { @steps.map(step => step.race) }

pub fn Chain.visits(self, rower: RowerId) -> Bool {
  @steps.any(step => step.from == rower or step.to == rower)
}

pub fn Chain.followed_by(self, step: Step) -> Chain { Chain { steps: @steps + [step] } }

// Both ways across each race that counts.
pub fn steps_of(races: Map<RaceNumber, Race>) -> List<Step> {
  claim every step in result { is_counted_result(races, step) }
  claim every step: Step {
    if is_counted_result(races, step) { result.has(step) }
  }

  var steps = List<Step>()
  for number, race in races {
    invariant every step: Step {
      if is_counted_result(races, step) and not _rest.has(step.race) { steps.has(step) }
    }

    if race.is_set_aside { continue }
    steps.push(Step { race: number, from: race.first, to: race.second, lead: race.swing() })
    steps.push(Step { race: number, from: race.second, to: race.first, lead: -race.swing() })
  }

  steps
}

spec fn is_counted_result(races: Map<RaceNumber, Race>, step: Step) -> Bool {
  race = races.get(step.race) else return false
  arrow = race.outcome()
  is_along = step.from == arrow.winner and step.to == arrow.loser and step.lead == arrow.margin
  is_against = step.from == arrow.loser and step.to == arrow.winner and step.lead == -arrow.margin
  not race.is_set_aside and (is_along or is_against)
}

// A chain that has got as far as `at`, and the fewest steps that it can have once it's finished.
type Partial { chain: Chain, at: RowerId, least_size: Int }

// The `most` shortest chains between two different rowers that pass nobody twice, shortest first.
// A busy sheet has millions, so only those that are known to lead somewhere are followed.
pub fn between(races: Map<RaceNumber, Race>, from: RowerId, to: RowerId, most: Int) -> List<Chain> {
  claim every chain in result { chain.runs(steps_of(races), from, to) }

  steps = steps_of(races)
  var found = List<Chain>()
  var open: List<Partial> = [Partial { chain: Chain { steps: [] }, at: from, least_size: 0 }]
  while found.size < most and not open.is_empty() {
    invariant every partial in open { partial.chain.runs(steps, from, partial.at) }

    open.sort_by(partial => (partial.least_size, -partial.chain.steps.size))
    best = open.remove(0)
    if best.at == to { found.push(best.chain) } else { open.append(ways_on(best, steps, to)) }
  }

  found
}

fn ways_on(partial: Partial, steps: [Step], goal: RowerId) -> List<Partial> {
  claim every from: RowerId {
    if partial.chain.runs(steps, from, partial.at) {
      every way in result { way.chain.runs(steps, from, way.at) }
    }
  }

  unused = steps.filter(step => step.to != partial.at and not partial.chain.visits(step.to))
  distances = distances_from(goal, unused)
  unused.filter(step => step.from == partial.at).filter_map(step => {
    chain = partial.chain.followed_by(step)
    least_size = chain.steps.size + (try distances.get(step.to))
    Partial { chain, at: step.to, least_size }
  })
}

// How many steps it takes to reach each rower who can be reached.
fn distances_from(start: RowerId, steps: [Step]) -> Map<RowerId, Int> {
  var distances = Map<RowerId, Int>(), visited = 0
  distances[start] = 0

  // A Map keeps its order, so it serves as the queue too.
  while visited < distances.size {
    (rower, distance) = (distances.key_at(visited), distances.value_at(visited))
    for step in steps {
      if step.from == rower and not distances.has(step.to) { distances[step.to] = distance + 1 }
    }

    visited += 1
  }

  distances
}
