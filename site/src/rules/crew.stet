// Who has a place in the boat as the results stand, and which swap would best settle the last one.
import ./race { RowerId }
import ./ranking { Group, Ranking }
import ./sheet { Places, Sheet }

pub table Verdict | label: Str {
  seated          | "In the boat"
  undecided       | "Undecided"
  out             | "Out"
}

pub fn candidates_on(sheet: Sheet) -> List<RowerId> {
  claim every id: RowerId {
    result.has(id) == (sheet.rowers.get(id) is some(rower) and rower.is_candidate)
  }

  sheet.rowers.keys().filter(id => sheet.rowers[id].is_candidate)
}

// Counts from 1 within the rower's own group. Rowers who are level share a rank.
pub fn rank(ranking: Ranking, candidates: [RowerId], rower: RowerId) -> Int {
  candidates.count(other => ranking.is_ahead(other, rower)) + 1
}

// Where a rower would come if she lost to everyone who's level with her or not linked to her.
fn worst_rank(ranking: Ranking, candidates: [RowerId], rower: RowerId) -> Int {
  claim result == candidates.size - candidates.count(other => ranking.is_ahead(rower, other))

  candidates.count(other => not ranking.is_ahead(rower, other))
}

pub fn verdict(ranking: Ranking, candidates: [RowerId], places: Places, rower: RowerId) -> Verdict {
  if worst_rank(ranking, candidates, rower) <= places { return :seated }
  if rank(ranking, candidates, rower) > places { :out } else { :undecided }
}

// Those who have a place, in the order of `candidates`.
pub fn seated(ranking: Ranking, candidates: [RowerId], places: Places) -> List<RowerId> {
  claim result.size <= places
  claim every rower: RowerId {
    result.has(rower)
      == (candidates.has(rower) and worst_rank(ranking, candidates, rower) <= places)
  }

  crew = candidates.filter(rower => verdict(ranking, candidates, places, rower) == :seated)

  // Whichever of them is furthest behind is ahead of none of the rest, so they all count against
  // her.
  spec last = crew.max_by(rower => ranking.gap(rower))
  prove crew.size == candidates.count(other => crew.has(other))
  prove if last is some(slowest) {
    every other in crew { not ranking.is_ahead(slowest, other) }
  }

  prove if last is some(slowest) { crew.size <= worst_rank(ranking, candidates, slowest) }
  crew
}

// Nobody is left out for a rower whom she's ahead of, or level with.
pub proof fn nobody_is_passed_over(
  ranking: Ranking,
  candidates: [RowerId],
  places: Places,
  faster: RowerId,
  slower: RowerId,
) {
  require candidates.has(faster)
  require ranking.lead(faster, slower) is some(lead) and lead >= 0
  claim if seated(ranking, candidates, places) returns crew {
    crew.has(faster) or not crew.has(slower)
  }

  slower_has_more_to_fear(ranking, candidates, faster, slower)
}

// Whoever might beat the faster of two rowers might beat the slower too.
pub proof fn slower_has_more_to_fear(
  ranking: Ranking,
  rivals: [RowerId],
  faster: RowerId,
  slower: RowerId,
) {
  require ranking.lead(faster, slower) is some(lead) and lead >= 0
  claim rivals.count(other => not ranking.is_ahead(faster, other))
    <= rivals.count(other => not ranking.is_ahead(slower, other))
}

// `holder` is ahead by `lead`, give or take `doubt`.
pub data Contest { holder: RowerId, challenger: RowerId, lead: Int, doubt: Int }

pub table Firmness | remark: Str {
  close            | "That's too close to call."
  likely           | "That's likely to hold, but it isn't safe yet."
  safe             | "That looks safe."
}

pub fn Contest.firmness(self) -> Firmness {
  if @lead <= @doubt { :close } else if @lead <= 2 * @doubt { :likely } else { :safe }
}

pub type Advice =
  // There are no more candidates than places.
  | room_for_all
  // No chain links these two, and the last place can't be given until one does.
  | link(RowerId, RowerId)
  // `last_place` is between the last rower in and the first one out. `swap` is the one to race.
  | settle(last_place: Contest, swap: Contest)

pub fn Advice.pair(self) -> (RowerId, RowerId)? {
  match self {
    :room_for_all => none
    :link(one, other) => (one, other)
    :settle(_, swap) => (swap.holder, swap.challenger)
  }
}

pub fn advise(ranking: Ranking, candidates: [RowerId], places: Places) -> Advice {
  claim (result is :room_for_all) == (candidates.size <= places)

  // The swap is always between two different rowers who are up for selection.
  claim if result.pair() is some((one, other)) {
    one != other and candidates.has(one) and candidates.has(other)
  }

  // Nobody who's sure of her place is asked to link two groups.
  claim if result is :link(one, other) {
    verdict(ranking, candidates, places, one) != :seated
      and verdict(ranking, candidates, places, other) != :seated
  }

  // A link joins two groups. With the boat filled from the first and then the second, it tries the
  // first's last rower in against the second's first rower out, or its slowest if they all fit.
  claim if result is :link(one, other) { ranking.lead(one, other) is none }
  claim if result is :link(one, other) and by_group(ranking, candidates) returns groups {
    groups is [first, second, ..]
      and one == (first.get(places - 1) else first[first.size - 1])
      and other == (second.get(max(places - first.size, 0)) else second[second.size - 1])
  }

  // Otherwise the swap reaches across the cut, so that it could change the crew.
  claim if result is :settle(last_place, _) and by_group(ranking, candidates) returns groups {
    groups is [only]
      and only.get(places - 1) == last_place.holder
      and only.get(places) == last_place.challenger
  }

  claim if result is :settle(last_place, swap) {
    (last_in, first_out) = (ranking.gap(last_place.holder), ranking.gap(last_place.challenger))
    ranking.gap(swap.holder) <= last_in <= first_out <= ranking.gap(swap.challenger)
  }

  if candidates.size <= places { return :room_for_all }
  orders = by_group(ranking, candidates)
  order = orders[0]
  if orders.get(1) is some(apart) {
    (one, other) = pair_to_link(ranking, candidates, places, order, apart)
    return :link(one, other)
  }

  last_place = contest(ranking, order[places - 1], order[places])
  :settle(last_place, likeliest_upset(ranking, order[..places], order[places..]))
}

fn pair_to_link(
  ranking: Ranking,
  candidates: [RowerId],
  places: Places,
  first: [RowerId],
  second: [RowerId],
) -> (RowerId, RowerId) {
  proved require candidates.size > places, first.size > 0, second.size > 0
  proved require any group in ranking.groups { is_order_of(ranking, candidates, group, first) }
  proved require any group in ranking.groups { is_order_of(ranking, candidates, group, second) }
  proved require every rower in first { not second.has(rower) }
  claim worst_rank(ranking, candidates, result.0) > places
  claim worst_rank(ranking, candidates, result.1) > places

  last_in = min(places, first.size) - 1
  first_out = min(places - (last_in + 1), second.size - 1)
  (one, other) = (first[last_in], second[first_out])

  // Neither is ahead of any of these. They're more than a boatful, unless both are the slowest of
  // their groups.
  spec rivals = first[..last_in + 1] + second[..first_out + 1]
  proof rivals_count_against(ranking, candidates, rivals, one)
  proof rivals_count_against(ranking, candidates, rivals, other)
  proof slowest_may_come_last(ranking, candidates, first)
  proof slowest_may_come_last(ranking, candidates, second)
  (one, other)
}

proof fn rivals_count_against(
  ranking: Ranking,
  candidates: [RowerId],
  rivals: [RowerId],
  rower: RowerId,
) {
  require rivals.all_distinct(rival => rival)
  require every rival in rivals { candidates.has(rival) and not ranking.is_ahead(rower, rival) }
  claim worst_rank(ranking, candidates, rower) >= rivals.size

  pigeonhole(rivals, rival => rival, candidates.filter(other => not ranking.is_ahead(rower, other)))
}

proof fn slowest_may_come_last(ranking: Ranking, candidates: [RowerId], order: [RowerId]) {
  require order.size > 0
  require any group in ranking.groups { is_order_of(ranking, candidates, group, order) }
  claim worst_rank(ranking, candidates, order[order.size - 1]) == candidates.size

  prove every rival in candidates { not ranking.is_ahead(order[order.size - 1], rival) }
}

// Sorts these rowers into their linked groups, fastest first in each. The group that has the most
// of them comes first.
pub fn by_group(ranking: Ranking, rowers: [RowerId]) -> List<List<RowerId>> {
  claim every at in 1..result.size { result[at - 1].size >= result[at].size }
  claim every order in result {
    order.size > 0 and any group in ranking.groups { is_order_of(ranking, rowers, group, order) }
  }

  claim every rower in rowers {
    if ranking.groups.any(group => group.members.has(rower)) {
      any order in result { order.has(rower) }
    }
  }

  claim are_apart(result)

  orders = ranking.groups.map(group => order_of(ranking, rowers, group))
  prove are_apart(orders)
  orders.filter(order => not order.is_empty()).sorted_by(order => -order.size)
}

fn order_of(ranking: Ranking, rowers: [RowerId], group: Group) -> List<RowerId> {
  claim is_order_of(ranking, rowers, group, result)

  ranking.fastest_first(group).filter(it => rowers.has(it))
}

// Whether `order` has each of `rowers` who's in the group once, and none after a slower one.
spec fn is_order_of(ranking: Ranking, rowers: [RowerId], group: Group, order: [RowerId]) -> Bool {
  is_complete = every rower: RowerId {
    order.has(rower) == (group.members.has(rower) and rowers.has(rower))
  }

  is_complete and every later in 0..order.size {
    every earlier in 0..later {
      order[earlier] != order[later] and ranking.gap(order[earlier]) <= ranking.gap(order[later])
    }
  }
}

spec fn are_apart(orders: [List<RowerId>]) -> Bool {
  every at, order in orders {
    every other_at, other in orders {
      at == other_at or every rower in order { not other.has(rower) }
    }
  }
}

fn contest(ranking: Ranking, holder: RowerId, challenger: RowerId) -> Contest {
  lead = ranking.lead(holder, challenger) else panic("a contest is within one group")
  Contest { holder, challenger, lead, doubt: ranking.doubt(holder, challenger) }
}

// The pair, one in the boat and one out of it, whose order one more race is likeliest to overturn.
fn likeliest_upset(ranking: Ranking, inside: [RowerId], outside: [RowerId]) -> Contest {
  claim inside.has(result.holder) and outside.has(result.challenger)

  // The pair at the cut comes first, so that it wins a tie.
  contests =
    inside.reversed().flat_map(holder => outside.map(other => contest(ranking, holder, other)))
  likeliest = contests.min_by(pair => {
    shift = typical_shift(ranking, pair)
    (F64(pair.lead) / shift, -shift)
  })

  likeliest else panic("someone is in the boat, and someone isn't")
}

// How far one more race would typically move a pair's lead, as a multiple of one race's error. It's
// large if only a long chain links them, and small if they've already been well tested.
fn typical_shift(ranking: Ranking, pair: Contest) -> F64 {
  variance = ranking.variance(pair.holder, pair.challenger)
  (variance / (1.0 + variance).sqrt()).round_to(6)
}
