// How each rower stands, as the map and the tables show it.
import ./crew { Verdict }
import ./pools { Pool }
import ./race { RowerId }
import ./ranking { Ranking }
import ./sheet {
  Sheet, differ_only_in_boat_and_sides, differ_only_in_boxes, differ_only_in_removed,
}

pub data Standing {
  // Such as "3". If her pool's candidates are in several groups it's "B3", so that nobody reads
  // across them.
  rank: Text = "–",
  // It's none for a rower who isn't up for selection.
  verdict: Verdict? = none,
}

pub fn Standing.label(self) -> Text {
  if @verdict is some(verdict) { verdict.label } else { "Not up for selection" }
}

pub fn of_everyone(sheet: Sheet, ranking: Ranking) -> Map<RowerId, Standing> {
  of_pools(sheet.rowers.keys(), pools.without_side(sheet), pools.on(sheet), ranking)
}

fn of_pools(
  rowers: [RowerId],
  without_side: [RowerId],
  each_pool: [Pool],
  ranking: Ranking,
) -> Map<RowerId, Standing> {
  var standings = Map.of(rowers, rower => (rower, Standing {}))
  for rower in without_side { standings[rower].verdict = :undecided }
  for pool in each_pool {
    is_split = pool.is_split(ranking)
    for at, group in pool.groups(ranking) {
      letter = if is_split { group_letter(at) } else { "" }
      for rower in pool.candidates.filter(rower => group.has(rower)) {
        edit standing = standings[rower]
        standing.verdict = pool.verdict(ranking, rower)
        if group.size > 1 {
          standing.rank = "{letter}{crew.rank(ranking, pool.candidates, rower)}"
        }
      }
    }
  }

  standings
}

// This covers the ranking, the candidates, the pools and the standings. `pools.seated`,
// `pools.advise` and the lists in reserves.stet take the whole sheet too. That they go by no box
// or removed rower is only tested.
pub proof fn boxes_and_removed_rowers_change_no_result(one: Sheet, other: Sheet, ranking: Ranking) {
  require differ_only_in_boxes(one, other) or differ_only_in_removed(one, other)
  claim if Ranking(one) returns ranked and Ranking(other) returns again { identical(ranked, again) }
  claim crew.candidates_on(one) == crew.candidates_on(other)
  claim identical(pools.on(one), pools.on(other))
  claim identical(of_everyone(one, ranking), of_everyone(other, ranking))
}

// Arrows, chains and stamps come from the races and the allowance, and margins from the ranking.
pub proof fn sides_change_no_margin(one: Sheet, other: Sheet) {
  require differ_only_in_boat_and_sides(one, other)
  claim identical(one.races, other.races) and one.allowance == other.allowance
  claim if Ranking(one) returns ranked and Ranking(other) returns again { identical(ranked, again) }
}

pub proof fn sides_change_nothing_in_a_sculling_boat(one: Sheet, other: Sheet, ranking: Ranking) {
  require differ_only_in_boat_and_sides(one, other), one.boat == :sculling, other.boat == :sculling
  claim crew.candidates_on(one) == crew.candidates_on(other)
  claim if of_everyone(one, ranking) returns shown and of_everyone(other, ranking) returns again {
    identical(shown, again)
  }

  // The candidates are the same, and a sculling boat reads nothing else of a rower.
  filter_same(
    one.rowers.keys(),
    id => one.rowers[id].is_candidate,
    id => other.rowers[id].is_candidate,
  )
}

// A to Z, and then AA, BB and so on. A group has the same letter everywhere, but each list shows it
// only if a reader could otherwise compare two of that list's entries across groups:
// - Only candidates have ranks, so those show it if the pool's candidates are split.
// - The order of merit has every rower, so it shows it if the pool has several groups of any kind.
// - The reserves are only those who are out, so they show it if several groups have reserves.
pub fn group_letter(position: Int) -> Text {
  "{Char(u8(position % 26) + 'A')}".repeat(position / 26 + 1)
}
