// The candidates who have no place: those who are still in the running, and the reserves.
import extra/text_order { sort_key }
import ./crew
import ./pools { Pool }
import ./race { RowerId }
import ./ranking { Ranking }
import ./sheet { Sheet }

// They're in order of name, since they may be level or have no chain between them.
pub fn undecided(sheet: Sheet, ranking: Ranking) -> List<RowerId> {
  claim every id: RowerId {
    result.count_of(id)
      == pools.without_side(sheet).count_of(id)
        + pools.on(sheet).sum(pool => pool.times_marked(ranking, id, :undecided))
  }

  claim every at in 1..result.size {
    sort_key(sheet.name(result[at - 1])) <= sort_key(sheet.name(result[at]))
  }

  in_pools = pools.on(sheet).flat_map(pool => pool.with_verdict(ranking, :undecided))
  (pools.without_side(sheet) + in_pools).sorted_by(rower => sort_key(sheet.name(rower)))
}

pub data Reserve {
  rower: RowerId,
  // Which of her pool's groups she's in. She's compared with nobody outside it.
  group: Int,
  number: Int,
  // Her margin behind the last place.
  behind: Int,
}

// A pool's candidates who are out, a group at a time, and fastest first.
pub fn of_pool(sheet: Sheet, ranking: Ranking, pool: Pool) -> List<Reserve> {
  claim every id: RowerId {
    result.count(it => it.rower == id) == pool.times_marked(ranking, id, :out)
  }

  // A boatful lead her by her margin or more, and fewer lead her by any more than that.
  claim every it in result {
    it.behind > 0
      and count_ahead(ranking, pool.candidates, it.rower, it.behind) >= pool.places
      and count_ahead(ranking, pool.candidates, it.rower, it.behind + 1) < pool.places
  }

  claim every it in result {
    it.number == 1 + result.count(other => ranking.is_ahead(other.rower, it.rower))
  }

  // Two reserves are in one list just when a chain links them, and there the faster comes first.
  claim every one in result {
    every other in result {
      (one.group == other.group) == (ranking.lead(one.rower, other.rower) is not none)
    }
  }

  claim every later in 0..result.size {
    every earlier in 0..later {
      not ranking.is_ahead(result[later].rower, result[earlier].rower)
    }
  }

  out = pool.with_verdict(ranking, :out)
  groups = pool.groups(ranking)
  reserves = out.map(rower => Reserve {
    rower,
    group: groups.find_where(group => group.has(rower)) else panic("everyone is in a group"),
    number: crew.rank(ranking, out, rower),
    behind: behind_last_place(ranking, pool, rower),
  })

  prove reserves.map(it => it.rower) == out
  listed = reserves.sorted_by(it => (it.group, it.number, sort_key(sheet.name(it.rower))))
  prove is_permutation(listed.map(it => it.rower), out)
  prove every rower: RowerId {
    listed.count(other => ranking.is_ahead(other.rower, rower))
      == out.count(other => ranking.is_ahead(other, rower))
  }

  prove every it in listed {
    0 <= it.group < groups.size and groups[it.group].has(it.rower)
  }

  prove every it in listed {
    out.has(it.rower) and it.number == 1 + out.count(other => ranking.is_ahead(other, it.rower))
  }

  prove every one in listed {
    every other in listed {
      if ranking.is_ahead(one.rower, other.rower) { one.number < other.number }
    }
  } by {
    faster_ranks_higher(ranking, out, one.rower, other.rower)
  }

  listed
}

// Whoever is out has a boatful of candidates ahead of her, and the last of those sets the mark.
fn behind_last_place(ranking: Ranking, pool: Pool, rower: RowerId) -> Int {
  claim result > 0
  claim count_ahead(ranking, pool.candidates, rower, result) >= pool.places
  claim count_ahead(ranking, pool.candidates, rower, result + 1) < pool.places

  ahead = pool.candidates.filter(other => ranking.is_ahead(other, rower))
  spec unsorted = ahead
  order = ahead.sorted_by(other => ranking.gap(other))
  last_in = order[pool.places - 1]
  spec mark = ranking.gap(last_in)
  spec margin = ranking.gap(rower) - mark
  proof splits_at(order, other => ranking.gap(other), pool.places - 1)
  prove order.count(other => ranking.gap(other) <= mark)
    == unsorted.count(other => ranking.gap(other) <= mark)
  prove order.count(other => ranking.gap(other) < mark)
    == unsorted.count(other => ranking.gap(other) < mark)
  prove ranking.is_ahead(last_in, rower)
  prove count_ahead(ranking, pool.candidates, rower, margin)
    == unsorted.count(other => ranking.gap(other) <= mark)
  prove count_ahead(ranking, pool.candidates, rower, margin + 1)
    == unsorted.count(other => ranking.gap(other) < mark)
  ranking.lead(last_in, rower) else panic("a chain links her to anyone who's ahead of her")
}

// In a sorted list, everyone up to `at` is at least as fast as she is, and nobody later is faster.
proof fn splits_at(order: [RowerId], gap: fn(RowerId) -> Int, at: Int) {
  require 0 <= at < order.size
  require every later in 0..order.size {
    every earlier in 0..later { gap(order[earlier]) <= gap(order[later]) }
  }

  claim order.count(other => gap(other) <= gap(order[at])) > at
  claim order.count(other => gap(other) < gap(order[at])) <= at
}

// How many of `rivals` lead a rower by `margin` or more.
spec fn count_ahead(ranking: Ranking, rivals: [RowerId], rower: RowerId, margin: Int) -> Int {
  rivals.count(other => ranking.lead(other, rower) is some(lead) and lead >= margin)
}

// Every candidate is named just once, in the crew, the undecided or the reserves. Nobody else is.
pub proof fn every_candidate_is_named_once(sheet: Sheet, ranking: Ranking, id: RowerId) {
  require Int.min_value() <= id <= Int.max_value()
  require every pool in pools.on(sheet) { of_pool(sheet, ranking, pool) returns _ }
  claim if pools.seated(sheet, ranking) returns seated
      and undecided(sheet, ranking) returns waiting
      and pools.on(sheet).flat_map(pool => of_pool(sheet, ranking, pool)) returns reserves {
    seated.count_of(id) + waiting.count_of(id) + reserves.count(it => it.rower == id)
      == if sheet.rowers.get(id) is some(rower) and rower.is_candidate { 1 } else { 0 }
  }

  pools.each_candidate_is_in_one_pool(sheet, id)
  prove pools.on(sheet).size == 1 or pools.on(sheet).size == 2
  prove if pools.on(sheet).flat_map(pool => of_pool(sheet, ranking, pool)) returns reserves {
    reserves.count(it => it.rower == id)
      == pools.on(sheet).sum(pool => pool.times_marked(ranking, id, :out))
  }

  prove every pool in pools.on(sheet) {
    pool.times_marked(ranking, id, :seated)
        + pool.times_marked(ranking, id, :undecided)
        + pool.times_marked(ranking, id, :out)
      == pool.candidates.count_of(id)
  }
}

// So sorting by number puts the faster of two reserves first.
proof fn faster_ranks_higher(
  ranking: Ranking,
  rivals: [RowerId],
  faster: RowerId,
  slower: RowerId,
) {
  claim if rivals.has(faster) and ranking.is_ahead(faster, slower) {
    rivals.count(other => ranking.is_ahead(other, faster))
      < rivals.count(other => ranking.is_ahead(other, slower))
  }
}
