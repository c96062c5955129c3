// The candidates who have no place: those who are still in the running, and the reserves.
import extra/text_order { sort_key }
import ./crew
import ./pools { Pool }
import ./race { RowerId }
import ./ranking { Ranking }
import ./sheet { Sheet }

// They're in order of name, since they may be level or have no chain between them.
pub fn undecided(sheet: Sheet, ranking: Ranking) -> List<RowerId> {
  in_pools = pools.on(sheet).flat_map(pool => pool.with_verdict(ranking, :undecided))
  (pools.without_side(sheet) + in_pools).sorted_by(rower => sort_key(sheet.name(rower)))
}

pub data Reserve {
  rower: RowerId,
  // Which of her pool's groups she's in. She's compared with nobody outside it.
  group: Int,
  number: Int,
  // Her margin behind the last place.
  behind: Int,
}

// A pool's candidates who are out, a group at a time, and fastest first.
pub fn of_pool(sheet: Sheet, ranking: Ranking, pool: Pool) -> List<Reserve> {
  out = pool.with_verdict(ranking, :out)
  groups = pool.groups(ranking)
  reserves = out.map(rower => Reserve {
    rower,
    group: groups.find_where(group => group.has(rower)) else panic("everyone is in a group"),
    number: crew.rank(ranking, out, rower),
    behind: behind_last_place(ranking, pool, rower),
  })

  reserves.sorted_by(it => (it.group, it.number, sort_key(sheet.name(it.rower))))
}

// Whoever is out has a boatful of candidates ahead of her, and the last of those sets the mark.
fn behind_last_place(ranking: Ranking, pool: Pool, rower: RowerId) -> Int {
  ahead = pool.candidates.filter(other => ranking.is_ahead(other, rower))
  last_in = ahead.sorted_by(other => ranking.gap(other))[pool.places - 1]
  ranking.lead(last_in, rower) else panic("a chain links her to anyone who's ahead of her")
}
