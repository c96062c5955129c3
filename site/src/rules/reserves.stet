// The candidates who have no place: those who are still in the running, and the reserves.
import extra/text_order { sort_key }
import ./pools
import ./race { RowerId }
import ./ranking { Ranking }
import ./sheet { Sheet }

// They're in order of name, since they may be level or have no chain between them.
pub fn undecided(sheet: Sheet, ranking: Ranking) -> List<RowerId> {
  in_pools = pools.on(sheet).flat_map(pool => pool.with_verdict(ranking, :undecided))
  (pools.without_side(sheet) + in_pools).sorted_by(rower => sort_key(sheet.name(rower)))
}
