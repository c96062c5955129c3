// How each rower stands, as the map and the tables show it.
import ./crew { Verdict }
import ./pools
import ./race { RowerId }
import ./ranking { Ranking }
import ./sheet { Sheet, differ_only_in_boxes, differ_only_in_removed }

pub data Standing {
  // Such as "3". If her pool's candidates are in several groups it's "B3", so that nobody reads
  // across them.
  rank: Text = "–",
  // It's none for a rower who isn't up for selection.
  verdict: Verdict? = none,
}

pub fn Standing.label(self) -> Text {
  if @verdict is some(verdict) { verdict.label } else { "Not up for selection" }
}

pub fn of_everyone(sheet: Sheet, ranking: Ranking) -> Map<RowerId, Standing> {
  var standings = Map.of(sheet.rowers.keys(), rower => (rower, Standing {}))
  for rower in pools.without_side(sheet) { standings[rower].verdict = :undecided }
  for pool in pools.on(sheet) {
    is_split = crew.candidates_by_group(ranking, pool.candidates).size > 1
    for at, group in pool.groups(ranking) {
      letter = if is_split { group_letter(at) } else { "" }
      for rower in pool.candidates.filter(rower => group.has(rower)) {
        edit standing = standings[rower]
        standing.verdict = pool.verdict(ranking, rower)
        if group.size > 1 {
          standing.rank = "{letter}{crew.rank(ranking, pool.candidates, rower)}"
        }
      }
    }
  }

  standings
}

// These three results are worked out from a whole sheet. The crew, the advice, the chains and the
// stamps come from them, the races and the settings, and so never see a box or a removed rower.
pub proof fn boxes_and_removed_rowers_change_no_result(one: Sheet, other: Sheet, ranking: Ranking) {
  require differ_only_in_boxes(one, other) or differ_only_in_removed(one, other)
  claim if Ranking(one) returns ranked and Ranking(other) returns again { identical(ranked, again) }
  claim crew.candidates_on(one) == crew.candidates_on(other)
  claim identical(of_everyone(one, ranking), of_everyone(other, ranking))
}

// A to Z, and then AA, BB and so on.
pub fn group_letter(position: Int) -> Text {
  "{Char(u8(position % 26) + 'A')}".repeat(position / 26 + 1)
}
