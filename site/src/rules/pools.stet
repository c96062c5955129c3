// Who competes with whom for a place: the whole squad in a sculling boat, or each side in a sweep.
import ./crew { Advice, Verdict, candidates_on }
import ./race { RowerId }
import ./ranking { Ranking }
import ./sheet { Places, Sheet, Side }

pub data Pool {
  // It's none in a sculling boat.
  side: Side?,
  places: Places,
  rowers: List<RowerId>,
  candidates: List<RowerId>,
  // The candidates, and those who might yet join them because they have no side.
  rivals: List<RowerId>,
}

pub fn on(sheet: Sheet) -> List<Pool> {
  if sheet.boat == :sweep { return [of_side(sheet, :stroke), of_side(sheet, :bow)] }
  candidates = candidates_on(sheet)
  [
    Pool {
      side: none,
      places: sheet.places,
      rowers: sheet.rowers.keys(),
      candidates,
      rivals: candidates,
    },
  ]
}

fn of_side(sheet: Sheet, side: Side) -> Pool {
  require sheet.boat == :sweep

  Pool {
    side,
    places: sheet.places / 2,
    rowers: sheet.rowers.keys().filter(id => sheet.side_of(id) == side),
    candidates: candidates_on(sheet).filter(id => sheet.side_of(id) == side),
    rivals: candidates_on(sheet)
      .filter(id => sheet.side_of(id) == side or sheet.side_of(id) is none),
  }
}

// The candidates who have yet to be given a side. A sculling boat needs none.
pub fn without_side(sheet: Sheet) -> List<RowerId> {
  claim every id: RowerId {
    result.has(id)
      == (sheet.boat == :sweep
        and sheet.rowers.get(id) is some(rower)
        and rower.is_candidate
        and rower.side is none)
  }

  candidates_on(sheet).filter(id => sheet.boat == :sweep and sheet.side_of(id) is none)
}

// Rivals who have no side can keep a rower's place open, but can't put her out.
pub fn Pool.verdict(self, ranking: Ranking, rower: RowerId) -> Verdict {
  if crew.verdict(ranking, @rivals, @places, rower) == :seated { return :seated }
  if crew.rank(ranking, @candidates, rower) > @places { :out } else { :undecided }
}

pub fn Pool.seated(self, ranking: Ranking) -> List<RowerId> {
  crew.seated(ranking, @rivals, @places).filter(rower => @candidates.has(rower))
}

// How many more candidates it would take to fill the places.
pub fn Pool.shortfall(self) -> Int { max(@places - @candidates.size, 0) }

// The rowers of each linked group, fastest first. The group that has the most of them comes first.
pub fn Pool.groups(self, ranking: Ranking) -> List<List<RowerId>> {
  crew.candidates_by_group(ranking, @rowers)
}

// Everyone who has a place.
pub fn seated(sheet: Sheet, ranking: Ranking) -> List<RowerId> {
  on(sheet).flat_map(pool => pool.seated(ranking))
}

pub data Suggestion { side: Side?, advice: Advice }

// What each pool should race next. There's no telling until every candidate has a side.
pub fn advise(sheet: Sheet, ranking: Ranking) -> List<Suggestion> {
  if not without_side(sheet).is_empty() { return [] }
  on(sheet).map(pool => Suggestion {
    side: pool.side,
    advice: crew.advise(ranking, pool.candidates, pool.places),
  })
}
