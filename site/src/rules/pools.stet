// Who competes with whom for a place: the whole squad in a sculling boat, or each side in a sweep.
import ./crew { Advice, Verdict, candidates_on }
import ./race { RowerId }
import ./ranking { Ranking }
import ./sheet { Places, Sheet, Side }

pub data Pool {
  // It's none in a sculling boat.
  side: Side?,
  places: Places,
  rowers: List<RowerId>,
  candidates: List<RowerId>,
  // The candidates, and those who might yet join them because they have no side.
  rivals: List<RowerId>,
}

pub fn on(sheet: Sheet) -> List<Pool> {
  if sheet.boat == :sculling { return [of_squad(sheet)] }
  [of_side(sheet, :stroke), of_side(sheet, :bow)]
}

fn of_squad(sheet: Sheet) -> Pool {
  candidates = candidates_on(sheet)
  Pool {
    side: none,
    places: sheet.places,
    rowers: sheet.rowers.keys(),
    candidates,
    rivals: candidates,
  }
}

fn of_side(sheet: Sheet, side: Side) -> Pool {
  require sheet.boat == :sweep
  claim result.side == side and 2 * result.places == sheet.places
  claim result.candidates == candidates_on(sheet).filter(id => is_candidate_for(sheet, id, side))
  claim result.rivals == candidates_on(sheet).filter(id => may_row(sheet, id, side))

  Pool {
    side,
    places: sheet.places / 2,
    rowers: sheet.rowers.keys().filter(id => sheet.side_of(id) == side),
    candidates: candidates_on(sheet).filter(id => sheet.side_of(id) == side),
    rivals: candidates_on(sheet)
      .filter(id => sheet.side_of(id) == side or sheet.side_of(id) is none),
  }
}

// The candidates who have yet to be given a side. A sculling boat needs none.
pub fn without_side(sheet: Sheet) -> List<RowerId> {
  claim every id: RowerId {
    result.has(id)
      == (sheet.boat == :sweep
        and sheet.rowers.get(id) is some(rower)
        and rower.is_candidate
        and rower.side is none)
  }

  candidates_on(sheet).filter(id => sheet.boat == :sweep and sheet.side_of(id) is none)
}

// A candidate is in just one pool, unless she's waiting for a side.
pub proof fn each_candidate_is_in_one_pool(sheet: Sheet, id: RowerId) {
  claim without_side(sheet).count_of(id) + on(sheet).sum(pool => pool.candidates.count_of(id))
    == if sheet.rowers.get(id) is some(rower) and rower.is_candidate { 1 } else { 0 }

  prove sheet.rowers.keys().count_of(id) == if sheet.rowers.has(id) { 1 } else { 0 }
  prove candidates_on(sheet).count_of(id)
    == if sheet.rowers.get(id) is some(rower) and rower.is_candidate { 1 } else { 0 }
}

// Rivals who have no side can keep a rower's place open, but can't put her out.
pub fn Pool.verdict(self, ranking: Ranking, rower: RowerId) -> Verdict {
  if crew.verdict(ranking, @rivals, @places, rower) == :seated { return :seated }
  if crew.rank(ranking, @candidates, rower) > @places { :out } else { :undecided }
}

pub fn Pool.with_verdict(self, ranking: Ranking, wanted: Verdict) -> List<RowerId> {
  claim every id: RowerId { result.count_of(id) == @times_marked(ranking, id, wanted) }

  @candidates.filter(rower => @verdict(ranking, rower) == wanted)
}

// How many times a rower is among the candidates who have this verdict.
pub spec fn Pool.times_marked(self, ranking: Ranking, id: RowerId, wanted: Verdict) -> Int {
  if @verdict(ranking, id) == wanted { @candidates.count_of(id) } else { 0 }
}

fn Pool.seated(self, ranking: Ranking) -> List<RowerId> {
  claim result.size <= @places
  claim every rower: RowerId {
    result.has(rower)
      == (@candidates.has(rower)
        and @rivals.has(rower)
        and @rivals.count(other => not ranking.is_ahead(rower, other)) <= @places)
  }

  claim every id in @candidates {
    result.count_of(id) == if @verdict(ranking, id) == :seated { @rivals.count_of(id) } else { 0 }
  }

  crew.seated(ranking, @rivals, @places).filter(rower => @candidates.has(rower))
}

// How many more candidates it would take to fill the places.
pub fn Pool.shortfall(self) -> Int { max(@places - @candidates.size, 0) }

// The pool's rowers by linked group, whether or not they're candidates. A group's position here
// gives it its letter.
pub fn Pool.groups(self, ranking: Ranking) -> List<List<RowerId>> {
  claim every at, group in result {
    every other_at, other_group in result {
      every one in group {
        every other in other_group { (at == other_at) == (ranking.lead(one, other) is not none) }
      }
    }
  }

  crew.by_group(ranking, @rowers)
}

// Whether the candidates are in several groups. Rowers who aren't up for selection split nothing.
pub fn Pool.is_split(self, ranking: Ranking) -> Bool {
  crew.by_group(ranking, @candidates).size > 1
}

// Everyone who has a place.
pub fn seated(sheet: Sheet, ranking: Ranking) -> List<RowerId> {
  claim if sheet.boat == :sculling
      and crew.seated(ranking, candidates_on(sheet), sheet.places) returns scullers {
    result == scullers
  }

  claim if sheet.boat == :sweep {
    every id: RowerId {
      result.has(id)
        == (has_place(sheet, ranking, id, :stroke) or has_place(sheet, ranking, id, :bow))
    }
  }

  // Neither side is overfilled, and nobody is seated who has no side or isn't up for selection.
  claim if sheet.boat == :sweep {
    every side: Side {
      2 * result.count(id => is_candidate_for(sheet, id, side)) <= sheet.places
    }
  }

  claim if sheet.boat == :sweep {
    every id in result {
      is_candidate_for(sheet, id, :stroke) or is_candidate_for(sheet, id, :bow)
    }
  }

  claim every id: RowerId {
    result.count_of(id) == on(sheet).sum(pool => pool.times_marked(ranking, id, :seated))
  }

  if sheet.boat == :sculling { return of_squad(sheet).seated(ranking) }
  seated_on(sheet, ranking, :stroke) + seated_on(sheet, ranking, :bow)
}

fn seated_on(sheet: Sheet, ranking: Ranking, side: Side) -> List<RowerId> {
  require sheet.boat == :sweep
  claim 2 * result.size <= sheet.places
  claim every id: RowerId { result.has(id) == has_place(sheet, ranking, id, side) }
  claim every id: RowerId {
    result.count_of(id) == of_side(sheet, side).times_marked(ranking, id, :seated)
  }

  of_side(sheet, side).seated(ranking)
}

// She'd keep it after losing to everyone of her side or of none, apart from those she's ahead of.
spec fn has_place(sheet: Sheet, ranking: Ranking, id: RowerId, side: Side) -> Bool {
  rivals = candidates_on(sheet).filter(other => may_row(sheet, other, side))
  is_candidate_for(sheet, id, side)
    and 2 * rivals.count(other => not ranking.is_ahead(id, other)) <= sheet.places
}

spec fn is_candidate_for(sheet: Sheet, id: RowerId, side: Side) -> Bool {
  sheet.rowers.get(id) is some(rower) and rower.is_candidate and rower.side == side
}

spec fn may_row(sheet: Sheet, id: RowerId, side: Side) -> Bool {
  sheet.rowers.get(id) is some(rower) and (rower.side == side or rower.side is none)
}

// Nobody is left out for a rower of her own side whom she's ahead of, or level with.
pub proof fn nobody_is_passed_over_on_her_side(
  sheet: Sheet,
  ranking: Ranking,
  side: Side,
  faster: RowerId,
  slower: RowerId,
) {
  require sheet.boat == :sweep
  require is_candidate_for(sheet, faster, side), is_candidate_for(sheet, slower, side)
  require ranking.lead(faster, slower) is some(lead) and lead >= 0
  claim if seated(sheet, ranking) returns crew { crew.has(faster) or not crew.has(slower) }

  crew.slower_has_more_to_fear(
    ranking,
    candidates_on(sheet).filter(other => may_row(sheet, other, side)),
    faster,
    slower,
  )
}

pub data Suggestion { side: Side?, advice: Advice }

// What each pool should race next. There's no telling until every candidate has a side.
pub fn advise(sheet: Sheet, ranking: Ranking) -> List<Suggestion> {
  claim if sheet.boat == :sculling
      and crew.advise(ranking, candidates_on(sheet), sheet.places) returns advice {
    result == [Suggestion { side: none, advice }]
  }

  claim if sheet.boat == :sweep {
    if without_side(sheet).is_empty() {
      result is [first, second] and first.side == :stroke and second.side == :bow
    } else {
      result.is_empty()
    }
  }

  // A side has a swap just when it has more candidates than places, and it's between two of them.
  claim every suggestion in result {
    if suggestion.side is some(side) {
      if suggestion.advice.pair() is some((one, other)) {
        one != other and is_candidate_for(sheet, one, side) and is_candidate_for(sheet, other, side)
      }
    }
  }

  claim every suggestion in result {
    if suggestion.side is some(side) {
      (suggestion.advice is :room_for_all)
        == (2 * candidates_on(sheet).count(id => is_candidate_for(sheet, id, side)) <= sheet.places)
    }
  }

  if not without_side(sheet).is_empty() { return [] }
  on(sheet).map(pool => Suggestion {
    side: pool.side,
    advice: crew.advise(ranking, pool.candidates, pool.places),
  })
}
