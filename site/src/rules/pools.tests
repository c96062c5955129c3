import ./helpers { Drawn, generated_sheet, put_on, sheet_of, small_squad, swap, the_six }
import ./reserves { Reserve }
import ./sheet { Rig, Rower, Spot }
import ./standing

fn ranks(sheet: Sheet) -> Text {
  standing.of_everyone(sheet, Ranking(sheet)).map((_, it) => it.rank).join(" ")
}

fn swaps(sheet: Sheet) -> List<(RowerId, RowerId)?> {
  advise(sheet, Ranking(sheet)).map(it => it.advice.pair())
}

test "each side's places, ranks and swap are its own" {
  sheet = the_six()
  expect seated(sheet, Ranking(sheet)) == [1, 2, 4, 5]
  expect ranks(sheet) == "1 2 3 1 2 3" and swaps(sheet) == [(2, 3), (5, 6)]
}

test "only the side whose candidates are in several groups has letters, and they start at A" {
  var sheet = the_six()
  for name in ["Gia", "Hal"] {
    _ = sheet.add_rower(Rower { name, side: :bow }, Spot { x: 0, y: 0 })
  }

  _ = sheet.add_race(swap(8, 7, 100))
  expect ranks(sheet) == "1 2 3 A1 A2 A3 B2 B1"
}

test "a chain through the other side links two rowers, but gives a lone one no rank" {
  var sheet = sheet_of(3, [(1, 2, 100), (2, 3, 100)])
  sheet.set_places(2)
  sheet.set_boat(:sweep)
  for at, side in [Side.stroke, :bow, :stroke] { put_on(edit sheet, at + 1, side) }
  expect ranks(sheet) == "1 – 2" and seated(sheet, Ranking(sheet)) == [1, 2]
  expect swaps(sheet) == [(1, 3), none]
}

test "a faster rower with no side keeps a place open on both sides, and puts nobody out" {
  var sheet = sheet_of(3, [(1, 2, 100), (1, 3, 100)])
  sheet.set_places(2)
  sheet.set_boat(:sweep)
  put_on(edit sheet, 2, :stroke)
  put_on(edit sheet, 3, :bow)
  expect standing.of_everyone(sheet, Ranking(sheet)).all((_, it) => it.verdict == :undecided)
  expect swaps(sheet).is_empty()
}

data Entry { side: Side?, is_candidate: Bool }
type Half = Int where 1 <= it <= 4

fn entered(drawn: [Drawn], entries: [Entry], places: Places) -> Sheet {
  var sheet = generated_sheet(drawn)
  sheet.set_places(places)
  for id in 1..=small_squad {
    entry = entries.get(id - 1) else Entry { side: Side.all[id % 2], is_candidate: true }
    seen = copy sheet.rowers[id]
    sheet.amend_rower(id, seen, Rower {
      ..seen,
      side: entry.side,
      is_candidate: entry.is_candidate,
    })
  }

  sheet
}

// A sculling sheet with half the places, on which only rowers of these sides are up for selection.
fn as_sculling(sweep: Sheet, sides: [Side?]) -> Sheet {
  var sheet = copy sweep
  sheet.set_boat(:sculling)
  sheet.set_places(sweep.places / 2)
  for id, rower in sweep.rowers {
    is_candidate = rower.is_candidate and sides.has(rower.side)
    sheet.amend_rower(id, rower, Rower { name: rower.name, is_candidate })
  }

  sheet
}

fn sculling_verdict(sheet: Sheet, rower: RowerId) -> Verdict {
  crew.verdict(Ranking(sheet), candidates_on(sheet), sheet.places, rower)
}

test "each side is picked as a sculling boat of half the size would be" (
  drawn: List<Drawn>,
  entries: List<Entry>,
  half: Half,
) {
  var sheet = entered(drawn, entries, 2 * half)
  sheet.set_boat(:sweep)
  ranking = Ranking(sheet)
  standings = standing.of_everyone(sheet, ranking)
  for id, rower in sheet.rowers {
    expected: Verdict? = if not rower.is_candidate {
      none
    } else if rower.side is none {
      :undecided
    } else if sculling_verdict(as_sculling(sheet, [rower.side, none]), id) == :seated {
      :seated
    } else if sculling_verdict(as_sculling(sheet, [rower.side]), id) == :out {
      :out
    } else {
      :undecided
    }

    expect standings[id].verdict == expected
    expect seated(sheet, ranking).has(id) == (expected == :seated)
  }

  by_side = Side.all.map(side => {
    alone = as_sculling(sheet, [side])
    Suggestion { side, advice: crew.advise(Ranking(alone), candidates_on(alone), half) }
  })

  is_waiting = sheet.rowers.any((_, rower) => rower.is_candidate and rower.side is none)
  expect advise(sheet, ranking) == if is_waiting { [] } else { by_side }
}

test "a sculling sheet has the same answers, whatever sides it holds" (
  drawn: List<Drawn>,
  entries: List<Entry>,
  places: Places,
) {
  sided = entered(drawn, entries, places)
  var plain = copy sided
  for id in 1..=small_squad { put_on(edit plain, id, none) }
  ranking = Ranking(plain)
  expect standing.of_everyone(sided, Ranking(sided)) == standing.of_everyone(plain, ranking)
  expect seated(sided, Ranking(sided)) == crew.seated(ranking, candidates_on(plain), places)
  expect advise(sided, Ranking(sided)).map(it => it.advice)
    == [crew.advise(ranking, candidates_on(plain), places)]
}

// Each group's reserves, read down its table as a coach would.
fn reserves_by_hand(sheet: Sheet, ranking: Ranking, pool: Pool) -> List<Reserve> {
  standings = standing.of_everyone(sheet, ranking)
  var reserves = List<Reserve>()
  for group, rowers in pool.groups(ranking) {
    order = rowers.filter(id => sheet.rowers[id].is_candidate)
    var number = 0, previous = 0
    for at, rower in order.filter(id => standings[id].verdict == :out) {
      behind = ranking.gap(rower) - ranking.gap(order[pool.places - 1])
      if behind != previous { number = at + 1 }
      previous = behind
      reserves.push(Reserve { rower, group, number, behind })
    }
  }

  reserves
}

test "each candidate is named once, as her standing says, and each reserve as by hand" (
  drawn: List<Drawn>,
  entries: List<Entry>,
  is_split: Bool,
) {
  // Whole seconds make ties common.
  races = drawn
    .filter(race => not is_split or (race.first <= 3) == (race.second <= 3))
    .map(race => Drawn { ..race, margin: race.margin / 100 * 100 })

  for (boat, places) in [
    (Rig.sculling, 1),
    (:sculling, 2),
    (:sculling, 4),
    (:sweep, 2),
    (:sweep, 4),
  ] {
    var sheet = entered(races, entries, places)
    sheet.set_boat(boat)
    ranking = Ranking(sheet)
    var named = seated(sheet, ranking).map(id => (id, some(Verdict.seated)))
    for id in reserves.undecided(sheet, ranking) { named.push((id, :undecided)) }
    for pool in on(sheet) {
      listed = reserves.of_pool(sheet, ranking, pool)
      expect listed == reserves_by_hand(sheet, ranking, pool)
      for reserve in listed { named.push((reserve.rower, :out)) }
    }

    standings = standing.of_everyone(sheet, ranking)
    expect named.sorted_by(it => it.0)
      == candidates_on(sheet).map(id => (id, standings[id].verdict))
  }
}
