import ./helpers { Drawn, generated_sheet, sheet_of, small_squad }
import ./sheet { Rower }

fn verdicts(sheet: Sheet, places: Places) -> List<Verdict> {
  candidates = candidates_on(sheet)
  candidates.map(rower => verdict(Ranking(sheet), candidates, places, rower))
}

fn advice(sheet: Sheet, places: Places) -> Advice {
  advise(Ranking(sheet), candidates_on(sheet), places)
}

test "the fastest rowers take the places, and the two at the cut race next" {
  sheet = sheet_of(4, [(1, 2, 300), (2, 3, 40), (3, 4, 300)])
  close = Contest { holder: 2, challenger: 3, lead: 40, doubt: 50 }
  expect verdicts(sheet, 2) == [:seated, :seated, :out, :out]
  expect advice(sheet, 2) == :settle(close, close)
  expect advice(sheet, each(4, 8)) == :room_for_all
  expect advice(Sheet(), 1) == :room_for_all
}

test "a dead heat for the last place gives it to neither" {
  expect verdicts(sheet_of(3, [(1, 2, 300), (2, 3, 0)]), 2) == [:seated, :undecided, :undecided]
}

test "a rower whom no chain reaches keeps the last place open, until she's linked" {
  sheet = sheet_of(4, [(1, 2, 300), (2, 3, 300)])
  expect verdicts(sheet, 2) == [:seated, :undecided, :out, :undecided]
  expect advice(sheet, 2) == :link(2, 4)
  expect advice(sheet_of(3, []), 2) == :link(1, 2)
}

test "two pairs who want three places are linked by their two losers" {
  sheet = sheet_of(4, [(1, 2, 300), (3, 4, 300)])
  expect verdicts(sheet, 3) == [:seated, :undecided, :seated, :undecided]
  expect advice(sheet, 3) == :link(2, 4)
}

// Rowers 1 to 5 are the largest group, but only rower 1 of them is up for selection. The others
// finish 9, 7, 8, 6 and 11, 12, 10.
fn three_groups() -> Sheet {
  spares = [(1, 2, 100), (1, 3, 100), (1, 4, 100), (1, 5, 100)]
  var sheet =
    sheet_of(12, spares + [(9, 7, 100), (7, 8, 100), (8, 6, 100), (11, 12, 100), (12, 10, 100)])
  for spare in 2..=5 {
    sheet.amend_rower(spare, copy sheet.rowers[spare], Rower {
      name: "Spare {spare}",
      is_candidate: false,
    })
  }

  sheet
}

test "groups are taken by how many candidates they have, and not by their size" {
  sheet = three_groups()
  expect by_group(Ranking(sheet), candidates_on(sheet)) == [[9, 7, 8, 6], [11, 12, 10], [1]]
}

test "a link is from the first group's last rower in to the second's first rower out" {
  (places, last_in, first_out) =
    each((1, 9, 11), (2, 7, 11), (3, 8, 11), (4, 6, 11), (5, 6, 12), (6, 6, 10), (7, 6, 10))
  expect advice(three_groups(), places) == :link(last_in, first_out)
}

test "a link is between two rowers whose places are both undecided" (drawn: List<Drawn>) {
  split = each(1..small_squad)
  sheet = generated_sheet(drawn.filter(race => (race.first <= split) == (race.second <= split)))
  for places in 1..small_squad {
    :link(one, other) = advice(sheet, places) else panic("no race crosses the split")
    standing = verdicts(sheet, places)
    expect (standing[one - 1], standing[other - 1]) == (:undecided, :undecided)
  }
}

test "a challenger who has hardly been tested comes before one who has lost four times" {
  sheet = sheet_of(3, [(1, 2, 50), (1, 2, 50), (1, 2, 50), (1, 2, 50), (2, 3, 30)])
  :settle(last_place, swap) = advice(sheet, 1) else panic("they're all linked")
  expect last_place == Contest { holder: 1, challenger: 2, lead: 50, doubt: 25 }
  expect swap == Contest { holder: 1, challenger: 3, lead: 80, doubt: 56 }  // 50 × √(¼ + 1)
}

test "nobody is seated over a faster rower, and the advice is about the cut" (
  drawn: List<Drawn>,
  places: Places,
) {
  sheet = generated_sheet(drawn)
  (ranking, candidates) = (Ranking(sheet), candidates_on(sheet))
  crew = seated(ranking, candidates, places)
  for rower in crew {
    expect candidates.all(other => crew.has(other) or not ranking.is_ahead(other, rower))
  }

  match advice(sheet, places) {
    :room_for_all => expect crew == candidates
    :link(one, other) => expect ranking.lead(one, other) is none and crew.size < places
    :settle(last_place, swap) => {
      expect (crew.size == places) == (last_place.lead > 0)
      expect not crew.has(swap.challenger) and (crew.has(swap.holder) or swap.lead == 0)
    }
  }
}

// One more race moves a lead whose variance is v by v / √(1 + v) races' error. That's 0.707 for the
// pair at the cut, and 1.155 for a pair two races apart, so 1.0 s there is as shaky as 1.633 s
// here.
test "a pair further from the cut is suggested just when its lead is the shakier" {
  (extra, is_shakier) = each((63, true), (64, false))
  below = advice(sheet_of(3, [(1, 2, 100), (2, 3, extra)]), 1)
  expect below.pair() == some(if is_shakier { (1, 3) } else { (1, 2) })
  above = advice(sheet_of(3, [(1, 2, extra), (2, 3, 100)]), 2)
  expect above.pair() == some(if is_shakier { (1, 3) } else { (2, 3) })
}

test "a lead is safe only when it's more than twice its doubt" {
  firmness =
    [50, 51, 100, 101].map(lead => Contest { holder: 1, challenger: 2, lead, doubt: 50 }.firmness())
  expect firmness == [:close, :likely, :likely, :safe]
}

test "of two swaps that are equally good, the one at the cut is suggested" {
  sheet = sheet_of(3, [(1, 3, 100), (2, 3, 100)])
  expect advice(sheet, 2) is :settle(last_place, swap) and swap == last_place
}

test "among rowers who are all level, the pair that has been tested least is suggested" {
  expect advice(sheet_of(3, [(1, 2, 0), (2, 3, 0)]), 1).pair() == some((1, 3))
}
