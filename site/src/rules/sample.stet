// An invented squad, a month into picking a quad. Race 9 is wrong, and it decides the last place.
import time { Date }
import ./race { Piece, Race, RowerId }
import ./sheet { Rower, Sheet, Spot }
import ./stopwatch

pub fn squad() -> Sheet {
  filled_in() catch _ { panic("the sample breaks a rule of the sheet") }
}

fn filled_in() -> Sheet {
  var sample = Sheet()
  sample.title = "Alder Lock RC, women's quad"
  imogen = sample.add_rower(Rower { name: "Imogen Hale" }, Spot { x: 120, y: 70 })
  priya = sample.add_rower(Rower { name: "Priya Nair" }, Spot { x: 510, y: 60 })
  maeve = sample.add_rower(Rower { name: "Maeve Doyle" }, Spot { x: 310, y: 215 })
  tess = sample.add_rower(Rower { name: "Tess Okafor" }, Spot { x: 120, y: 385 })
  freya = sample.add_rower(Rower { name: "Freya Lind" }, Spot { x: 630, y: 255 })
  hana = sample.add_rower(Rower { name: "Hana Sato" }, Spot { x: 430, y: 490 })
  carys = sample.add_rower(Rower { name: "Carys Bevan" }, Spot { x: 810, y: 570 })
  lucia = sample.add_rower(Rower { name: "Lucía Vega" }, Spot { x: 890, y: 110 })
  nell =
    sample.add_rower(Rower { name: "Nell Ashby", is_candidate: false }, Spot { x: 120, y: 605 })
  zofia =
    sample.add_rower(Rower { name: "Zofia Wren", is_candidate: false }, Spot { x: 450, y: 605 })

  races = [
    raced(2, imogen, priya, ["3:28.4", "3:30.1", "3:31.0", "3:31.2"]),
    raced(4, maeve, priya, ["3:29.8", "3:29.6", "3:30.5", "3:31.6"]),
    raced(7, imogen, maeve, ["3:26.9", "3:29.0", "3:30.2", "3:29.2"]),
    raced(9, maeve, tess, ["3:33.1", "3:34.9", "3:35.0", "3:35.4"]),
    raced(11, freya, priya, ["3:32.2", "3:31.3", "3:32.0", "3:33.7"]),
    raced(14, tess, hana, ["3:30.6", "3:31.4", "3:33.3", "3:31.9"]),
    raced(16, freya, hana, ["3:35.5", "3:37.5", "3:37.8", "3:37.4"]),
    raced(18, carys, hana, ["3:34.0", "3:33.7", "3:34.6", "3:35.5"]),
    raced(
      21,
      carys,
      freya,
      ["3:38.2", "3:39.6", "3:41.9", "3:42.4"],
      note: "Gusty. A launch went by in the second piece.",
    ),
    raced(23, carys, lucia, ["3:36.3", "3:37.4", "3:38.1", "3:37.7"]),
    raced(25, lucia, freya, ["3:35.9", "3:34.0", "3:34.8", "3:37.8"]),
    Race {
      ..raced(
        28,
        imogen,
        tess,
        ["3:39.7", "3:31.2", "3:33.5", "3:30.8"],
        note: "Boat A caught a crab at 250 m.",
      ),
      is_set_aside: true,
    },
    raced(30, nell, zofia, ["3:47.2", "3:48.8", "3:50.1", "3:49.7"]),
  ]

  for race in races { _ = sample.add_race(race) }
  sample
}

// The times are boat A's and boat B's before the swap, and then theirs after it.
fn raced(day: Int, first: RowerId, second: RowerId, written: [Str], note: Str = "") -> Race {
  times = written.filter_map(stopwatch.parse)
  Race {
    first,
    second,
    before: Piece { boat_a: times[0], boat_b: times[1] },
    after: Piece { boat_a: times[2], boat_b: times[3] },
    day: Date.of(2026, 11, day),
    note,
  }
}
