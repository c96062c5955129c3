// Spreads the boxes over the map. Each side has a band of columns, which is filled from the top,
// fastest first. Boxes then trade places within their band, wherever that untangles the arrows.
import ../rules/race { RowerId }
import ../rules/ranking { Ranking }
import ../rules/sheet { Sheet, Side, Spot, differ_only_in_boxes }
import ./extent
import ./geometry { Area, Point }
import ./layout { box_at }
import ./placing { nearest_spot }
import ./untangling { Slot }

// From the top of the map to the middle of the highest box, and the same at the bottom.
const margin = 80.0

// The extra gap between two bands, in columns.
const gutter = 0.3

// A box is wide, so columns have to be this much further apart than rows to be as roomy.
const column_to_row = 1.8

pub fn arrange(edit sheet: Sheet) {
  claim differ_only_in_boxes(sheet, old sheet)

  for id, spot in spots_for(sheet) { sheet.move_box(id, spot) }
}

fn spots_for(sheet: Sheet) -> Map<RowerId, Spot> {
  if sheet.rowers.is_empty() { return Map() }
  map = extent.for_squad(sheet.rowers.size, sheet.races.size).area()
  links = Set.of(
    sheet.races.map((_, race) => (min(race.first, race.second), max(race.first, race.second)))
  )

  // A box that took a removed rower's spot would hide hers when she came back.
  reserved = sheet.removed.map((_, entry) => box_at(entry.spot))
  slots = untangling.untangled(slots_for(bands_of(sheet), map), links.keys(), reserved)
  Map.of_pairs(slots.filter_map(slot => (try slot.rower, nearest_spot(slot.at, map))))
}

// Rowers with no side go between the two sides, and in a sculling boat that's everyone.
fn bands_of(sheet: Sheet) -> List<List<RowerId>> {
  ranking = Ranking(sheet)
  by_merit = ranking.groups.flat_map(group => ranking.fastest_first(group))
  sides: List<Side?> = [:stroke, none, :bow]
  sides
    .map(side => by_merit.filter(id => sheet.side_of(id) == side))
    .filter(it => not it.is_empty())
}

// Every other column is half a row lower, which leaves neighbors' arrows long enough for a margin.
// The last is a high one, since the zoom buttons are below it.
fn slots_for(bands: [List<RowerId>], map: Area) -> List<Slot> {
  rows = roomiest_rows(bands, map)
  (across, down) = (column_pitch(bands, rows, map), (map.height - 2.0 * margin) / (F64(rows) - 0.5))
  last_column = count_columns(bands, rows) - 1
  var slots = List<Slot>(), first_column = 0
  for band, rowers in bands {
    columns = rowers.size.ceil_div(rows)
    points = List.filled_by(rows * columns, at => {
      column = first_column + at % columns
      Point {
        x: across * (F64(column) + 0.5 + gutter * F64(band)),
        y: margin + down * (F64(at / columns) + F64((last_column - column) % 2) / 2.0),
      }
    })

    for rank, at in points.sorted_by(point => point.y) {
      slots.push(Slot { at, band, rower: rowers.get(rank) })
    }

    first_column += columns
  }

  slots
}

fn count_columns(bands: [List<RowerId>], rows: Int) -> Int {
  bands.sum(rowers => rowers.size.ceil_div(rows))
}

fn column_pitch(bands: [List<RowerId>], rows: Int, map: Area) -> F64 {
  map.width / (F64(count_columns(bands, rows)) + gutter * F64(bands.size - 1))
}

// The largest band gets at least two columns, since in one its arrows would run under its boxes.
fn roomiest_rows(bands: [List<RowerId>], map: Area) -> Int {
  largest = bands.map(rowers => rowers.size).max() else panic("there's a rower to arrange")
  roomiest = List.filled_by(largest.ceil_div(2), at => at + 1).max_by(rows => {
    min(column_pitch(bands, rows, map) / column_to_row, map.height / F64(rows))
  })

  roomiest else panic("no band is empty")
}
