import ../rules/helpers { sheet_of }
import ../rules/sample
import ./placing { nearest_spot }

test "the sample has the smallest map, and a big squad a larger one" {
  expect of(Sheet()) == smallest and of(sample.squad()) == smallest
  expect of(sheet_of(16, [(1, 2, 100); 30])) == Extent { width: 1300, height: 1080 }
}

test "dragging a box to the edge doesn't make the map grow" {
  var sheet = sheet_of(each(2, 16, 30), [(1, 2, 100); 20])
  before = of(sheet)
  sheet.move_box(1, nearest_spot(Point { x: 9000.0, y: 9000.0 }, before.area()))
  expect of(sheet) == before
}
