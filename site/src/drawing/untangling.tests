// Rowers 1 and 2 are at the top corners of a square, and 3 and 4 are below them.
fn square(bands: [Int]) -> List<Slot> {
  List.filled_by(4, at => Slot {
    at: Point { x: F64(at % 2 * 400), y: F64(at / 2 * 400) },
    band: bands[at],
    rower: at + 1,
  })
}

test "two lines that cross are uncrossed, but never by moving a rower out of her band" {
  links: List<Pair> = [(1, 4), (2, 3)]
  expect untangled(square([0, 1, 0, 1]), links, []).map(slot => slot.rower) == [3, 2, 1, 4]
  expect untangled(square([0, 1, 2, 3]), links, []) == square([0, 1, 2, 3])
}
