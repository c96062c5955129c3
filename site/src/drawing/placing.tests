test "thirty rowers get boxes that don't overlap" {
  var taken = List<Spot>()
  for _ in 0..30 {
    spot = free_spot(taken)
    expect taken.all(other => layout.box_at(other).overlap(layout.box_at(spot)) == 0.0)
    taken.push(spot)
  }
}

test "a box can't be put over the edge" {
  expect nearest_spot(Point { x: -500.0, y: 9000.0 }) == Spot { x: 98, y: 623 }
}
