import ../rules/sheet { Rower }

test "sixty rowers get boxes that don't overlap" {
  var squad = Sheet()
  for at in 0..60 {
    spot = free_spot(squad)
    expect squad.spots.all((_, other) => layout.box_at(other).overlap(layout.box_at(spot)) == 0.0)
    _ = squad.add_rower(Rower { name: "Rower {at}" }, spot)
  }
}

test "a box can't be put over the edge" {
  expect nearest_spot(Point { x: -500.0, y: 9000.0 }, extent.smallest.area())
    == Spot { x: 98, y: 623 }
}
