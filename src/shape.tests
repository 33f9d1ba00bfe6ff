test "a canopy that doesn't crowd another covers neither its cells nor its spouts" {
  first = Canopy { hub: Point { x: 0, y: 0 }, radius: 3, tilt: none }
  for x in -12..=12 {
    for y in -3..=3 {
      second = Canopy { hub: Point { x, y }, radius: 5, tilt: none }
      var touches = Side.all.any(side => second.covers(spout(first.tip(side), side)))
      for column in -3..=3 {
        for row in 0..=1 {
          cell = Point { x: column, y: row }
          if first.covers(cell) and second.covers(cell) { touches = true }
        }
      }

      if touches { expect first.crowds(second) }
      if y == 0 { expect first.crowds(second) == touches }
    }
  }
}

test "rain slants by half a column a row for each step of the wind" {
  wind: Wind = each(-2, -1, 0, 1, 2)
  y = each(7, 8)
  expect Point { x: 10, y }.blown(wind).blown(wind) == Point { x: 10 + wind, y: y - 2 }
}

test "a canopy has to be inside the picture, and over people's heads" {
  for (x, y, is_inside) in [
    (3, 3, true),
    (2, 3, false),
    (3, 2, false),
    (75, 19, true),
    (76, 19, false),
    (75, 20, false),
  ] {
    expect Canopy { hub: Point { x, y }, radius: 3, tilt: none }.is_in_square() == is_inside
  }
}

test "a stem that leans tilts its canopy outward" {
  tip = Point { x: 30, y: 9 }
  expect Pose.up.canopy(tip, :left, 5)
    == Canopy { hub: Point { x: 30, y: 12 }, radius: 5, tilt: none }
  expect Pose.out.canopy(tip, :left, 5)
    == Canopy { hub: Point { x: 27, y: 12 }, radius: 5, tilt: :left }
  expect Pose.down.canopy(tip, :right, 7)
    == Canopy { hub: Point { x: 35, y: 6 }, radius: 7, tilt: :right }
}
