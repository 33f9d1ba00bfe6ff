import ./shape { Side }
import ./umbrella { Model }

pub fn around(take contraption: Contraption) -> Square { Square { contraption } }

// Lets one drop fall from the top of a column, and returns the column where it reaches the ground.
fn Square.follow_drop(edit self, column: Int, wind: Wind) -> Int {
  _ = @rain([column], wind)
  for _ in 0..100 {
    if @air is [drop] and drop.y == 0 {
      _ = @rain([], wind)
      return drop.x
    }

    _ = @rain([], wind)
  }

  panic("the drop never came down")
}

// Lets some drops fall from the top of a column in still air, and waits until they've come to rest.
fn Square.pour(edit self, drops: Int, column: Int) {
  _ = @rain(List.filled(drops, column), 0)
  for _ in 0..80 { _ = @rain([], 0) }
}

test "rain slants with the wind, and runs off the edges" {
  var square = new()
  expect square.follow_drop(5, 0) == 5
  expect square.follow_drop(5, 1) == 15
  expect square.follow_drop(25, -2) == 5
  expect square.follow_drop(35, 0) == 29
  expect square.follow_drop(45, 0) == 49
  expect square.census() == Census { fallen: 5, on_canopies: 0, in_air: 0, on_ground: 5 }
}

test "runoff opens a folded umbrella, which then moves the drips" {
  var square = new(), opened = List<Umbrella>()
  _ = square.add(Plan { parent: 1, side: :left, pose: :down, model: :medium }, "ann")
  for _ in 0..11 { opened.append(square.rain([35], 0)) }
  for _ in 0..50 { opened.append(square.rain([], 0)) }
  expect opened.is_empty()
  expect square.census() == Census { fallen: 11, on_canopies: 11, in_air: 0, on_ground: 0 }

  _ = square.rain([35], 0)
  for _ in 0..50 { opened.append(square.rain([], 0)) }
  expect opened.map(each => each.number) == [2]
  expect square.on_ground == 12
  expect square.follow_drop(35, 0) == 21
}

test "a folded umbrella gets its own rib tip's runoff, when a neighbor's tip is one cell away" {
  var square = new()
  for (parent, side, model, column) in [
    (1, Side.left, Model.small, 29),
    (1, Side.right, Model.small, 49),
    (2, Side.right, Model.medium, 34),
    (3, Side.left, Model.medium, 44),
  ] {
    _ = square.add(Plan { parent, side, pose: :up, model }, "ann")
    square.pour(model.drops_to_open, column)
  }

  // Umbrellas 4 and 5 both shed into column 39, so Bo has to wait until Ann's has left that cell.
  _ = square.add(Plan { parent: 4, side: :right, pose: :up, model: :small }, "ann")
  plan = Plan { parent: 5, side: :left, pose: :down, model: :small }
  expect square.add(plan, "bo") fails :perch_taken(6)
  square.pour(8, 39)
  expect square.add(plan, "bo") == 7

  // Only Bo's side of the gap gets any water.
  square.pour(3, 43)
  expect square.contraption.umbrellas[6].drops() == 3
}

test "no drop slips through a canopy in any wind" {
  wind: Wind = each(-2, -1, 0, 1, 2)
  var square = new()
  for _ in 0..15 {
    _ = square.rain(List.filled_by(shape.width, x => x), wind)
    expect not square.air.any(drop => drop.y == 9 and 30 <= drop.x <= 48)
  }
}

test "a branch that falls spills its water along its rim, and a folded umbrella where it sat" {
  var square = new()
  _ = square.add(Plan { parent: 1, side: :left, pose: :up, model: :small }, "ann")
  _ = square.rain(List.filled(8, 29), 0)
  for _ in 0..60 { _ = square.rain([], 0) }

  // Two drops reach the folded one, in row 12, just as a cloudburst reaches the dome in row 13.
  _ = square.add(Plan { parent: 2, side: :left, pose: :up, model: :small }, "bo")
  _ = square.rain([26, 26], 0)
  _ = square.rain(List.filled(700, 30), 0)
  for _ in 0..7 { _ = square.rain([], 0) }
  expect square.air.is_empty()

  expect square.settle(0) is [snap] and snap.fallen.map(each => each.number) == [2, 3]
  expect square.air.size == 702 and square.air.count(drop => drop == Point { x: 26, y: 12 }) == 2
  for x in 27..=33 {
    expect square.air.count(drop => drop == Point { x, y: 12 }) == 100
  }

  expect square.wrecks.map(wreck => wreck.at) == [Point { x: 30, y: 12 }, Point { x: 27, y: 15 }]
  expect square.wrecks.all(wreck => wreck.radius == 3)
}

test "when the mast snaps its water is spilled, and the town puts up a new umbrella" {
  var square = new()
  _ = square.rain(List.filled(2000, 39), 0)
  while square.census().on_canopies == 0 {
    expect square.settle(0).is_empty()
    _ = square.rain([], 0)
  }

  expect square.settle(0).map(snap => snap.load) == [2100]
  expect square.contraption.umbrellas.is_empty()
  expect square.census() == Census { fallen: 2000, on_canopies: 0, in_air: 2000, on_ground: 0 }

  for _ in 1..24 { expect not square.tidy() }
  expect square.wrecks.map(wreck => wreck.at) == [Point { x: 39, y: 0 }]
  expect square.tidy()
  expect square.contraption.umbrellas.size == 1 and square.wrecks.is_empty()
}

test "a folded umbrella that's taken down spills its water where it sat, and leaves no wreck" {
  var square = new()
  plan = Plan { parent: 1, side: :left, pose: :down, model: :large }
  _ = square.add(plan, "ann")
  square.pour(15, 29)

  before = copy square
  expect square.remove(2, "bo") fails :not_yours
  expect square == before

  square.remove(2, "ann")
  expect square.air == List.filled(15, Point { x: 29, y: 9 }) and square.wrecks.is_empty()

  // The water falls on past the next umbrella on that tip.
  _ = square.add(plan, "ann")
  square.pour(0, 29)
  expect square.census() == Census { fallen: 15, on_canopies: 0, in_air: 0, on_ground: 15 }
}

test "an open umbrella that's taken down spills its water along its rim" {
  var square = new()
  _ = square.add(Plan { parent: 1, side: :left, pose: :up, model: :small }, "ann")
  square.pour(8, 29)
  _ = square.rain(List.filled(7, 30), 0)
  while not square.air.is_empty() { _ = square.rain([], 0) }
  expect square.census() == Census { fallen: 15, on_canopies: 7, in_air: 0, on_ground: 8 }

  square.remove(2, "ann")
  expect square.air == List.filled_by(7, at => Point { x: 27 + at, y: 12 })
  expect square.census() == Census { fallen: 15, on_canopies: 0, in_air: 7, on_ground: 8 }
  expect square.wrecks.is_empty()
}
