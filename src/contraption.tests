import ./shape { Point, Pose, Side }
import ./umbrella { Model }

fn planted() -> Contraption {
  var contraption = Contraption {}
  expect contraption.plant()
  contraption
}

// Adds an umbrella of Ann's, and opens it.
fn Contraption.grow(edit self, parent: Int, side: Side, pose: Pose, model: Model) -> Int {
  number = @add(Plan { parent, side, pose, model }, "ann")
  @umbrellas[@umbrellas.size - 1].is_open = true
  number
}

test "an umbrella is fixed to a rib tip of an open one, and starts out folded" {
  var contraption = planted()
  expect not contraption.plant()
  expect contraption.add(Plan { parent: 1, side: :left, pose: :up, model: :small }, "bo") == 2

  added = contraption.umbrellas[1]
  expect added.joint == Point { x: 30, y: 9 } and added.builder == "bo" and not added.is_open
  expect contraption.grow(2, :left, :up, :small) fails :still_folded
}

test "a plan is refused if its tip or its space isn't free" {
  var contraption = planted()
  expect contraption.grow(2, :left, :up, :small) fails :no_such_umbrella
  expect contraption.grow(1, :left, :up, :giant) fails :not_for_players
  expect contraption.grow(1, :left, :down, :small) == 2
  expect contraption.grow(1, :left, :up, :small) fails :tip_taken(2)
  expect contraption.grow(2, :right, :up, :small) fails :would_hit(1)
  expect contraption.grow(2, :left, :down, :small) == 3
  expect contraption.grow(3, :left, :down, :small) fails :no_room
  expect contraption.umbrellas.size == 3
}

test "a folded umbrella keeps its water, and springs open at the drop that makes enough" {
  (model, enough) = each((Model.small, 8), (Model.medium, 12), (Model.large, 16))
  var contraption = planted(), air = List<Point>()
  _ = contraption.add(Plan { parent: 1, side: :left, pose: :up, model }, "ann")
  expect contraption.catch_drop(Point { x: 30, y: 12 }) is :missed

  perch = Point { x: 29, y: 9 }
  for _ in 1..enough {
    expect contraption.catch_drop(perch) is :held
    contraption.drain(edit air)
  }

  expect air.is_empty()
  expect contraption.catch_drop(perch) is :opened(opened) and opened.number == 2
  expect contraption.catch_drop(perch) is :missed
  expect contraption.catch_drop(Point { x: 30, y: 12 }) is :held
}

test "a level canopy sheds to the nearer edge, and a tilted one sheds outward" {
  var contraption = planted(), air = List<Point>()
  _ = contraption.grow(1, :right, :down, :medium)
  for (x, y) in [(31, 10), (47, 10), (47, 7)] {
    expect contraption.catch_drop(Point { x, y }) is :held
  }

  contraption.drain(edit air)
  expect air == [Point { x: 29, y: 9 }, Point { x: 49, y: 9 }, Point { x: 57, y: 6 }]
}
