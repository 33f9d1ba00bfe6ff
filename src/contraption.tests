import ./shape { Point, Pose, Side }
import ./umbrella { Model }

fn planted() -> Contraption {
  var contraption = Contraption {}
  expect contraption.plant()
  contraption.open_all()
  contraption
}

fn Contraption.open_all(edit self) {
  for edit each in @umbrellas { each.is_open = true }
}

// Adds an umbrella of Ann's, and opens it.
fn Contraption.grow(edit self, parent: Int, side: Side, pose: Pose, model: Model) -> Int {
  number = @add(Plan { parent, side, pose, model }, "ann")
  @open_all()
  number
}

test "an umbrella is fixed to a rib tip of an open one, and starts out folded" {
  var contraption = planted()
  expect not contraption.plant()
  expect contraption.add(Plan { parent: 1, side: :left, pose: :up, model: :small }, "bo") == 2

  added = contraption.umbrellas[1]
  expect added.joint == Point { x: 30, y: 9 } and added.builder == "bo" and not added.is_open
  expect contraption.grow(2, :left, :up, :small) fails :still_folded
}

test "a plan is refused if its tip or its space isn't free" {
  var contraption = planted()
  expect contraption.grow(2, :left, :up, :small) fails :no_such_umbrella
  expect contraption.grow(1, :left, :down, :small) == 2
  expect contraption.grow(1, :left, :up, :small) fails :tip_taken(2)
  expect contraption.grow(2, :right, :up, :small) fails :would_hit(1)
  expect contraption.grow(2, :left, :down, :small) == 3
  expect contraption.grow(3, :left, :down, :small) fails :no_room
  expect contraption.umbrellas.size == 3
}
