import ./shape { Point, Pose, Side }
import ./umbrella { Model }

// The town's umbrella alone.
pub fn planted() -> Contraption {
  var contraption = Contraption {}
  expect contraption.plant()
  contraption
}

// Adds an umbrella that's open and dry, and returns its number.
fn Contraption.grow(
  edit self,
  parent: Int,
  side: Side,
  pose: Pose,
  model: Model,
  builder: Str = "ann",
) -> Int {
  number = @add(Plan { parent, side, pose, model }, builder)
  @numbered(number).is_open = true
  number
}

// The town's umbrella, with a large one grown for each builder, parent, side and pose.
pub fn built_from(plans: [(Str, Int, Side, Pose)]) -> Contraption {
  var contraption = planted()
  for (builder, parent, side, pose) in plans {
    _ = contraption.grow(parent, side, pose, :large, builder)
  }

  contraption
}

// Joint 2 has rusted to 300, and only Ann's brace holds it up. Joint 3 has two of Bo's.
pub fn rusty_branch() -> Contraption {
  var contraption = planted()
  _ = contraption.grow(1, :left, :down, :large)
  _ = contraption.grow(2, :left, :down, :large)
  contraption.numbered(2).bare_strength = 300
  for (number, owner) in [(2, "ann"), (3, "bo"), (3, "bo")] { contraption.brace(number, owner) }
  contraption
}

// Leaves a joint with a strength of 1, braces and all.
pub fn rust_through(edit contraption: Contraption, number: Int) {
  edit weak = contraption.numbered(number)
  weak.bare_strength -= weak.strength() - 1
}

fn Contraption.numbered(self, number: Int) -> edit Umbrella {
  @umbrellas.first_where(each => each.number == number) else panic("there's no umbrella {number}")
}

fn Contraption.joint_load(self, number: Int, wind: Wind) -> load.Load {
  load.on_joint(@umbrellas, @numbered(number), wind)
}

fn Contraption.numbers(self) -> List<Int> { @umbrellas.map(each => each.number) }

fn Contraption.strengths(self) -> List<Int> { @umbrellas.map(each => each.strength()) }

test "an umbrella is fixed to a rib tip of an open one, and starts out folded" {
  var contraption = planted()
  expect not contraption.plant()
  expect contraption.add(Plan { parent: 1, side: :left, pose: :up, model: :small }, "bo") == 2

  added = contraption.numbered(2)
  expect added.joint == Point { x: 30, y: 9 } and added.builder == "bo" and not added.is_open
  expect contraption.grow(2, :left, :up, :small) fails :still_folded
}

test "a model has README's width and weight, and gives its strength to the joints at its tips" {
  (model, width, weight, strength) =
    each((Model.small, 7, 20, 200), (Model.medium, 11, 35, 300), (Model.large, 15, 50, 400))
  var contraption = planted()
  _ = contraption.grow(1, :left, :up, model)
  canopy = contraption.numbered(2).canopy
  expect canopy.tip(:right).x - canopy.tip(:left).x + 1 == width
  expect contraption.joint_load(2, 0).weight == weight

  _ = contraption.grow(2, :left, :up, each(Model.small, Model.medium, Model.large))
  expect contraption.umbrellas.map(each => each.strength()) == [1100, 700, strength]
}

test "a plan is refused if its tip or its space isn't free" {
  var contraption = planted()
  expect contraption.grow(2, :left, :up, :small) fails :no_such_umbrella
  expect contraption.grow(1, :left, :up, :giant) fails :not_for_players
  expect contraption.grow(1, :left, :down, :small) == 2
  expect contraption.grow(1, :left, :up, :small) fails :tip_taken(2)
  expect contraption.grow(2, :right, :up, :small) fails :would_hit(1)
  expect contraption.grow(2, :left, :down, :small) == 3
  expect contraption.grow(3, :left, :down, :small) fails :no_room
  expect contraption.umbrellas.size == 3
}

test "a folded umbrella keeps its water, and springs open at the drop that makes enough" {
  (model, enough) = each((Model.small, 8), (Model.medium, 12), (Model.large, 16))
  var contraption = planted(), air = List<Point>()
  _ = contraption.add(Plan { parent: 1, side: :left, pose: :up, model }, "ann")
  expect contraption.catch_drop(Point { x: 30, y: 12 }) is :missed

  perch = Point { x: 29, y: 9 }
  for _ in 1..enough {
    expect contraption.catch_drop(perch) is :held
    contraption.drain(edit air)
  }

  expect air.is_empty()
  expect contraption.catch_drop(perch) is :opened(opened) and opened.number == 2
  expect contraption.catch_drop(perch) is :missed
  expect contraption.catch_drop(Point { x: 30, y: 12 }) is :held
}

test "a level canopy sheds to the nearer edge, and a tilted one sheds outward" {
  var contraption = planted(), air = List<Point>()
  _ = contraption.grow(1, :right, :down, :medium)
  for (x, y) in [(31, 10), (47, 10), (47, 7)] {
    expect contraption.catch_drop(Point { x, y }) is :held
  }

  contraption.drain(edit air)
  expect air == [Point { x: 29, y: 9 }, Point { x: 49, y: 9 }, Point { x: 57, y: 6 }]
}

test "drops on a crown, or on a folded umbrella, are shared between a level canopy's halves" {
  var contraption = planted()
  _ = contraption.add(Plan { parent: 1, side: :left, pose: :up, model: :small }, "ann")
  for _ in 0..7 {
    _ = contraption.catch_drop(Point { x: 39, y: 10 })
    _ = contraption.catch_drop(Point { x: 29, y: 9 })
  }

  expect contraption.umbrellas.all(each => each.water == umbrella.Water { left: 4, right: 3 })
}

test "a refusal names the umbrella that's in the way" {
  var contraption = planted()
  _ = contraption.grow(1, :left, :up, :large)
  _ = contraption.grow(1, :right, :up, :large)
  _ = contraption.grow(2, :right, :up, :small)
  expect contraption.grow(3, :left, :up, :small) fails :would_hit(4)
}

test "a load is weight and twist, and a counterweight takes twist away" {
  var contraption = planted()
  _ = contraption.grow(1, :right, :out, :medium)
  expect contraption.joint_load(2, 0) == load.Load { weight: 35, twist: 35 * 3 }
  expect contraption.joint_load(2, 0).total() == 61
  expect contraption.joint_load(2, -2) == load.Load { weight: 35, twist: 35 * 3 - 2 * 5 * 3 }
  expect contraption.joint_load(1, 0) == load.Load { weight: 135, twist: 35 * 12 }

  _ = contraption.add(Plan { parent: 1, side: :left, pose: :out, model: :medium }, "bo")
  expect contraption.joint_load(1, 0) == load.Load { weight: 170, twist: 35 * 12 - 35 * 9 }
  contraption.numbered(3).is_open = true
  expect contraption.joint_load(1, 0).total() == 170
}

test "a joint holds a load that equals its strength, and snaps at one drop more" {
  var contraption = planted()
  _ = contraption.grow(1, :left, :up, :small)
  _ = contraption.grow(1, :right, :up, :small)
  contraption.numbered(2).water.left = 700 - 20
  contraption.numbered(3).water.left = 100  // This keeps the mast from being too lopsided.
  contraption.numbered(1).bare_strength = 9000
  expect contraption.snap(0) is none

  contraption.numbered(2).water.right = 1
  expect contraption.snap(0) is some(snap) and snap.load == 701 and snap.base.number == 2
  expect contraption.numbers() == [1, 3]
}

test "a lopsided branch falls whole, and its tip and its numbers are free again" {
  var contraption = planted()
  _ = contraption.grow(1, :left, :down, :large)
  _ = contraption.grow(1, :right, :out, :large)
  _ = contraption.grow(3, :right, :out, :large)
  _ = contraption.grow(4, :right, :up, :large)
  _ = contraption.grow(2, :left, :up, :small)
  expect contraption.joint_load(3, 0).total() == 600
  expect contraption.snap(0) is none

  contraption.numbered(5).water.right = 20
  expect contraption.snap(0) is some(snap) and snap.fallen.map(each => each.number) == [3, 4, 5]
  expect contraption.numbers() == [1, 2, 6]
  expect contraption.grow(1, :right, :up, :small) == 3
}

test "of two overloaded joints the outer one snaps, which can save the inner one" {
  var contraption = planted()
  _ = contraption.grow(1, :left, :up, :small)
  _ = contraption.grow(2, :left, :up, :small)
  contraption.numbered(3).water.left = 700
  expect contraption.umbrellas.all(
    each => load.on_joint(contraption.umbrellas, each, 0).total() > each.strength()
  )

  expect contraption.snap(0) is some(snap) and snap.base.number == 3
  expect contraption.snap(0) is none
  expect contraption.numbers() == [1, 2]
}

test "a brace adds 300 to its own joint, and weighs 10 there in any wind, open or folded" {
  wind: Wind = each(-2, 0, 2)
  var contraption = planted()
  _ = contraption.grow(1, :left, :down, :large)
  _ = contraption.grow(2, :left, :up, :large)
  _ = contraption.grow(1, :right, :up, :small)
  contraption.numbered(3).is_open = each(true, false)
  before = copy contraption

  contraption.brace(3, "bo")
  expect contraption.strengths() == [1100, 700, 700, 700]
  for (number, weight, twist) in [(1, 10, 10 * -21), (2, 10, 10 * -12), (3, 10, 0), (4, 0, 0)] {
    was = before.joint_load(number, wind)
    expect contraption.joint_load(number, wind)
      == load.Load { weight: was.weight + weight, twist: was.twist + twist }
  }
}

test "a name has four braces and a joint takes three, and a refusal changes nothing" {
  var contraption = planted()
  _ = contraption.grow(1, :left, :up, :small)
  for number in [1, 1, 1, 2] { contraption.brace(number, "ann") }

  before = copy contraption
  expect contraption.brace(3, "ann") fails :no_such_umbrella
  expect contraption.brace(each(1, 2), "ann") fails :none_in_hand
  expect contraption.brace(1, "bo") fails :joint_full
  expect contraption == before and contraption.strengths() == [2000, 1000]
  expect contraption.braces_in_hand("ann") == 0 and contraption.braces_in_hand("bo") == 4
}

test "a brace keeps the rust off its own joint, and no other" {
  var contraption = planted()
  _ = contraption.grow(1, :left, :up, :small)
  _ = contraption.grow(2, :left, :up, :small)
  contraption.rust()
  contraption.brace(2, "bo")
  contraption.rust()
  expect contraption.strengths() == [1100, 999, 198]
}

test "a braced joint holds a load that equals its strength, and its fall frees the brace" {
  var contraption = planted()
  _ = contraption.grow(1, :left, :up, :small)
  contraption.brace(1, "bo")
  contraption.brace(2, "bo")
  contraption.numbered(2).water.left = 1000 - 20 - 10
  contraption.numbered(1).bare_strength = 9000
  expect contraption.snap(0) is none

  contraption.numbered(2).water.right = 1
  expect contraption.snap(0) is some(snap) and snap.load == 1001 and snap.base.number == 2
  expect contraption.braces_in_hand("bo") == 3
}

test "a brace isn't refused for its weight, though that snaps the joint below" {
  var contraption = planted()
  _ = contraption.grow(1, :left, :up, :small)
  _ = contraption.grow(2, :left, :up, :small)
  contraption.numbered(2).bare_strength = contraption.joint_load(2, 0).total()
  expect contraption.snap(0) is none

  contraption.brace(3, "bo")
  expect contraption.snap(0) is some(snap) and snap.base.number == 2
}

test "an owner takes back one brace at a time, and only their own" {
  var contraption = planted()
  for name in ["ann", "bo", "ann"] { contraption.brace(1, name) }
  expect contraption.unbrace(2, "ann", 0) fails :no_such_umbrella
  expect contraption.unbrace(1, "cy", 0) fails :none_there

  for in_hand in [3, 4] {
    contraption.unbrace(1, "ann", 0)
    expect contraption.braces_in_hand("ann") == in_hand
  }

  expect contraption.unbrace(1, "ann", 0) fails :none_there
  expect contraption.numbered(1).braces == ["bo"] and contraption.strengths() == [1400]
}

test "a brace comes off if the load would equal the strength, and not in a wind that adds to it" {
  var contraption = planted()
  contraption.brace(1, "ann")
  contraption.numbered(1).water.left = 1000
  before = copy contraption
  expect contraption.unbrace(1, "ann", each(-1, 1)) fails :would_snap(Overload {
    number: 1,
    load: 1120,
    strength: 1100,
  })

  expect contraption == before

  contraption.unbrace(1, "ann", 0)
  expect contraption.snap(0) is none
}

test "a brace stays on if it's the counterweight that saves a joint below" {
  var contraption = planted()
  _ = contraption.grow(1, :left, :up, :small)
  _ = contraption.grow(1, :right, :up, :large)
  contraption.brace(2, "bo")
  contraption.numbered(1).bare_strength = 230
  expect contraption.joint_load(1, 0).total() == 225
  expect contraption.unbrace(2, "bo", 0) fails :would_snap(Overload {
    number: 1,
    load: 237,
    strength: 230,
  })
}

test "the outermost joint that would snap is named, of those that carry the brace" {
  var contraption = planted()
  _ = contraption.grow(1, :left, :up, :small)
  _ = contraption.grow(2, :left, :up, :small)
  _ = contraption.grow(3, :left, :up, :small)
  _ = contraption.grow(1, :right, :up, :small)
  contraption.brace(3, "bo")
  for edit each in contraption.umbrellas { each.bare_strength = 5 }

  for (number, load) in [(3, 55), (2, 105), (1, 315)] {
    expect contraption.unbrace(3, "bo", 0) fails :would_snap(Overload { number, load, strength: 5 })
    contraption.numbered(number).bare_strength = load
  }

  // Umbrellas 4 and 5 are still overloaded, but they don't carry it.
  contraption.unbrace(3, "bo", 0)
}

test "a storm load takes the worse gale for each joint, whatever is open or wet now" {
  var contraption = planted()
  _ = contraption.grow(1, each(Side.left, Side.right), :down, :large)
  contraption.numbered(2).is_open = each(true, false)
  contraption.numbered(1).water.right = each(0, 50)

  // The gale that's worse for the mast is the better one for a canopy that hangs below its joint.
  expect contraption.umbrellas.map(each => load.in_a_storm(contraption.umbrellas, each))
    == [496, 168]
}

test "a builder takes down one umbrella, and its tip, its space and its number are free again" {
  var contraption = planted()
  _ = contraption.grow(1, :left, :up, :large)
  _ = contraption.grow(1, :right, :up, :large)
  _ = contraption.grow(2, :right, :up, :small)
  _ = contraption.grow(3, :right, :up, :small)
  contraption.numbered(4).is_open = each(true, false)
  expect contraption.grow(3, :left, :up, :small) fails :would_hit(4)

  before = copy contraption.umbrellas
  expect contraption.remove(4, "ann") == before[3]
  expect contraption.umbrellas == [before[0], before[1], before[2], before[4]]

  (parent, side) = each((2, Side.right), (3, Side.left))
  expect contraption.grow(parent, side, :up, :small) == 4
}

test "nobody takes down the town's umbrella, or someone else's" {
  var contraption = planted()
  _ = contraption.grow(1, :left, :down, :large)
  _ = contraption.grow(2, :left, :up, :large)
  before = copy contraption
  expect contraption.remove(each(-1, 0, 4), "ann") fails :no_such_umbrella
  expect contraption.remove(1, each("ann", "")) fails :not_yours
  expect contraption.remove(each(2, 3), "bo") fails :not_yours
  expect contraption == before
}

test "an umbrella stays up while it holds another, whoever built that, open or folded" {
  var contraption = planted()
  _ = contraption.grow(1, :left, :up, :large)
  builder = each("ann", "bo")
  for side in [Side.right, Side.left] {
    _ = contraption.add(Plan { parent: 2, side, pose: :up, model: :small }, builder)
  }

  contraption.numbered(3).is_open = each(true, false)
  for held in [3, 4] {
    before = copy contraption
    expect contraption.remove(2, "ann") fails :still_holds(held)
    expect contraption == before
    _ = contraption.remove(held, builder)
  }

  _ = contraption.remove(2, "ann")
  expect contraption == planted()
}

test "a refusal names an umbrella on its own tip, though one further out has a lower number" {
  var contraption = planted()
  _ = contraption.grow(1, :left, :up, :large)
  _ = contraption.grow(1, :right, :up, :small)
  expect contraption.grow(2, :left, :up, :small) == 4
  _ = contraption.remove(3, "ann")
  expect contraption.grow(4, :left, :up, :small) == 3
  contraption.brace(2, "bo")
  expect contraption.remove(2, "ann") fails :still_holds(4)
}

test "an umbrella stays up while its joint has someone else's brace" {
  var contraption = planted()
  _ = contraption.grow(1, :left, :down, :large)
  for name in ["ann", "cy", "bo"] { contraption.brace(2, name) }
  for name in ["ann", "bo"] { contraption.brace(1, name) }

  for owner in ["cy", "bo"] {
    before = copy contraption
    expect contraption.remove(2, "ann") fails :braced_by(owner)
    expect contraption == before
    contraption.unbrace(2, owner, 0)
  }

  _ = contraption.remove(2, "ann")
  expect ["ann", "bo", "cy"].map(name => contraption.braces_in_hand(name)) == [3, 3, 4]
}
