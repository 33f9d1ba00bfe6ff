import ./shape { Canopy }
import ./square

// A pedestrian who has arrived with these builders as helpers, so that `Credits.award` gives each a
// credit. They take one step, to column 36, which the town's canopy would cover in still air. Each
// builder has a copy of that canopy, and the town's own is left out, since its shelter would make
// nobody a helper. They stay dry unless `air` has a drop on them there.
pub fn sheltered_by(builders: [Text], air: [Point] = []) -> Pedestrian {
  var pedestrian = Pedestrian("a poet", 35, 36)
  pedestrian.walk(air, builders.map(builder => Umbrella { ..umbrella.on_the_mast(), builder }), 0)
  pedestrian
}

// An open umbrella whose rim is in row 9, and reaches 3 columns each way from `x`.
fn overhead(x: Int, builder: Str) -> Umbrella {
  Umbrella {
    ..umbrella.on_the_mast(),
    builder,
    canopy: Canopy { hub: Point { x, y: 9 }, radius: 3, tilt: none },
  }
}

// Sends the baker from column 11 to 19, with the same drops in the air at every step.
fn errand(air: [Point], umbrellas: [Umbrella], wind: Wind) -> Pedestrian {
  var crowd = Crowd { pedestrians: [Pedestrian("the baker", 11, 19)] }
  for _ in 0..7 { expect crowd.walk(air, umbrellas, wind).is_empty() }
  [arrived] = crowd.walk(air, umbrellas, wind) else panic("the baker didn't arrive")
  expect crowd.pedestrians.is_empty()
  arrived
}

test "one drop on the head or the feet makes a pedestrian wet" {
  expect errand([Point { x: each(12, 19), y: each(0, 1) }], [], 0).is_wet
  expect not errand([Point { x: 15, y: 2 }, Point { x: 20, y: 1 }], [], 0).is_wet
}

test "a drop that's blown into someone's face makes them wet" {
  (wind, cloud, door, goal) =
    each((-2, 31, 11, 19), (-1, 21, 11, 19), (1, 9, 19, 11), (2, -1, 19, 11))
  var square = square.new(), baker = Pedestrian("the baker", door, goal)
  _ = square.rain([cloud], wind)
  while square.air[0].y > 1 { _ = square.rain([], wind) }
  expect square.air == [Point { x: door + (goal - door).sign(), y: 1 }]

  // The baker steps into the drop's column as the drop is blown into the baker's.
  _ = square.rain([], wind)
  baker.walk(square.air, [], wind)
  expect baker.is_wet
}

test "a drop that lands just behind someone misses them, unless the wind is in their face" {
  expect not errand([Point { x: 11, y: 0 }], [], each(0, 1, 2)).is_wet
  expect not errand([Point { x: 11, y: 1 }], [], each(-2, -1, 0, 1, 2)).is_wet
}

test "the helpers are the builders of the open canopies on the way" {
  umbrellas = [
    overhead(9, "ann"),
    overhead(16, "ann"),
    overhead(22, "bo"),
    overhead(23, "cy"),
    Umbrella { ..overhead(15, "di"), is_open: false },
  ]
  expect errand([], umbrellas, 0).helpers == Set.of(["ann", "bo"])
}

test "the town's shelter makes nobody a helper, and ends where its canopy does" {
  // The town shelters the steps to 12 through 18, and not the last one, to 19.
  town = Umbrella { ..overhead(15, "nobody"), builder: none }
  var umbrellas: List<Umbrella> = [
    overhead(9, "ann"),
    overhead(15, "bo"),
    overhead(16, "cy"),
    overhead(22, "di"),
  ]
  umbrellas.insert(each(0, 4), town)
  expect errand([], umbrellas, 0).helpers == Set.of(["cy", "di"])
}

test "the wind moves the shelter" {
  umbrellas = [overhead(4, "ann"), overhead(27, "bo")]
  expect errand([], umbrellas, each(-1, 0)).helpers.is_empty()
  expect errand([], umbrellas, 2).helpers == Set.of(["ann"])
  expect errand([], umbrellas, -2).helpers == Set.of(["bo"])
}

test "errands go both ways between doors, and use every door" {
  var crowd = Crowd(), rng = random.new(1)
  for _ in 0..4000 { crowd.start_errand(edit rng) }
  expect Set.of(crowd.pedestrians.map(each => each.goal - each.x)) == Set.of([-16, -8, 8, 16])
  expect Set.of(crowd.pedestrians.map(each => each.goal)) == Set.of(doors)
}
