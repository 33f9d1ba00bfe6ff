import ./shape { Point }
import ./umbrella { Umbrella }

// A pedestrian who has taken a step under an umbrella of each of these builders.
fn sheltered_by(builders: [Str], air: [Point] = []) -> Pedestrian {
  var pedestrian = Pedestrian("a poet", 35, 36)
  pedestrian.walk(air, builders.map(builder => Umbrella { ..umbrella.on_the_mast(), builder }), 0)
  pedestrian
}

test "a dry pedestrian earns each helper one credit, however many canopies they have" {
  var credits = Credits()
  expect credits.award(sheltered_by(["cy", "bo", "cy", "ann"]))
  expect credits.award(sheltered_by(["bo"]))
  expect credits.ranking() == [("bo", 2), ("ann", 1), ("cy", 1)]
  expect credits.of("di") == 0
}

test "nobody earns anything from a wet pedestrian, or one who was just lucky" {
  var credits = Credits()
  expect not credits.award(sheltered_by(["ann"], [Point { x: 36, y: 1 }]))
  expect not credits.award(sheltered_by([]))
  expect credits.ranking().is_empty()
}
