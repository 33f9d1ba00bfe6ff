import ./contraption { Contraption, built_from }
import ./crowd { sheltered_by }
import ./news { News }
import ./report
import ./shape { Point, Pose, Wind }

test "a dry pedestrian earns each helper one credit, however many canopies they have" {
  var credits = Credits()
  expect credits.award(sheltered_by(["cy", "bo", "cy", "ann"]))
  expect credits.award(sheltered_by(["bo"]))
  expect credits.ranking() == [("bo", 2), ("ann", 1), ("cy", 1)]
  expect credits.of("di") == 0
}

test "nobody earns anything from a wet pedestrian, or one who was just lucky" {
  var credits = Credits()
  expect not credits.award(sheltered_by(["ann"], [Point { x: 36, y: 1 }]))
  expect not credits.award(sheltered_by([]))
  expect credits.ranking().is_empty()
}

// Sends someone from one door to another, and returns the credits that it earns. Just those who get
// a credit have to be thanked.
fn earnings(
  built: Contraption,
  wind: Wind,
  door: Int,
  goal: Int,
  air: [Point] = [],
) -> List<(Text, Int)> {
  var pedestrian = Pedestrian("a poet", door, goal), credits = Credits(), news = News()
  while pedestrian.x != goal { pedestrian.walk(air, built.umbrellas, wind) }
  expect pedestrian.is_wet == not air.is_empty()

  if credits.award(pedestrian) { news.post(report.notice(:kept_dry(pedestrian))) }
  for name in ["ann", "bo"] {
    expect news.since(0, name) == "* You kept a poet dry. +1\n".repeat(credits.of(name))
  }

  credits.ranking()
}

test "a canopy above the town's earns nothing for a walk that the town shelters" {
  expect earnings(built_from([("ann", 1, :left, :up)]), 0, 43, 35).is_empty()
}

test "steps beyond the town's shelter earn a credit, unless the pedestrian gets wet later" {
  built = built_from([("ann", 1, :left, :up)])
  expect earnings(built, 0, 27, 35) == [("ann", 1)]
  expect earnings(built, 0, 27, 35, [Point { x: 33, y: 1 }]).is_empty()
}

test "the town's shelter moves with the wind" {
  expect earnings(built_from([("ann", 1, :left, :up)]), -1, 27, 35).is_empty()
}

test "a canopy below the town's earns only beyond the town's shelter" {
  built = built_from([("ann", 1, :left, :down)])
  expect earnings(built, -1, 35, 27).is_empty()
  expect earnings(built, 0, 35, 27) == [("ann", 1)]
}

test "one builder's canopy doesn't take the credit from another's" {
  expect earnings(built_from([("ann", 1, :left, :down), ("bo", 2, :left, :up)]), 0, 27, 19)
    == [("ann", 1), ("bo", 1)]
}

test "in each wind, a builder earns at just the steps that they shelter and the town doesn't" {
  // Each row has a pose, a wind, and the first and last columns that count.
  (pose, wind, first, last) = each(
    (Pose.up, -2, 12, 21),
    (Pose.up, -1, 18, 25),
    (Pose.up, 0, 23, 29),
    (Pose.up, 1, 28, 33),
    (Pose.up, 2, 34, 37),
    (Pose.down, -2, 13, 21),
    (Pose.down, -1, 16, 25),
    (Pose.down, 0, 18, 29),
    (Pose.down, 1, 20, 33),
    (Pose.down, 2, 23, 37),
  )
  built = built_from([("ann", 1, :left, pose)])
  for x in 3..=75 {
    expect earnings(built, wind, x - 1, x).size == if first <= x <= last { 1 } else { 0 }
  }
}
