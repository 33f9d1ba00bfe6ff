// The pedestrians, who each walk from one door to another nearby.
import random { Rng }
import ./shape { Point, Wind, falls_to, shades_head }
import ./umbrella { Umbrella }

pub const doors: [Int] = [3, 11, 19, 27, 35, 43, 51, 59, 67, 75]

// A pedestrian takes up this row and the one below it.
pub const head_row = 1

const ticks_between_errands = 5  // on average

const passers_by: [Str] = [
  "the baker", "the mayor", "a violinist", "the postman", "a bride", "the librarian",
  "a chimney sweep", "a tourist", "the judge", "a florist", "a poet", "the dentist",
]

pub type Pedestrian {
  pub readonly title: Text,
  pub readonly x: Int,
  pub readonly goal: Int,
  pub readonly is_wet: Bool = false,
  pub readonly helpers: Set<Text> = Set(),  // who sheltered them where the town didn't
}
  // Nobody dries off on the way.
  claim every method { @is_wet or not old @is_wet }

  // Nor does anyone who has helped them stop being a helper.
  claim every method {
    every name: Text { @helpers.has(name) or not (old @helpers).has(name) }
  }

pub fn Pedestrian.new(title: Str, door: Int, goal: Int) -> Pedestrian {
  Pedestrian { title, x: door, goal }
}

// Takes one step, through the drops in `air`, which have just fallen a row in this wind.
pub fn Pedestrian.walk(edit self, air: [Point], umbrellas: [Umbrella], wind: Wind) {
  claim has_stepped(old self, self, air, umbrellas, wind)

  // A drop that falls from head height stays on one side of a dry pedestrian. It can't get through.
  claim @is_wet or every drop in air {
    every from: Point {
      if falls_to(from, drop, wind) and from.y == 1 {
        (from.x <= old @x and drop.x < @x) or (from.x >= old @x and drop.x > @x)
      }
    }
  }

  behind = @x
  @x += (@goal - @x).sign()
  head = Point { x: @x, y: head_row }
  if air.any(drop => drop.x == @x and drop.y <= head_row) { @is_wet = true }

  // In a headwind, the drop that was in front of their face has changed places with them.
  from_face = head.blown(wind)
  if from_face.x == behind and air.has(from_face) { @is_wet = true }

  // Nobody is a helper at a step that the town's own umbrella shelters.
  if umbrellas.any(each => each.builder is none and each.shelters(head, wind)) { return }
  for each in umbrellas {
    if each.builder is some(builder) and each.shelters(head, wind) { @helpers.add(builder) }
  }
}

pub type Crowd { pub readonly pedestrians: List<Pedestrian> = [] }

pub fn Crowd.new() -> Crowd { Crowd {} }

// Now and then, sends someone out to a door that's one or two away.
pub fn Crowd.start_errand(edit self, edit rng: Rng) {
  // Everyone sets out dry, and owing nobody.
  claim (old @pedestrians).is_prefix_of(@pedestrians)
  claim every i in (old @pedestrians).size..@pedestrians.size { is_setting_out(@pedestrians[i]) }

  if rng.below(ticks_between_errands) != 0 { return }

  distance = rng.between(1, 2)
  left = rng.below(doors.size - distance)
  (from, to) = if rng.below(2) == 0 { (left, left + distance) } else { (left + distance, left) }
  @pedestrians.push(Pedestrian(passers_by[rng.below(passers_by.size)], doors[from], doors[to]))
}

// Everyone takes a step. Returns those who have arrived, and gone indoors.
pub fn Crowd.walk(edit self, air: [Point], umbrellas: [Umbrella], wind: Wind) -> List<Pedestrian> {
  // So nobody can be counted twice, or be missed.
  claim result.size + @pedestrians.size == (old @pedestrians).size
  claim every each in result { each.x == each.goal }
  claim every each in @pedestrians { each.x != each.goal }

  // Those who are still out have each taken one step.
  claim every now in @pedestrians {
    any was in old @pedestrians { has_stepped(was, now, air, umbrellas, wind) }
  }

  claim every was in old @pedestrians {
    next_column(was) == was.goal
      or any now in @pedestrians { has_stepped(was, now, air, umbrellas, wind) }
  }

  claim every name: Text {
    result.count(each => owes(each, name))
      == (old @pedestrians).count(was => arrives_owing(was, name, air, umbrellas, wind))
  }

  for edit each in @pedestrians { each.walk(air, umbrellas, wind) }
  arrived = @pedestrians.filter(each => each.x == each.goal)
  @pedestrians.retain(each => each.x != each.goal)
  arrived
}

// What follows is for claims, and is kept apart from the code, so that one slip can't change both.

pub spec fn is_setting_out(each: Pedestrian) -> Bool { not each.is_wet and each.helpers.is_empty() }

// Whether `now` is `was` after one step, with any wetting and any helpers that the step brought.
pub spec fn has_stepped(
  was: Pedestrian,
  now: Pedestrian,
  air: [Point],
  umbrellas: [Umbrella],
  wind: Int,
) -> Bool {
  now.goal == was.goal
    and now.x == next_column(was)
    and now.is_wet == (was.is_wet or is_rained_on(was.x, now.x, air, wind))
    and every name: Text {
      now.helpers.has(name) == (was.helpers.has(name) or is_helped_by(now.x, name, umbrellas, wind))
    }
}

pub spec fn owes(each: Pedestrian, name: Str) -> Bool { not each.is_wet and each.helpers.has(name) }

// Whether their next step takes them indoors dry, with this builder's help then or earlier.
pub spec fn arrives_owing(
  was: Pedestrian,
  name: Str,
  air: [Point],
  umbrellas: [Umbrella],
  wind: Int,
) -> Bool {
  next_column(was) == was.goal
    and not was.is_wet
    and not is_rained_on(was.x, was.goal, air, wind)
    and (was.helpers.has(name) or is_helped_by(was.goal, name, umbrellas, wind))
}

pub spec fn next_column(each: Pedestrian) -> Int { max(each.x - 1, min(each.goal, each.x + 1)) }

// Whether a step from one column to the next ends in a drop, or meets one coming the other way.
spec fn is_rained_on(from: Int, to: Int, air: [Point], wind: Int) -> Bool {
  any drop in air {
    (drop.x == to and drop.y <= 1)
      or (drop.x == from and falls_to(Point { x: to, y: 1 }, drop, wind))
  }
}

// Whether this builder shelters a step to column `x`, and the town doesn't.
spec fn is_helped_by(x: Int, name: Str, umbrellas: [Umbrella], wind: Int) -> Bool {
  is_sheltered_by(x, name, umbrellas, wind) and not is_sheltered_by_the_town(x, umbrellas, wind)
}

spec fn is_sheltered_by(x: Int, name: Str, umbrellas: [Umbrella], wind: Int) -> Bool {
  any each in umbrellas {
    each.is_open and each.builder == name and shades_head(each.canopy, x, wind)
  }
}

spec fn is_sheltered_by_the_town(x: Int, umbrellas: [Umbrella], wind: Int) -> Bool {
  any each in umbrellas {
    each.is_open and each.builder is none and shades_head(each.canopy, x, wind)
  }
}
