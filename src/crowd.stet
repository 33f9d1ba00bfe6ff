// The pedestrians, who each walk from one door to another nearby.
import random { Rng }
import ./shape { Point, Wind }
import ./umbrella { Umbrella }

pub const doors: [Int] = [3, 11, 19, 27, 35, 43, 51, 59, 67, 75]

// A pedestrian takes up this row and the one below it.
pub const head_row = 1

const ticks_between_errands = 5  // on average

const passers_by: [Str] = [
  "the baker", "the mayor", "a violinist", "the postman", "a bride", "the librarian",
  "a chimney sweep", "a tourist", "the judge", "a florist", "a poet", "the dentist",
]

pub type Pedestrian {
  pub readonly title: Text,
  pub readonly x: Int,
  pub readonly goal: Int,
  pub readonly is_wet: Bool = false,
  pub readonly helpers: Set<Text> = Set(),  // the builders whose canopies have sheltered them
}
  // Nobody dries off on the way.
  claim every method { @is_wet or not old @is_wet }

pub fn Pedestrian.new(title: Str, door: Int, goal: Int) -> Pedestrian {
  Pedestrian { title, x: door, goal }
}

// Takes one step, through the drops in `air`.
pub fn Pedestrian.walk(edit self, air: [Point], umbrellas: [Umbrella], wind: Wind) {
  claim @is_wet == (old @is_wet or any drop in air { drop.x == @x and drop.y <= 1 })

  @x += (@goal - @x).sign()
  if air.any(drop => drop.x == @x and drop.y <= head_row) { @is_wet = true }

  head = Point { x: @x, y: head_row }
  for each in umbrellas {
    if each.is_open and each.builder is some(builder) and each.canopy.shelters(head, wind) {
      @helpers.add(builder)
    }
  }
}

pub type Crowd { pub readonly pedestrians: List<Pedestrian> = [] }

pub fn Crowd.new() -> Crowd { Crowd {} }

// Now and then, sends someone out to a door that's one or two away.
pub fn Crowd.start_errand(edit self, edit rng: Rng) {
  if rng.below(ticks_between_errands) != 0 { return }

  distance = rng.between(1, 2)
  left = rng.below(doors.size - distance)
  (from, to) = if rng.below(2) == 0 { (left, left + distance) } else { (left + distance, left) }
  @pedestrians.push(Pedestrian(passers_by[rng.below(passers_by.size)], doors[from], doors[to]))
}

// Everyone takes a step. Returns those who have arrived, and gone indoors.
pub fn Crowd.walk(edit self, air: [Point], umbrellas: [Umbrella], wind: Wind) -> List<Pedestrian> {
  // So nobody can be counted twice, or be missed.
  claim result.size + @pedestrians.size == (old @pedestrians).size
  claim every each in result { each.x == each.goal }
  claim every each in @pedestrians { each.x != each.goal }

  for edit each in @pedestrians { each.walk(air, umbrellas, wind) }
  arrived = @pedestrians.filter(each => each.x == each.goal)
  @pedestrians.retain(each => each.x != each.goal)
  arrived
}
