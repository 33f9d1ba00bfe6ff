// The contraption and the rain that falls around it. This module accounts for every drop.
import ./contraption { Contraption, Refusal, water_on }
import ./shape { Point, Wind }
import ./umbrella { Plan, Umbrella }

pub type Square {
  pub readonly contraption: Contraption,
  pub readonly air: List<Point> = [],  // one point for each drop
  pub readonly fallen: Int = 0,        // how many drops have left the clouds
  pub readonly on_ground: Int = 0,
}
  // Every drop is on a canopy, in the air or on the ground.
  claim @fallen == water_on(@contraption.umbrellas) + @air.size + @on_ground
  claim @on_ground >= 0

pub fn new() -> Square {
  var contraption = Contraption.new()
  _ = contraption.plant()
  Square { contraption }
}

pub fn Square.add(edit self, plan: Plan, builder: Str) -> Int fails Refusal {
  @contraption.add(plan, builder)
}

// Moves the water on by one tick, with a new drop at the top of each of `columns`. Returns the
// umbrellas that sprang open.
pub fn Square.rain(edit self, columns: [Int], wind: Wind) -> List<Umbrella> {
  claim @fallen == old @fallen + columns.size

  var moving = @air.map(drop => drop.blown(wind))
  moving.append(columns.map(x => Point { x, y: shape.height - 1 }))
  @fallen += columns.size
  @contraption.drain(edit moving)

  var opened = List<Umbrella>()
  @air.clear()
  for at, drop in moving {
    invariant @on_ground >= 0
    invariant @fallen
      == water_on(@contraption.umbrellas) + @air.size + @on_ground + moving.size - at

    match @contraption.catch_drop(drop) {
      :missed if drop.y < 0 => @on_ground += 1
      :missed => @air.push(drop)
      :held => {}
      :opened(umbrella) => opened.push(umbrella)
    }
  }

  opened
}

pub data Census { fallen: Int, on_canopies: Int, in_air: Int, on_ground: Int }

pub fn Square.census(self) -> Census {
  claim result.fallen == @fallen
  claim result.fallen == result.on_canopies + result.in_air + result.on_ground

  Census {
    fallen: @fallen,
    on_canopies: @contraption.umbrellas.sum(each => each.drops()),
    in_air: @air.size,
    on_ground: @on_ground,
  }
}
