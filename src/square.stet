// The contraption and the rain that falls around it. This module accounts for every drop.
import ./contraption {
  AddRefusal, BraceRefusal, Contraption, RemoveRefusal, Snap, UnbraceRefusal, was_too_much,
  water_on,
}
import ./load { is_beyond, is_overloaded }
import ./shape { Point, Wind, falls_to }
import ./umbrella { Plan, Umbrella, held_water_at, is_in_the_way, sheds_at }

// A wreck is cleared away this many ticks after it began to fall.
const wreck_ticks = 24

// An umbrella that has broken off. It's only there to be seen, and holds no water.
pub data Wreck { at: Point, radius: Int, age: Int = 0 }

pub type Square {
  pub readonly contraption: Contraption,
  pub readonly air: List<Point> = [],  // one point for each drop
  pub readonly fallen: Int = 0,        // how many drops have left the clouds
  pub readonly on_ground: Int = 0,
  pub readonly wrecks: List<Wreck> = [],
}
  // Every drop is on a canopy, in the air or on the ground.
  claim @fallen == water_on(@contraption.umbrellas) + @air.size + @on_ground
  claim @on_ground >= 0

  // A drop that counts as in the air is really there, between the ground and the clouds.
  claim every drop in @air { 0 <= drop.y <= 20 }

pub fn new() -> Square {
  var contraption = Contraption.new()
  _ = contraption.plant()
  Square { contraption }
}

pub fn Square.add(edit self, plan: Plan, builder: Str) -> Int fails AddRefusal {
  @contraption.add(plan, builder)
}

// The umbrella is gone at once and leaves no wreck, but its water has to go somewhere.
pub fn Square.remove(edit self, number: Int, builder: Str) fails RemoveRefusal {
  claim if fails { identical(self, old self) }
  claim @wrecks == old @wrecks and @fallen == old @fallen and @on_ground == old @on_ground

  // The rain stays where it is, and spilled water starts from where the umbrella held it.
  claim (old @air).is_prefix_of(@air)
  claim every i in (old @air).size..@air.size {
    any each in old @contraption.umbrellas {
      each.number == number and held_water_at(each, @air[i])
    }
  }

  removed = @contraption.remove(number, builder)
  removed.spill(edit @air)
}

pub fn Square.brace(edit self, number: Int, owner: Str) fails BraceRefusal {
  @contraption.brace(number, owner)
}

pub fn Square.unbrace(edit self, number: Int, owner: Str, wind: Wind) fails UnbraceRefusal {
  @contraption.unbrace(number, owner, wind)
}

pub fn Square.rust(edit self) { @contraption.rust() }

// Moves the water on by one tick, with a new drop at the top of each of `columns`. Returns the
// umbrellas that sprang open. Each step of the proof has the label of the claim that it serves.
pub fn Square.rain(edit self, columns: [Int], wind: Wind) -> List<Umbrella> {
  claim @fallen == old @fallen + columns.size

  // Ground: it gets the drops that were just above it, and no others.
  claim @on_ground == old @on_ground + (old @air).count(drop => drop.y == 0)

  // Each drop in the air has fallen a row with the wind, left a cloud or run off a canopy's edge.
  claim every drop in @air {
    has_come_by(drop, old @air, columns, old @contraption.umbrellas, wind)
  }

  // Path: each drop that was in the air falls on by its own path, unless an umbrella is in its way.
  claim every was in old @air {
    was.y == 0 or any cell: Point {
      falls_to(was, cell, wind)
        and (@air.has(cell) or any each in old @contraption.umbrellas { could_catch(each, cell) })
    }
  }

  // Open: no drop is left inside a canopy that was open.
  claim misses_the_open(@air, old @contraption.umbrellas)

  // Folded: nor is any left on an umbrella that's still folded, so runoff can't slip past one.
  claim misses_the_folded(@air, @contraption.umbrellas)

  // Every drop falls a row, and is joined by those from the clouds and the canopies' edges.
  var moving = @air.map(drop => drop.blown(wind))
  moving.append(columns.map(x => Point { x, y: shape.height - 1 }))
  @fallen += columns.size
  spec from_above = moving
  @contraption.drain(edit moving)
  @air.clear()

  // Ground: only drops from the bottom row are now below it, since runoff starts at a rim.
  prove moving.count(drop => drop.y < 0) == (old @air).count(drop => drop.y == 0) by {
    prove from_above.count(drop => drop.y < 0) == (old @air).count(drop => drop.y == 0)
    prove moving == from_above + moving[from_above.size..]
    prove every drop in moving[from_above.size..] { drop.y >= 0 }
  }

  // Path: the loop will see every drop that was in the air.
  prove every was in old @air {
    any cell in moving { falls_to(was, cell, wind) }
  }

  var opened = List<Umbrella>()
  for at, drop in moving {
    // The type's count of drops, which includes those that the loop has yet to place.
    invariant @fallen
      == water_on(@contraption.umbrellas) + @air.size + @on_ground + moving.size - at
    invariant @on_ground == old @on_ground + moving[..at].count(each => each.y < 0)  // Ground
    invariant none_is_lost(moving[..at], @air, old @contraption.umbrellas)  // Path
    invariant stay_in_place(old @contraption.umbrellas, @contraption.umbrellas)  // Path and Open
    invariant misses_the_open(@air, old @contraption.umbrellas)  // Open
    invariant misses_the_folded(@air, @contraption.umbrellas)  // Folded

    // An umbrella takes the drop, and may spring open. Otherwise it lands, or stays in the air.
    match @contraption.catch_drop(drop) {
      :missed if drop.y < 0 => @on_ground += 1
      :missed => @air.push(drop)
      :held => {}
      :opened(umbrella) => opened.push(umbrella)
    }
  }

  opened
}

// Snaps joints until all that are left can bear their loads. There may be several, since a branch
// that falls may have been another's counterweight.
pub fn Square.settle(edit self, wind: Wind) -> List<Snap> {
  claim every each in @contraption.umbrellas {
    not is_overloaded(@contraption.umbrellas, each, wind)
  }

  claim every snap in result { was_too_much(snap, wind) }

  // Each umbrella either stands as it was, or fell with a joint that it was beyond.
  claim every was in old @contraption.umbrellas {
    @contraption.umbrellas.has(was) or any snap in result { snap.fallen.has(was) }
  }

  claim every each in @contraption.umbrellas {
    (old @contraption.umbrellas).has(each)
      and every snap in result { not is_beyond(each, snap.base) }
  }

  claim every snap in result {
    every each in snap.fallen { (old @contraption.umbrellas).has(each) }
  }

  claim @fallen == old @fallen and @on_ground == old @on_ground

  // The rain stays where it is, and spilled water starts from where its umbrella held it.
  claim (old @air).is_prefix_of(@air)
  claim every i in (old @air).size..@air.size {
    any snap in result {
      any each in snap.fallen { held_water_at(each, @air[i]) }
    }
  }

  var snaps = List<Snap>()
  while @contraption.snap(wind) is some(snap) {
    spill(snap.fallen, edit @air)
    @wrecks.append(snap.fallen.map(each => Wreck {
      at: each.canopy.hub,
      radius: each.canopy.radius,
    }))

    snaps.push(snap)
  }

  snaps
}

fn spill(fallen: [Umbrella], edit air: List<Point>) {
  proved require every each in fallen { each.canopy.radius > 0 }
  claim air.size == (old air).size + water_on(fallen)
  claim (old air).is_prefix_of(air)
  claim every i in (old air).size..air.size {
    any each in fallen { held_water_at(each, air[i]) }
  }

  for each in fallen { each.spill(edit air) }
}

// Lets the wrecks fall a row, and clears old ones away. If the mast is bare once they've all gone,
// the town puts up a new umbrella, and this returns true.
pub fn Square.tidy(edit self) -> Bool {
  for edit wreck in @wrecks {
    wreck.age += 1
    if wreck.at.y > 0 { wreck.at.y -= 1 }
  }

  @wrecks.retain(wreck => wreck.age < wreck_ticks)
  @wrecks.is_empty() and @contraption.plant()
}

pub data Census { fallen: Int, on_canopies: Int, in_air: Int, on_ground: Int }

pub fn Square.census(self) -> Census {
  claim result.fallen == @fallen
  claim result.on_canopies == water_on(@contraption.umbrellas)
  claim result.in_air == @air.size and result.on_ground == @on_ground
  claim result.fallen == result.on_canopies + result.in_air + result.on_ground

  Census {
    fallen: @fallen,
    on_canopies: @contraption.umbrellas.sum(each => each.drops()),
    in_air: @air.size,
    on_ground: @on_ground,
  }
}

// What follows is for claims, and is kept apart from the code, so that one slip can't change both.

pub spec fn has_come_by(
  drop: Point,
  air: [Point],
  columns: [Int],
  umbrellas: [Umbrella],
  wind: Int,
) -> Bool {
  (any was in air { falls_to(was, drop, wind) })
    or (drop.y == 20 and columns.has(drop.x))
    or any each in umbrellas { sheds_at(each, drop) }
}

// Whether a cell is on an umbrella as it is, or as it would be if it sprang open.
spec fn could_catch(each: Umbrella, cell: Point) -> Bool {
  is_in_the_way(each, cell) or is_in_the_way(Umbrella { ..each, is_open: true }, cell)
}

// Whether each of these drops is on the ground, in the air or where an umbrella could catch it.
spec fn none_is_lost(drops: [Point], air: [Point], umbrellas: [Umbrella]) -> Bool {
  every drop in drops {
    drop.y < 0 or air.has(drop) or any each in umbrellas { could_catch(each, drop) }
  }
}

// Whether each umbrella is where it was, and none has folded up.
spec fn stay_in_place(before: [Umbrella], after: [Umbrella]) -> Bool {
  after.size == before.size and every i, was in before {
    now = after[i]
    now.canopy == was.canopy
      and now.joint == was.joint
      and now.path == was.path
      and (now.is_open or not was.is_open)
  }
}

spec fn misses_the_open(air: [Point], umbrellas: [Umbrella]) -> Bool {
  every drop in air {
    every each in umbrellas { not (each.is_open and is_in_the_way(each, drop)) }
  }
}

spec fn misses_the_folded(air: [Point], umbrellas: [Umbrella]) -> Bool {
  every drop in air {
    every each in umbrellas { each.is_open or not is_in_the_way(each, drop) }
  }
}
