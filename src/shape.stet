// The square as it's seen from the side, and the shapes in it. One cell is one character of the
// picture. Column 0 is on the left, and row 0 is just above the ground.

pub const width = 79
pub const height = 21

// No rim may be lower than this, so that people can walk under it.
pub const lowest_rim = 3

pub data Point { x: Int, y: Int }

// From a gale that blows to the left, at -2, to one that blows to the right.
pub type Wind = Int where -2 <= it <= 2

// Where a drop is after falling one row. It slants by half a column for each step of the wind, so
// in a breeze it moves sideways on every other row.
pub fn Point.blown(self, wind: Wind) -> Point {
  drift = if @y % 2 == 0 { wind / 2 } else { wind - wind / 2 }
  Point { x: @x + drift, y: @y - 1 }
}

pub table Side | sign: Int {
  left         | -1
  right        | 1
}

// A canopy has two rows. Its rim reaches `radius` cells each way from the hub, and ends in the rib
// tips. Its dome is in the row above, and is a cell shorter at each end.
pub data Canopy {
  hub: Point,
  radius: Int,
  tilt: Side?,  // the side that all of its water runs to, or none if it's level
}

pub fn Canopy.tip(self, side: Side) -> Point {
  Point { x: @hub.x + side.sign * @radius, y: @hub.y }
}

// The cell just past a rib tip, where water leaves the canopy.
pub fn spout(tip: Point, side: Side) -> Point { Point { x: tip.x + side.sign, y: tip.y } }

pub fn Canopy.covers(self, point: Point) -> Bool {
  distance = (point.x - @hub.x).abs()
  (point.y == @hub.y and distance <= @radius) or (point.y == @hub.y + 1 and distance < @radius)
}

// Whether it's in the way of the rain that's heading for `point`.
pub fn Canopy.shelters(self, point: Point, wind: Wind) -> Bool {
  claim if point.y == 1 { result == shades_head(self, point.x, wind) }

  var shadow = @hub
  while shadow.y > point.y {
    invariant if point.y == 1 and @hub.y > 1 {
      shadow.y >= 1 and shadow.x + slant(shadow.y, wind) == @hub.x + slant(@hub.y, wind)
    }

    shadow = shadow.blown(wind)
  }

  point.y < @hub.y and (point.x - shadow.x).abs() <= @radius
}

// Canopies side by side need a free cell between them, or each would pour into the other forever.
pub fn Canopy.crowds(self, other: Canopy) -> Bool {
  (@hub.y - other.hub.y).abs() <= 1 and (@hub.x - other.hub.x).abs() <= @radius + other.radius + 1
}

pub fn Canopy.is_in_square(self) -> Bool {
  @radius <= @hub.x < width - @radius and lowest_rim <= @hub.y < height - 1
}

// Which way a stem points from the rib tip that holds it.
pub type Pose = up | out | down

// Where a canopy will be once it has opened from `tip`, which is on its parent's `side`.
pub fn Pose.canopy(self, tip: Point, side: Side, radius: Int) -> Canopy {
  (reach, rise) = match self {
    :up => (0, 3)
    :out => (3, 3)
    :down => (radius - 2, -3)  // This tucks its inner edge under the tip, to catch the drips.
  }

  hub = Point { x: tip.x + side.sign * reach, y: tip.y + rise }
  Canopy { hub, radius, tilt: if self is :up { none } else { side } }
}

// What follows is for claims, and is kept apart from the code, so that one slip can't change both.

pub spec fn fits_the_square(canopy: Canopy) -> Bool {
  canopy.radius > 0
    and canopy.hub.x - canopy.radius >= 0
    and canopy.hub.x + canopy.radius <= 78
    and 3 <= canopy.hub.y <= 19
}

// Whether one is wholly above the other, or there's a free column between them.
pub spec fn are_apart(a: Canopy, b: Canopy) -> Bool {
  a.hub.y > b.hub.y + 1
    or b.hub.y > a.hub.y + 1
    or a.hub.x - a.radius > b.hub.x + b.radius + 1
    or b.hub.x - b.radius > a.hub.x + a.radius + 1
}

// Whether `to` is a row below `from`, and as far downwind as the rain slants in that row.
pub spec fn falls_to(from: Point, to: Point, wind: Int) -> Bool {
  is_blown = wind == 2 or wind == -2 or from.y % 2 != 0
  to.y == from.y - 1 and to.x == from.x + if is_blown { max(-1, min(wind, 1)) } else { 0 }
}

// Whether the rain that's heading for someone's head, in column `x`, has to cross the canopy's rim.
pub spec fn shades_head(canopy: Canopy, x: Int, wind: Int) -> Bool {
  middle = canopy.hub.x + slant(canopy.hub.y, wind)
  canopy.hub.y > 1 and middle - canopy.radius <= x <= middle + canopy.radius
}

// How far to the right a drop is blown on its way from a row down to people's heads.
spec fn slant(row: Int, wind: Int) -> Int {
  match wind {
    -2 => 1 - row
    -1 => -((row - 1) / 2)
    1 => (row - 1) / 2
    2 => row - 1
    else => 0
  }
}
