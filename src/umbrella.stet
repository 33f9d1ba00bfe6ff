// One umbrella, and the models that it comes in.
import ./shape { Canopy, Point, Pose, Side, Wind }

// `rib_strength` is the strength of the joint at each of its rib tips.
pub table Model | radius: Int | drops_to_open: Int | weight: Int | rib_strength: Int {
  small         | 3           | 8                  | 20          | 200
  medium        | 5           | 12                 | 35          | 300
  large         | 7           | 16                 | 50          | 400
  giant         | 9           | 0                  | 100         | 700  // Only the town has one of these, and puts it up open.
}

const mast_strength = 1100
const brace_strength = 300
pub const brace_weight = 10

// The drops on each half of a canopy.
pub data Water { left: Size = 0, right: Size = 0 }

pub fn Water.on(self, side: Side) -> edit Size {
  match side {
    :left => @left
    :right => @right
  }
}

pub data Umbrella {
  number: Int,     // what players call it
  builder: Text?,  // none for the town's own
  model: Model,

  // The rib tips that lead to it from the town's umbrella. So one umbrella is attached beyond
  // another's joint just when its path begins with the other's.
  path: List<Side>,

  joint: Point,             // where its stem is fixed
  bare_strength: Int,       // of that joint without its braces, after any rust
  braces: List<Text> = [],  // the owner of each brace on that joint
  canopy: Canopy,           // While it's folded, this space is kept for it.
  is_open: Bool = false,
  water: Water = Water {},
}

// The town's umbrella, which stands on a mast in the middle of the square.
pub fn on_the_mast() -> Umbrella {
  x = shape.width / 2
  Umbrella {
    number: 1,
    builder: none,
    model: :giant,
    path: [],
    joint: Point { x, y: 0 },
    bare_strength: mast_strength,
    canopy: Canopy { hub: Point { x, y: 9 }, radius: Model.giant.radius, tilt: none },
    is_open: true,
  }
}

// What a builder asks for. `parent` is the number of the umbrella that's to hold the new one.
pub data Plan { parent: Int, side: Side, pose: Pose, model: Model }

// Returns a folded umbrella for one of this one's rib tips.
pub fn Umbrella.sprout(self, plan: Plan, number: Int, builder: Str) -> Umbrella {
  joint = @canopy.tip(plan.side)
  var path = copy @path
  path.push(plan.side)
  Umbrella {
    number,
    builder,
    model: plan.model,
    path,
    joint,
    bare_strength: @model.rib_strength,
    canopy: plan.pose.canopy(joint, plan.side, plan.model.radius),
  }
}

// Whether the joint of `base` carries it. Every umbrella's own joint does.
pub fn Umbrella.hangs_from(self, base: Umbrella) -> Bool {
  @path.size >= base.path.size and @path[..base.path.size] == base.path
}

pub fn Umbrella.drops(self) -> Int { @water.left + @water.right }

// The strength of its joint.
pub fn Umbrella.strength(self) -> Int { @bare_strength + brace_strength * @braces.size }

// Where it sits while it's folded. That's in its rib tip's spout, so it gets the runoff too.
pub fn Umbrella.perch(self) -> Point {
  shape.spout(@joint, @path.last() else panic("the town's umbrella is never folded"))
}

pub fn Umbrella.catches(self, drop: Point) -> Bool {
  if @is_open { @canopy.covers(drop) } else { drop == @perch() }
}

pub fn Umbrella.shelters(self, point: Point, wind: Wind) -> Bool {
  @is_open and @canopy.shelters(point, wind)
}

// Takes a drop that has landed on it, which may be the one that springs it open.
pub fn Umbrella.wet(edit self, drop: Point) {
  side: Side = @canopy.tilt else @nearer_side(drop)
  @water.on(side) += 1
  if @drops() >= @model.drops_to_open { @is_open = true }
}

// A drop on the very crown goes to the half that has less.
fn Umbrella.nearer_side(self, drop: Point) -> Side {
  if drop.x == @canopy.hub.x or not @is_open {
    return if @water.left <= @water.right { :left } else { :right }
  }

  if drop.x < @canopy.hub.x { :left } else { :right }
}

// Lets a quarter of the water on each half run off its edge. A folded umbrella keeps all of its
// own.
pub fn Umbrella.drain(edit self, edit air: List<Point>) {
  claim @drops() + air.size == (old self).drops() + (old air).size
  claim (old air).is_prefix_of(air)
  claim every i in (old air).size..air.size { sheds_at(old self, air[i]) }

  if not @is_open { return }
  @drain_side(:left, edit air)
  @drain_side(:right, edit air)
}

fn Umbrella.drain_side(edit self, side: Side, edit air: List<Point>) {
  drips = @water.on(side).ceil_div(4)
  @water.on(side) -= drips
  air.grow_by(drips, shape.spout(@canopy.tip(side), side))
}

// Throws its water into the air, spread along where its rim was.
pub fn Umbrella.spill(self, edit air: List<Point>) {
  proved require @canopy.radius > 0
  claim air.size == (old air).size + @water.left + @water.right
  claim (old air).is_prefix_of(air)
  claim every i in (old air).size..air.size { held_water_at(self, air[i]) }

  if not @is_open { return air.grow_by(@drops(), @perch()) }
  edge = @canopy.tip(:left)
  span = 2 * @canopy.radius + 1
  air.append(List.filled_by(@drops(), drop => Point { x: edge.x + drop % span, y: edge.y }))
}

// What follows is for claims, and is kept apart from the code, so that one slip can't change both.

// Whether a cell is on an open umbrella's rim, or is where a folded one sits.
pub spec fn held_water_at(umbrella: Umbrella, cell: Point) -> Bool {
  if not umbrella.is_open { return is_perch(umbrella, cell) }
  hub = umbrella.canopy.hub
  cell.y == hub.y and hub.x - umbrella.canopy.radius <= cell.x <= hub.x + umbrella.canopy.radius
}

// Whether a cell is on an open umbrella's rim or dome, or is where a folded one sits.
pub spec fn is_in_the_way(umbrella: Umbrella, cell: Point) -> Bool {
  hub = umbrella.canopy.hub
  radius = umbrella.canopy.radius
  is_on_dome = cell.y == hub.y + 1 and hub.x - radius < cell.x < hub.x + radius
  held_water_at(umbrella, cell) or (umbrella.is_open and is_on_dome)
}

spec fn is_perch(umbrella: Umbrella, cell: Point) -> Bool {
  cell.y == umbrella.joint.y and cell.x == perch_column(umbrella)
}

pub spec fn perch_column(umbrella: Umbrella) -> Int {
  umbrella.joint.x + if umbrella.path.last() == :left { -1 } else { 1 }
}

// Whether a cell is just past a rib tip of an open umbrella.
pub spec fn sheds_at(umbrella: Umbrella, cell: Point) -> Bool {
  hub = umbrella.canopy.hub
  reach = umbrella.canopy.radius + 1
  umbrella.is_open and cell.y == hub.y and (cell.x == hub.x - reach or cell.x == hub.x + reach)
}
