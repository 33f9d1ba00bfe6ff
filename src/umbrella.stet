// One umbrella, and the models that it comes in.
import ./shape { Canopy, Point, Pose, Side }

pub table Model | radius: Int {
  small         | 3
  medium        | 5
  large         | 7
  giant         | 9  // Only the town has one of these.
}

pub data Umbrella {
  number: Int,     // what players call it
  builder: Text?,  // none for the town's own
  model: Model,

  // The rib tips that lead to it from the town's umbrella. So one umbrella is attached beyond
  // another's joint just when its path begins with the other's.
  path: List<Side>,

  joint: Point,    // where its stem is fixed
  canopy: Canopy,  // While it's folded, this space is kept for it.
  is_open: Bool = false,
}

// The town's umbrella, which stands folded on a mast in the middle of the square.
pub fn on_the_mast() -> Umbrella {
  x = shape.width / 2
  Umbrella {
    number: 1,
    builder: none,
    model: :giant,
    path: [],
    joint: Point { x, y: 0 },
    canopy: Canopy { hub: Point { x, y: 9 }, radius: Model.giant.radius, tilt: none },
  }
}

// What a builder asks for. `parent` is the number of the umbrella that's to hold the new one.
pub data Plan { parent: Int, side: Side, pose: Pose, model: Model }

// Returns a folded umbrella for one of this one's rib tips.
pub fn Umbrella.sprout(self, plan: Plan, number: Int, builder: Str) -> Umbrella {
  joint = @canopy.tip(plan.side)
  var path = copy @path
  path.push(plan.side)
  Umbrella {
    number,
    builder,
    model: plan.model,
    path,
    joint,
    canopy: plan.pose.canopy(joint, plan.side, plan.model.radius),
  }
}
