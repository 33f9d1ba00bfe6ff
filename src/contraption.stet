// All the umbrellas, and how they hold one another up.
import ./umbrella { Plan, Umbrella }

pub type Contraption { pub readonly umbrellas: List<Umbrella> = [] }
  // Nothing hangs in the air: each umbrella is on the mast, or on a rib tip of another.
  claim every child in @umbrellas {
    child.path.is_empty() or any parent in @umbrellas { holds(parent, child) }
  }

  // A rib tip holds one umbrella, and so does the mast.
  claim every i in 0..@umbrellas.size {
    every j in 0..i { @umbrellas[i].path != @umbrellas[j].path }
  }

spec fn holds(parent: Umbrella, child: Umbrella) -> Bool {
  child.path.size > 0 and parent.path == child.path[..child.path.size - 1]
}

// Why an umbrella can't be added. A number is that of the umbrella that's in the way.
pub type Refusal = no_such_umbrella | still_folded | tip_taken(Int) | no_room | would_hit(Int)

// Puts the town's umbrella on the mast if that's bare, and returns whether it did.
pub fn Contraption.plant(edit self) -> Bool {
  if not @umbrellas.is_empty() { return false }
  @umbrellas.push(umbrella.on_the_mast())
  true
}

// Fixes a folded umbrella to a rib tip, and returns its number.
pub fn Contraption.add(edit self, plan: Plan, builder: Str) -> Int fails Refusal {
  // Everyone else's umbrellas stay as they were.
  claim if fails { @umbrellas == old @umbrellas }
  claim if succeeds {
    @umbrellas.last() is some(added)
      and @umbrellas == old @umbrellas + [added]
      and added.number == result
      and added.builder == builder
      and not added.is_open
  }

  parent =
    @umbrellas.first_where(each => each.number == plan.parent) else fail Refusal.no_such_umbrella
  if not parent.is_open { fail Refusal.still_folded }

  number = @unused_number()
  child = parent.sprout(plan, number, builder)
  if @umbrellas.first_where(each => each.path == child.path) is some(holder) {
    fail Refusal.tip_taken(holder.number)
  }

  if not child.canopy.is_in_square() { fail Refusal.no_room }
  if @umbrellas.first_where(each => each.canopy.overlaps(child.canopy)) is some(neighbor) {
    fail Refusal.would_hit(neighbor.number)
  }

  @umbrellas.push(child)
  number
}

// Numbers are used again, so that they stay short enough to fit on a canopy.
fn Contraption.unused_number(self) -> Int {
  claim every each in @umbrellas { each.number != result }

  var number = 1
  while @umbrellas.any(each => each.number == number) { number += 1 }
  number
}
