// All the umbrellas, and how they hold one another up. The type and its claims come first, then the
// methods, and last the spec functions and lemmas that the claims use.
import ./load { is_beyond, is_overloaded, load_on, needs_the_brace, strength_of }
import ./shape { Canopy, Point, Wind, are_apart, fits_the_square }
import ./umbrella { Plan, Umbrella, is_in_the_way, perch_column, sheds_at }

const braces_per_name = 4
const braces_per_joint = 3

// Its first claims say what's true of any contraption: how it's joined up, and then its space, its
// water and its braces. The rest say what a method may change. The rules' numbers are NOTES.md's.
pub type Contraption { pub readonly umbrellas: List<Umbrella> = [] }
  // Nothing hangs in the air: each umbrella is on the mast, or on a rib tip of another (rule 3).
  claim every child in @umbrellas {
    child.path.is_empty() or any parent in @umbrellas { holds(parent, child) }
  }

  // A rib tip holds one umbrella, and so does the mast (rule 5).
  claim every i in 0..@umbrellas.size {
    every j in 0..i { @umbrellas[i].path != @umbrellas[j].path }
  }

  // A stem begins at the rib tip that its path names.
  claim every child in @umbrellas {
    every parent in @umbrellas {
      if holds(parent, child) { is_at_the_tip(parent, child) }
    }
  }

  // Only the town's umbrella is on the mast, and it's open. The others are fixed up among the rims.
  claim every each in @umbrellas {
    if each.path.is_empty() {
      each.is_open and each.builder is none
    } else {
      3 <= each.joint.y < 20 and each.builder is not none
    }
  }

  // An umbrella comes after all those that carry it.
  claim every i in 0..@umbrellas.size {
    every j in 0..i { not is_beyond(@umbrellas[j], @umbrellas[i]) }
  }

  // A number means one umbrella, so a plan can't be taken for another's.
  claim every i in 0..@umbrellas.size {
    every j in 0..i { @umbrellas[i].number != @umbrellas[j].number }
  }

  // Each canopy is inside the picture, over people's heads and clear of all the others.
  claim every each in @umbrellas { fits_the_square(each.canopy) }
  claim every i in 0..@umbrellas.size {
    every j in 0..i { are_apart(@umbrellas[i].canopy, @umbrellas[j].canopy) }
  }

  // Two rib tips can face each other across one cell, but two folded umbrellas never share it.
  claim every i in 0..@umbrellas.size {
    every j in 0..i { not share_a_perch(@umbrellas[i], @umbrellas[j]) }
  }

  // No umbrella stays folded once it has enough water (rule 4).
  claim every each in @umbrellas {
    each.is_open or each.water.left + each.water.right < each.model.drops_to_open
  }

  // Nobody has more than four braces out (rule 8), and no joint has more than three.
  claim every name: Text { braces_on(@umbrellas, name) <= 4 }
  claim every each in @umbrellas { each.braces.size <= 3 }

  // The claims from here on say what a method may change.

  // Only a snap or its builder brings an umbrella down (rules 3, 5 and 10).
  claim every method except [snap, remove] { all_still_stand(old @umbrellas, @umbrellas) }

  // Apart from its braces, only rust changes a joint's strength.
  claim every method except [snap, remove, rust] {
    every i, was in old @umbrellas { @umbrellas[i].bare_strength == was.bare_strength }
  }

  // A joint's braces stay as they are, unless one is put on or taken off, or the joint goes (rule
  // 8).
  claim every method except [snap, remove, brace, unbrace] {
    every i, was in old @umbrellas { @umbrellas[i].braces == was.braces }
  }

  // An umbrella only opens once it has enough water (rule 4).
  claim every method { opens_only_when_wet(old @umbrellas, @umbrellas) }

  // Nothing folds up again.
  claim every method except [snap, remove] {
    every i, was in old @umbrellas { @umbrellas[i].is_open or not was.is_open }
  }

  // A folded umbrella's water is just the drops that it has caught.
  claim every method except [snap, remove, catch_drop] {
    every i, was in old @umbrellas { was.is_open or @umbrellas[i].water == was.water }
  }

pub fn Contraption.new() -> Contraption { Contraption {} }

// Puts the town's umbrella on the mast if that's bare, and returns whether it did.
pub fn Contraption.plant(edit self) -> Bool {
  if not @umbrellas.is_empty() { return false }
  @umbrellas.push(umbrella.on_the_mast())
  true
}

// Why an umbrella can't be added. A number is that of the umbrella that's in the way.
pub type AddRefusal =
  | no_such_umbrella
  | not_for_players
  | still_folded
  | tip_taken(Int)
  | no_room
  | would_hit(Int)
  | perch_taken(Int)

// Fixes a folded umbrella to a rib tip, and returns its number.
pub fn Contraption.add(edit self, plan: Plan, builder: Str) -> Int fails AddRefusal {
  // Everyone else's umbrellas stay as they were (rule 5).
  claim if fails { @umbrellas == old @umbrellas }
  claim if succeeds {
    @umbrellas.last() is some(added)
      and @umbrellas == old @umbrellas + [added]
      and added.number == result
      and added.builder == builder
      and not added.is_open
  }

  // It's the umbrella that was asked for, on the tip that was asked for.
  claim if succeeds {
    @umbrellas.last() is some(added) and any parent in old @umbrellas {
      parent.number == plan.parent and is_as_planned(added, parent, plan)
    }
  }

  // A plan is refused only if it has to be.
  claim succeeds == can_add(old @umbrellas, plan)

  if plan.model is :giant { fail AddRefusal.not_for_players }
  parent =
    @umbrellas.first_where(each => each.number == plan.parent) else fail AddRefusal.no_such_umbrella
  if not parent.is_open { fail AddRefusal.still_folded }

  number = @unused_number()
  child = parent.sprout(plan, number, builder)
  if @umbrellas.first_where(each => each.path == child.path) is some(holder) {
    fail AddRefusal.tip_taken(holder.number)
  }

  if not child.canopy.is_in_square() { fail AddRefusal.no_room }
  if @umbrellas.first_where(each => each.canopy.crowds(child.canopy)) is some(neighbor) {
    fail AddRefusal.would_hit(neighbor.number)
  }

  if @umbrellas.first_where(each => not each.is_open and each.perch() == child.perch())
      is some(neighbor) {
    fail AddRefusal.perch_taken(neighbor.number)
  }

  prove every each in @umbrellas { not is_beyond(each, child) } by {
    free_tip_carries_nothing(@umbrellas, child, each)
  }

  @umbrellas.push(child)
  number
}

// Numbers are used again, so that they stay short enough to fit on a canopy.
fn Contraption.unused_number(self) -> Int {
  claim every each in @umbrellas { each.number != result }
  claim result >= 1 and every lower in 1..result {
    any each in @umbrellas { each.number == lower }
  }

  var number = 1
  while @umbrellas.any(each => each.number == number) { number += 1 }
  number
}

// Why an umbrella can't be taken down.
pub type RemoveRefusal =
  | no_such_umbrella
  | not_yours
  | still_holds(Int)  // That umbrella would be left hanging in the air.
  | braced_by(Text)   // Only that owner, or a fall, can take their brace off.

// Takes down one of the builder's own umbrellas, and returns it with the water that it held.
pub fn Contraption.remove(edit self, number: Int, builder: Str) -> Umbrella fails RemoveRefusal {
  // A refusal changes nothing (rule 11).
  claim if fails { @umbrellas == old @umbrellas }

  // What it does to the loads is never a reason to refuse it.
  claim succeeds == can_remove(old @umbrellas, number, builder)

  // Only the one that's named comes down, and all the others stay as they are (rule 10).
  claim if succeeds {
    (old @umbrellas).has(result)
      and result.number == number
      and @umbrellas == (old @umbrellas).filter(each => each.number != number)
  }

  claim if succeeds {
    water_on(old @umbrellas) == water_on(@umbrellas) + result.drops()
  }

  // Nobody else loses an umbrella, or has a brace taken off (rules 8 and 10).
  claim every was in old @umbrellas { was.builder == builder or @umbrellas.has(was) }
  claim every name: Text {
    name == builder or braces_on(@umbrellas, name) == braces_on(old @umbrellas, name)
  }

  at = @umbrellas.find_where(each => each.number == number) else fail RemoveRefusal.no_such_umbrella
  named = @umbrellas[at]
  if named.builder != builder { fail RemoveRefusal.not_yours }
  if @umbrellas.first_where(each => each.number != number and each.hangs_from(named))
      is some(held) {
    fail RemoveRefusal.still_holds(held.number)
  }

  if named.braces.first_where(owner => owner != builder) is some(owner) {
    fail RemoveRefusal.braced_by(owner)
  }

  @umbrellas.remove(at)
}

// A brace is in its owner's hand unless it's on a standing joint, so a fall or `remove` gives it
// back.
pub fn Contraption.braces_in_hand(self, owner: Str) -> Int {
  // An owner's braces always add up to four (rule 8).
  claim result >= 0 and result + braces_on(@umbrellas, owner) == 4

  braces_per_name - @umbrellas.sum(each => each.braces.count(name => name == owner))
}

pub type BraceRefusal = no_such_umbrella | none_in_hand | joint_full

// Puts one of the owner's braces on the joint that holds an umbrella.
pub fn Contraption.brace(edit self, number: Int, owner: Str) fails BraceRefusal {
  claim if fails { @umbrellas == old @umbrellas }
  claim if succeeds {
    only_braces_change(old @umbrellas, @umbrellas, number, owner, 1)
  }

  // Its weight is never a reason to refuse it.
  claim succeeds
    == (braces_on(old @umbrellas, owner) < 4
      and any each in old @umbrellas { each.number == number and each.braces.size < 3 })

  at = @umbrellas.find_where(each => each.number == number) else fail BraceRefusal.no_such_umbrella
  if @braces_in_hand(owner) == 0 { fail BraceRefusal.none_in_hand }
  if @umbrellas[at].braces.size == braces_per_joint { fail BraceRefusal.joint_full }
  @umbrellas[at].braces.push(owner)
}

// A joint that couldn't bear its load, by the number of the umbrella that it holds.
pub data Overload { number: Int, load: Int, strength: Int }

pub type UnbraceRefusal = no_such_umbrella | none_there | would_snap(Overload)

// Takes one of the owner's braces off the joint that holds an umbrella.
pub fn Contraption.unbrace(edit self, number: Int, owner: Str, wind: Wind) fails UnbraceRefusal {
  claim if fails { @umbrellas == old @umbrellas }
  claim if succeeds {
    only_braces_change(old @umbrellas, @umbrellas, number, owner, -1)
  }

  // An owner can have it back just when that joint, and all that carry it, can do without it.
  claim succeeds == any braced in old @umbrellas {
    braced.number == number
      and braced.braces.has(owner)
      and every each in old @umbrellas { not needs_the_brace(old @umbrellas, braced, each, wind) }
  }

  // Nobody can bring down an umbrella that was safe, anywhere, by taking a brace away.
  claim every i, was in old @umbrellas {
    is_overloaded(old @umbrellas, was, wind) or not is_overloaded(@umbrellas, @umbrellas[i], wind)
  }

  at = @umbrellas.find_where(each => each.number == number)
    else fail UnbraceRefusal.no_such_umbrella
  own = @umbrellas[at].braces.find_where(name => name == owner) else fail UnbraceRefusal.none_there

  var after = copy @umbrellas
  after[at].braces.remove(own)
  prove every i, was in @umbrellas {
    (is_beyond(after[at], after[i]) and is_overloaded(after, after[i], wind))
      == needs_the_brace(@umbrellas, @umbrellas[at], was, wind)
  }

  // The joints that carry it count too, since the brace may be their counterweight. An outer one
  // comes later in the list, so it's named first.
  for i, each in reverse after {
    invariant every j in i..after.size {
      not needs_the_brace(@umbrellas, @umbrellas[at], @umbrellas[j], wind)
    }

    if after[at].hangs_from(each) and load.is_too_much(after, each, wind) {
      fail UnbraceRefusal.would_snap(Overload {
        number: each.number,
        load: load.on_joint(after, each, wind).total(),
        strength: each.strength(),
      })
    }
  }

  prove @umbrellas[at].braces.has(owner)
  @umbrellas = after
}

pub type Landing = missed | held | opened(Umbrella)

// Gives a drop to the umbrella that's in its cell, if there is one.
pub fn Contraption.catch_drop(edit self, drop: Point) -> Landing {
  claim water_on(@umbrellas) == water_on(old @umbrellas) + if result is :missed { 0 } else { 1 }
  claim (result is :missed) == every each in old @umbrellas { not is_in_the_way(each, drop) }

  // An umbrella gets every drop that lands on it, so no other can take its water.
  claim every i, was in old @umbrellas {
    if is_in_the_way(was, drop) { @umbrellas[i].drops() == was.drops() + 1 }
  }

  // No other umbrella gets any wetter, or opens.
  claim every i, was in old @umbrellas { @umbrellas[i] == was or is_in_the_way(was, drop) }

  at = @umbrellas.find_where(each => each.catches(drop)) else return :missed
  edit catcher = @umbrellas[at]
  was_open = catcher.is_open
  catcher.wet(drop)
  if catcher.is_open and not was_open { :opened(catcher) } else { :held }
}

// Lets some of each canopy's water run off into the air.
pub fn Contraption.drain(edit self, edit air: List<Point>) {
  claim water_on(@umbrellas) + air.size == water_on(old @umbrellas) + (old air).size
  claim (old air).is_prefix_of(air)
  claim every i in (old air).size..air.size {
    any each in old @umbrellas { sheds_at(each, air[i]) }
  }

  for edit each in @umbrellas { each.drain(edit air) }
}

// Weakens each joint at a rib tip, unless it's braced. Without this, any contraption with no room
// left on it could stand forever, and newcomers would have nothing to do.
pub fn Contraption.rust(edit self) {
  claim every i, was in old @umbrellas {
    @umbrellas[i].bare_strength
      == was.bare_strength - if was.path.is_empty() or was.braces.size > 0 { 0 } else { 1 }
  }

  for edit each in @umbrellas {
    if not each.path.is_empty() and each.braces.is_empty() { each.bare_strength -= 1 }
  }
}

pub data Snap {
  base: Umbrella,  // the one whose joint it was
  load: Int,
  fallen: List<Umbrella>,  // that one, and all that it held up
}

// Snaps one overloaded joint, if there is any.
pub fn Contraption.snap(edit self, wind: Wind) -> Snap? {
  // A joint snaps only when its load exceeds its strength (rule 2).
  claim if result is some(snap) {
    (old @umbrellas).has(snap.base) and is_overloaded(old @umbrellas, snap.base, wind)
  }

  claim if result is some(snap) { was_too_much(snap, wind) }

  // An outer joint goes before those that carry it.
  claim if result is some(snap) {
    every each in snap.fallen {
      each == snap.base or not is_overloaded(old @umbrellas, each, wind)
    }
  }

  // Everything beyond it falls, and nothing else does (rule 3).
  claim if result is some(snap) {
    snap.fallen == (old @umbrellas).filter(each => is_beyond(each, snap.base))
      and @umbrellas == (old @umbrellas).filter(each => not is_beyond(each, snap.base))
  }

  claim if result is some(snap) {
    water_on(old @umbrellas) == water_on(@umbrellas) + water_on(snap.fallen)
  }

  // The braces that leave the standing joints are just those that fell.
  claim if result is some(snap) {
    every name: Text {
      braces_on(old @umbrellas, name) == braces_on(@umbrellas, name) + braces_on(snap.fallen, name)
    }
  }

  claim if result is none {
    @umbrellas == old @umbrellas
      and every each in @umbrellas { not is_overloaded(@umbrellas, each, wind) }
  }

  // An umbrella comes after the one that holds it, so an outer joint goes first. That may be
  // enough to save the joints below it.
  base = copy try @umbrellas.last_where(each => load.is_too_much(@umbrellas, each, wind))
  total = load.on_joint(@umbrellas, base, wind).total()
  fallen = @umbrellas.filter(each => each.hangs_from(base))
  proof load.branch_is_whole_load(@umbrellas, base, wind)
  proof a_fall_parts_the_braces(@umbrellas, base)
  proof a_fall_keeps_perches_apart(@umbrellas, base)
  @umbrellas.retain(each => not each.hangs_from(base))
  Snap { base, load: total, fallen }
}

// What follows is for claims, and is kept apart from the code, so that one slip can't change both.

spec fn holds(parent: Umbrella, child: Umbrella) -> Bool {
  child.path.size > 0 and parent.path == child.path[..child.path.size - 1]
}

spec fn is_at_the_tip(parent: Umbrella, child: Umbrella) -> Bool {
  hub = parent.canopy.hub
  reach = if child.path.last() == :left { -parent.canopy.radius } else { parent.canopy.radius }
  child.joint.x == hub.x + reach and child.joint.y == hub.y
}

spec fn share_a_perch(a: Umbrella, b: Umbrella) -> Bool {
  not a.is_open and not b.is_open and a.joint.y == b.joint.y and perch_column(a) == perch_column(b)
}

spec fn all_still_stand(before: [Umbrella], after: [Umbrella]) -> Bool {
  before.size <= after.size and every i in 0..before.size {
    after[i] == Umbrella {
      ..before[i],
      is_open: after[i].is_open,
      water: after[i].water,
      bare_strength: after[i].bare_strength,
      braces: after[i].braces,
    }
  }
}

// The drops that some umbrellas hold, whether they're open or folded.
pub spec fn water_on(umbrellas: [Umbrella]) -> Int {
  umbrellas.sum(each => each.water.left + each.water.right)
}

spec fn opens_only_when_wet(before: [Umbrella], after: [Umbrella]) -> Bool {
  every now in after {
    not now.is_open
      or now.water.left + now.water.right >= now.model.drops_to_open
      or any was in before { was.path == now.path and was.is_open }
  }
}

pub spec fn can_add(umbrellas: [Umbrella], plan: Plan) -> Bool {
  any parent in umbrellas {
    parent.number == plan.parent and can_hold(umbrellas, parent, plan)
  }
}

spec fn can_hold(umbrellas: [Umbrella], parent: Umbrella, plan: Plan) -> Bool {
  canopy = planned_canopy(parent, plan)
  tip = parent.canopy.tip(plan.side)
  column = tip.x + if plan.side == :left { -1 } else { 1 }
  plan.model is not :giant
    and parent.is_open
    and fits_the_square(canopy)
    and every each in umbrellas {
      each.path != parent.path + [plan.side]
        and are_apart(each.canopy, canopy)
        and (each.is_open or each.joint.y != tip.y or perch_column(each) != column)
    }
}

// A new joint is as strong as the ribs of the umbrella that holds it, whatever the new one's model.
spec fn is_as_planned(added: Umbrella, parent: Umbrella, plan: Plan) -> Bool {
  added.model == plan.model
    and added.path == parent.path + [plan.side]
    and added.joint == parent.canopy.tip(plan.side)
    and added.canopy == planned_canopy(parent, plan)
    and added.bare_strength == parent.model.rib_strength
    and added.braces.is_empty()
    and added.water.left + added.water.right == 0
}

spec fn planned_canopy(parent: Umbrella, plan: Plan) -> Canopy {
  plan.pose.canopy(parent.canopy.tip(plan.side), plan.side, plan.model.radius)
}

pub spec fn can_remove(umbrellas: [Umbrella], number: Int, builder: Str) -> Bool {
  any named in umbrellas {
    named.number == number
      and named.builder == builder
      and (every each in umbrellas { each.number == number or not is_beyond(each, named) })
      and every owner in named.braces { owner == builder }
  }
}

// How many of the braces on some umbrellas' joints are this owner's.
pub spec fn braces_on(umbrellas: [Umbrella], owner: Str) -> Int {
  umbrellas.sum(each => owned(each, owner))
}

spec fn owned(each: Umbrella, owner: Str) -> Int { each.braces.count(name => name == owner) }

// Whether the only change is that this owner has `gain` more braces on the joint of one umbrella.
pub spec fn only_braces_change(
  before: [Umbrella],
  after: [Umbrella],
  number: Int,
  owner: Str,
  gain: Int,
) -> Bool {
  before.size == after.size and every i, was in before {
    after[i] == Umbrella { ..was, braces: after[i].braces } and every name: Text {
      owned(after[i], name)
        == owned(was, name) + if was.number == number and name == owner { gain } else { 0 }
    }
  }
}

// Whether the branch that fell was too much for its joint in this wind, by the load that's
// reported.
pub spec fn was_too_much(snap: Snap, wind: Int) -> Bool {
  snap.fallen.has(snap.base)
    and (every each in snap.fallen { is_beyond(each, snap.base) })
    and snap.load == load_on(snap.fallen, snap.base, wind)
    and snap.load > strength_of(snap.base)
}

// Anything beyond a tip would be held by a chain of umbrellas, and one of those would be on the
// tip.
proof fn free_tip_carries_nothing(umbrellas: [Umbrella], newcomer: Umbrella, outer: Umbrella) {
  require every child in umbrellas {
    child.path.is_empty() or any parent in umbrellas { holds(parent, child) }
  }

  require umbrellas.has(outer), every each in umbrellas { each.path != newcomer.path }
  claim not is_beyond(outer, newcomer)
  decreases outer.path.size

  if umbrellas.first_where(each => holds(each, outer)) is some(parent) {
    free_tip_carries_nothing(umbrellas, newcomer, parent)
  }
}

// Each brace is either on the branch or on the rest, so a fall leaves nobody with more braces out.
proof fn a_fall_parts_the_braces(umbrellas: [Umbrella], base: Umbrella) {
  claim every name: Text {
    branch = braces_on(umbrellas.filter(each => is_beyond(each, base)), name)
    rest = braces_on(umbrellas.filter(each => not is_beyond(each, base)), name)
    branch >= 0 and branch + rest == braces_on(umbrellas, name)
  }
}

// Any two umbrellas that are left standing were both there before, in the same order.
proof fn a_fall_keeps_perches_apart(umbrellas: [Umbrella], base: Umbrella) {
  require every i in 0..umbrellas.size {
    every j in 0..i { not share_a_perch(umbrellas[i], umbrellas[j]) }
  }

  spec rest = umbrellas.filter(each => not is_beyond(each, base))
  claim every i in 0..rest.size {
    every j in 0..i { not share_a_perch(rest[i], rest[j]) }
  }
}
