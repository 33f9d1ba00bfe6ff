// The load on a joint. It's the weight of everything beyond the joint, water and braces included,
// plus a share of the twist, which comes from weight that's off to one side and from the wind. A
// drop weighs 1.
import ./shape { Wind }
import ./umbrella { Umbrella, Water, brace_weight }

// A weight that's this many columns off to one side strains a joint as much again as it weighs.
const leverage = 4

// In the storm that a forecast is for, every umbrella is open and holds this many drops.
const storm_drops = 20

pub data Load {
  weight: Int,
  twist: Int,  // positive to the right
}

pub fn Load.total(self) -> Int { @weight + @twist.abs() / leverage }

// Returns the load on the joint that holds `base`.
pub fn on_joint(umbrellas: [Umbrella], base: Umbrella, wind: Wind) -> Load {
  claim result.weight == umbrellas.sum(each => weight_share(each, base))
  claim result.twist == umbrellas.sum(each => twist_share(each, base, wind))

  var weight = 0, twist = 0
  for each in umbrellas {
    if not each.hangs_from(base) { continue }
    own_weight = each.model.weight + each.drops()
    braces_weight = brace_weight * each.braces.size
    weight += own_weight + braces_weight
    twist += braces_weight * (each.joint.x - base.joint.x)
    if each.is_open {
      twist += own_weight * (each.canopy.hub.x - base.joint.x)
      twist += wind * each.canopy.radius * (each.canopy.hub.y - base.joint.y)
    } else {
      twist += own_weight * (each.joint.x - base.joint.x)
    }
  }

  Load { weight, twist }
}

// Whether the joint that holds `base` has more load than it can bear.
pub fn is_too_much(umbrellas: [Umbrella], base: Umbrella, wind: Wind) -> Bool {
  on_joint(umbrellas, base, wind).total() > base.strength()
}

// Returns the load that the joint of `base` would carry in a storm, in the gale that's worse for
// it.
pub fn in_a_storm(umbrellas: [Umbrella], base: Umbrella) -> Int {
  claim result == storm_load_on(umbrellas, base)

  soaked =
    umbrellas.map(each => Umbrella { ..each, is_open: true, water: Water { left: storm_drops } })
  max(on_joint(soaked, base, -2).total(), on_joint(soaked, base, 2).total())
}

// What follows says the same for claims, apart from the code, so that one slip can't change both.

pub spec fn is_beyond(each: Umbrella, base: Umbrella) -> Bool { base.path.is_prefix_of(each.path) }

pub spec fn is_overloaded(umbrellas: [Umbrella], base: Umbrella, wind: Int) -> Bool {
  load_on(umbrellas, base, wind) > strength_of(base)
}

pub spec fn strength_of(base: Umbrella) -> Int { base.bare_strength + 300 * base.braces.size }

pub spec fn load_on(umbrellas: [Umbrella], base: Umbrella, wind: Int) -> Int {
  weight = umbrellas.sum(each => weight_share(each, base))
  twist = umbrellas.sum(each => twist_share(each, base, wind))
  weight + max(twist, -twist) / 4
}

// Whether the joint of `base` carries `braced`, and would be overloaded if that had one brace less.
pub spec fn needs_the_brace(
  umbrellas: [Umbrella],
  braced: Umbrella,
  base: Umbrella,
  wind: Int,
) -> Bool {
  weight = umbrellas.sum(each => weight_share(each, base)) - 10
  twist =
    umbrellas.sum(each => twist_share(each, base, wind)) - 10 * (braced.joint.x - base.joint.x)
  strength = strength_of(base) - if base.number == braced.number { 300 } else { 0 }
  is_beyond(braced, base) and weight + max(twist, -twist) / 4 > strength
}

pub spec fn storm_load_on(umbrellas: [Umbrella], base: Umbrella) -> Int {
  max(soaked_load_on(umbrellas, base, -2), soaked_load_on(umbrellas, base, 2))
}

// The load in this wind, if every umbrella were open and held 20 drops.
spec fn soaked_load_on(umbrellas: [Umbrella], base: Umbrella, wind: Int) -> Int {
  weight = umbrellas.sum(each => weight_share(when_soaked(each), base))
  twist = umbrellas.sum(each => twist_share(when_soaked(each), base, wind))
  weight + max(twist, -twist) / 4
}

spec fn when_soaked(each: Umbrella) -> Umbrella {
  Umbrella { ..each, is_open: true, water: Water { left: 10, right: 10 } }
}

// What isn't beyond a joint puts no load on it.
pub proof fn branch_is_whole_load(umbrellas: [Umbrella], base: Umbrella, wind: Int) {
  claim load_on(umbrellas.filter(each => is_beyond(each, base)), base, wind)
    == load_on(umbrellas, base, wind)
}

spec fn weight_share(each: Umbrella, base: Umbrella) -> Int {
  if is_beyond(each, base) { wet_weight(each) + 10 * each.braces.size } else { 0 }
}

// The weight of a brace or a folded umbrella is at its own joint, and the wind gets no hold on it.
spec fn twist_share(each: Umbrella, base: Umbrella, wind: Int) -> Int {
  if not is_beyond(each, base) { return 0 }
  from_braces = 10 * each.braces.size * (each.joint.x - base.joint.x)
  if not each.is_open {
    return from_braces + wet_weight(each) * (each.joint.x - base.joint.x)
  }

  from_braces
    + wet_weight(each) * (each.canopy.hub.x - base.joint.x)
    + wind * each.canopy.radius * (each.canopy.hub.y - base.joint.y)
}

spec fn wet_weight(each: Umbrella) -> Int { each.model.weight + each.water.left + each.water.right }
