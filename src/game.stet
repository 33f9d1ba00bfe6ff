// The whole game, as one value that moves on a tick at a time. The same seed and the same plans
// give the same game.
import random { Rng }
import ./contraption { AddRefusal, BraceRefusal, RemoveRefusal, Snap, UnbraceRefusal, was_too_much }
import ./credits { Credits }
import ./crowd { Crowd, Pedestrian, arrives_owing, has_stepped, is_setting_out, next_column, owes }
import ./load { is_beyond, is_overloaded }
import ./shape { shades_head }
import ./square { Square }
import ./umbrella { Plan, Umbrella }
import ./weather { Weather }

const ticks_per_rust = 10

pub type Game {
  pub readonly square: Square,
  pub readonly weather: Weather,
  pub readonly crowd: Crowd,
  pub readonly credits: Credits,
  pub readonly ticks: Int = 0,
  rng: Rng,
}
  // Only a tick changes anyone's credits, and it never takes one away.
  claim every method except [tick] { identical(@credits, old @credits) }
  claim every method {
    every name: Text { @credits.of(name) >= (old @credits).of(name) }
  }

pub type Event =
  | weather_changed(Weather)
  | opened(Umbrella)
  | snapped(Snap)
  | replanted
  | kept_dry(Pedestrian)

pub fn new(seed: Int) -> Game {
  Game {
    square: square.new(),
    weather: Weather(),
    crowd: Crowd(),
    credits: Credits(),
    rng: random.new(seed),
  }
}

// Whether a name has a credit, a standing umbrella or a brace on a standing joint.
pub fn Game.has_stake(self, name: Str) -> Bool {
  @credits.of(name) > 0
    or @square.contraption.umbrellas.any(each => each.builder == name or each.braces.has(name))
}

pub fn Game.add(edit self, plan: Plan, builder: Str) -> Int fails AddRefusal {
  @square.add(plan, builder)
}

pub fn Game.remove(edit self, number: Int, builder: Str) fails RemoveRefusal {
  // Pedestrians keep their helpers, and the weather goes on as it would have.
  claim identical(self, Game { ..old self, square: @square })

  @square.remove(number, builder)
}

pub fn Game.brace(edit self, number: Int, owner: Str) fails BraceRefusal {
  @square.brace(number, owner)
}

pub fn Game.unbrace(edit self, number: Int, owner: Str) fails UnbraceRefusal {
  @square.unbrace(number, owner, @weather.wind)
}

pub fn Game.tick(edit self) -> List<Event> {
  // The rain moves once, in the wind that players are shown.
  claim Square.rain.calls.size == 1
  claim any Square.rain(_, _, wind) returned _ { wind == @weather.wind }
  claim @square.fallen == old @square.fallen + @weather.rainfall.drops_per_tick
  claim @square.on_ground == old @square.on_ground + (old @square.air).count(drop => drop.y == 0)

  // A joint snaps only if it's overloaded in that wind, and takes all that's beyond it.
  claim every event in result {
    if event is :snapped(snap) {
      was_too_much(snap, @weather.wind)
        and every each in @square.contraption.umbrellas { not is_beyond(each, snap.base) }
    }
  }

  // No joint is left overloaded.
  claim every each in @square.contraption.umbrellas {
    not is_overloaded(@square.contraption.umbrellas, each, @weather.wind)
  }

  // Nothing else comes down, and a joint loses strength only to its share of rust.
  claim every was in old @square.contraption.umbrellas {
    (any now in @square.contraption.umbrellas { has_aged(was, now, @ticks) })
      or any event in result {
        event is :snapped(snap) and any now in snap.fallen { has_aged(was, now, @ticks) }
      }
  }

  claim @ticks == old @ticks + 1

  // A builder gets a credit for each pedestrian who goes indoors dry with their help, and no more.
  claim every name: Text {
    @credits.of(name)
      == (old @credits).of(name) + (old @crowd.pedestrians).count(
        was => arrives_owing(was, name, @square.air, @square.contraption.umbrellas, @weather.wind)
      )
  }

  // Nobody gets ahead by building where the umbrella on the mast already keeps the rain off.
  claim every name: Text {
    @credits.of(name) == (old @credits).of(name) or any was in old @crowd.pedestrians {
      is_covered = any each in @square.contraption.umbrellas {
        each.path.is_empty() and shades_head(each.canopy, was.goal, @weather.wind)
      }

      next_column(was) == was.goal and (was.helpers.has(name) or not is_covered)
    }
  }

  // Nobody is missed: each pedestrian walks on until they reach their door.
  claim every was in old @crowd.pedestrians {
    next_column(was) == was.goal or any now in @crowd.pedestrians {
      has_stepped(was, now, @square.air, @square.contraption.umbrellas, @weather.wind)
    }
  }

  // Who is wet, and who has helped them, comes from the square as players see it after the tick.
  claim every now in @crowd.pedestrians {
    is_setting_out(now) or any was in old @crowd.pedestrians {
      has_stepped(was, now, @square.air, @square.contraption.umbrellas, @weather.wind)
    }
  }

  @ticks += 1
  if @ticks % ticks_per_rust == 0 { @square.rust() }

  var events = List<Event>()
  if @weather.advance(edit @rng) { events.push(:weather_changed(@weather)) }
  if @square.tidy() { events.push(:replanted) }

  drops = @weather.new_drops(edit @rng)
  events.append(@square.rain(drops, @weather.wind).map(opened => Event.opened(opened)))
  prove every i, was in old @square.contraption.umbrellas {
    i < @square.contraption.umbrellas.size
      and has_aged(was, @square.contraption.umbrellas[i], @ticks)
  }

  snaps = @square.settle(@weather.wind)
  events.append(snaps.map(snap => Event.snapped(snap)))

  arrivals = @crowd.walk(@square.air, @square.contraption.umbrellas, @weather.wind)
  for at, arrived in arrivals {
    invariant every name: Text {
      @credits.of(name) == (old @credits).of(name) + arrivals[..at].count(each => owes(each, name))
    }

    invariant every snap in snaps { events.has(:snapped(snap)) }
    invariant every event in events {
      if event is :snapped(snap) { snaps.has(snap) }
    }

    if @credits.award(arrived) { events.push(:kept_dry(arrived)) }
  }

  @crowd.start_errand(edit @rng)
  events
}

// Whether `now` is the umbrella that `was` has become in the tick with this number.
spec fn has_aged(was: Umbrella, now: Umbrella, tick: Int) -> Bool {
  rust = if tick % 10 == 0 and not was.path.is_empty() and was.braces.is_empty() { 1 } else { 0 }
  now.bare_strength == was.bare_strength - rust
    and now == Umbrella {
      ..was,
      is_open: now.is_open,
      water: now.water,
      bare_strength: now.bare_strength,
    }
}
