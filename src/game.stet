// The whole game, as one value that moves on a tick at a time. The same seed and the same plans
// give the same game.
import random { Rng }
import ./contraption { Refusal, Snap }
import ./credits { Credits }
import ./crowd { Crowd, Pedestrian }
import ./square { Square }
import ./umbrella { Plan, Umbrella }
import ./weather { Weather }

const ticks_per_rust = 10

pub type Game {
  pub readonly square: Square,
  pub readonly weather: Weather,
  pub readonly crowd: Crowd,
  pub readonly credits: Credits,
  pub readonly ticks: Int = 0,
  rng: Rng,
}

pub type Event =
  | weather_changed(Weather)
  | opened(Umbrella)
  | snapped(Snap)
  | replanted
  | kept_dry(Pedestrian)

pub fn new(seed: Int) -> Game {
  Game {
    square: square.new(),
    weather: Weather(),
    crowd: Crowd(),
    credits: Credits(),
    rng: random.new(seed),
  }
}

pub fn Game.add(edit self, plan: Plan, builder: Str) -> Int fails Refusal {
  @square.add(plan, builder)
}

pub fn Game.tick(edit self) -> List<Event> {
  @ticks += 1
  if @ticks % ticks_per_rust == 0 { @square.rust() }

  var events = List<Event>()
  if @weather.advance(edit @rng) { events.push(:weather_changed(@weather)) }
  if @square.tidy() { events.push(:replanted) }

  drops = @weather.new_drops(edit @rng)
  for opened in @square.rain(drops, @weather.wind) { events.push(:opened(opened)) }
  for snap in @square.settle(@weather.wind) { events.push(:snapped(snap)) }

  for arrived in @crowd.walk(@square.air, @square.contraption.umbrellas, @weather.wind) {
    if @credits.award(arrived) { events.push(:kept_dry(arrived)) }
  }

  @crowd.start_errand(edit @rng)
  events
}
