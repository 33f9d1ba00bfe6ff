// The wind and the clouds, which change by one step at a time.
import random { Rng }
import ./shape { Wind }

pub table Rainfall | drops_per_tick: Int {
  drizzle          | 10
  shower           | 18
  downpour         | 32
}

pub type Weather {
  pub readonly wind: Wind = 0,
  pub readonly rainfall: Rainfall = :shower,
  ticks_to_change: Int = 120,
}

pub fn Weather.new() -> Weather { Weather {} }

// Moves on by a tick, and returns whether the wind or the rainfall changed.
pub fn Weather.advance(edit self, edit rng: Rng) -> Bool {
  @ticks_to_change -= 1
  if @ticks_to_change > 0 { return false }

  @ticks_to_change = rng.between(40, 100)
  if rng.below(3) == 0 {
    @rainfall = next_rainfall(@rainfall, edit rng)
  } else {
    @wind = next_wind(@wind, edit rng)
  }

  true
}

fn next_rainfall(now: Rainfall, edit rng: Rng) -> Rainfall {
  match now {
    :drizzle | :downpour => :shower
    :shower => if rng.below(2) == 0 { :drizzle } else { :downpour }
  }
}

// A breeze more often drops than grows, so gales are rare.
fn next_wind(now: Wind, edit rng: Rng) -> Wind {
  if now == 0 {
    return if rng.below(2) == 0 { -1 } else { 1 }
  }

  if now.abs() == 1 and rng.below(4) == 0 { 2 * now } else { now - now.sign() }
}

// Returns the columns where this tick's drops begin. The clouds reach past both sides of the
// square, so that no wind leaves a corner of it dry.
pub fn Weather.new_drops(self, edit rng: Rng) -> List<Int> {
  List.filled_by(
    @rainfall.drops_per_tick,
    _ => rng.between(-shape.height, shape.width + shape.height),
  )
}

table describe_wind(wind: Wind) -> Str {
  -2 => "a gale blowing left"
  -1 => "a breeze blowing left"
  0  => "no wind"
  1  => "a breeze blowing right"
  2  => "a gale blowing right"
}

pub fn Weather.description(self) -> Text { "a {@rainfall.name} with {describe_wind(@wind)}" }

test "the weather changes a step at a time, and goes through every kind" {
  var weather = Weather {}, rng = random.new(1), seen = Set<Text>()
  for _ in 0..50_000 {
    before = weather
    has_changed = weather.advance(edit rng)
    steps =
      (weather.wind - before.wind).abs() + (Int(weather.rainfall) - Int(before.rainfall)).abs()
    expect steps == if has_changed { 1 } else { 0 }
    seen.add(weather.description())
  }

  expect seen.size == 15
}

test "heavier rain has more drops, and they reach both ends of the pavement in any wind" {
  var rng = random.new(1), columns = Set<Int>()
  counts = Rainfall.all.map(rainfall => Weather { rainfall }.new_drops(edit rng).size)
  expect 0 < counts[0] < counts[1] < counts[2]

  // A gale blows a drop 20 columns on its way down.
  for _ in 0..200 { columns.extend(Weather {}.new_drops(edit rng)) }
  for x in -20..shape.width + 20 { expect columns.has(x) }
}
