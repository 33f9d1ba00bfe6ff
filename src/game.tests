import ./helpers { add_anything, game_in }
import ./load

// A new game with these umbrellas, which have to be dry.
pub fn around(take contraption: contraption.Contraption) -> Game {
  Game { ..new(1), square: square.around(contraption) }
}

// The same game, once each of these builders has kept `count` more pedestrians dry.
pub fn with_credits(take game: Game, builders: [Text], count: Int) -> Game {
  for _ in 0..count { expect game.credits.award(crowd.sheltered_by(builders)) }
  game
}

test "no weather brings down the town's umbrella by itself" {
  var game = new(each(1, 2))
  for _ in 0..10_000 {
    expect game.tick().all(event => event is :weather_changed(_))
  }
}

test "through a long game, the counts add up and umbrellas keep opening and falling" {
  var game = new(each(1, 2, 3)), rng = random.new(7), fallen = 0, openings = 0, snaps = 0
  for _ in 0..4000 {
    add_anything(edit game, edit rng, "ann")
    before = game.square.contraption.umbrellas.size
    var change = 0
    for event in game.tick() {
      match event {
        :opened(_) => openings += 1
        :snapped(snap) => {
          expect snap.load > snap.base.strength()
          snaps += 1
          change -= snap.fallen.size
        }
        :replanted => change += 1
        :weather_changed(_) | :kept_dry(_) => {}
      }
    }

    expect game.square.contraption.umbrellas.size == before + change
    fallen += game.weather.rainfall.drops_per_tick
    census = game.square.census()
    expect census.on_canopies + census.in_air + census.on_ground == fallen
  }

  expect openings > 20 and snaps > 3
}

test "in every wind, a tick blows the rain and strains the joints by the wind that's shown" {
  var game = new(1), rng = random.new(7), snapped_in = Set<Int>()
  for _ in 0..8000 {
    add_anything(edit game, edit rng, "ann")

    // No umbrella can catch these, which have just left the clouds outside the picture.
    highest = game.square.air.filter(drop => drop.y == 20 and not (-2 <= drop.x <= 80))
    events = game.tick()
    wind = game.weather.wind
    expect highest.all(drop => game.square.air.has(drop.blown(wind)))

    standing = game.square.contraption.umbrellas
    expect standing.all(each => load.on_joint(standing, each, wind).total() <= each.strength())
    for event in events {
      :snapped(snap) = event else continue
      expect snap.load == load.on_joint(snap.fallen, snap.base, wind).total()
      snapped_in.add(wind)
    }
  }

  expect snapped_in.size == 5
}

test "a builder's credits are the pedestrians who arrived dry with their help" {
  var game = new(1), rng = random.new(7), expected = Map<Text, Int>()
  for _ in 0..4000 {
    add_anything(edit game, edit rng, ["ann", "bo"][rng.below(2)])
    walking = game.crowd.pedestrians
    _ = game.tick()

    // This takes each pedestrian's last step again, apart from the game.
    for each in walking {
      var pedestrian = copy each
      pedestrian.walk(game.square.air, game.square.contraption.umbrellas, game.weather.wind)
      if pedestrian.x != pedestrian.goal or pedestrian.is_wet { continue }
      for name in pedestrian.helpers { expected.increment(name) }
    }

    expect Map.of_pairs(game.credits.ranking()) == expected
  }

  expect game.credits.of("ann") > 0 and game.credits.of("bo") > 0
}

test "through a long game, no drop gets past a dry pedestrian at their own height" {
  var game = new(1), rng = random.new(7), headwinds = Set<Int>()
  for _ in 0..4000 {
    add_anything(edit game, edit rng, "ann")
    walking = game.crowd.pedestrians
    at_head_height = game.square.air.filter(drop => drop.y == 1)
    _ = game.tick()

    wind = game.weather.wind
    for at, was in walking.filter(each => (each.goal - each.x).abs() > 1) {
      now = game.crowd.pedestrians[at]
      if now.is_wet { continue }
      if wind * (now.x - was.x) < 0 { headwinds.add(wind) }
      for drop in at_head_height {
        side = (drop.blown(wind).x - now.x).sign()
        expect side != 0 and side != -(drop.x - was.x).sign()
      }
    }
  }

  expect headwinds.size == 4
}

test "rust frees every rib tip in the end, and spares the mast" {
  var game = new(1), snaps = List<Snap>()
  _ = game.add(Plan { parent: 1, side: :left, pose: :up, model: :small }, "ann")
  for _ in 0..100 { _ = game.tick() }
  expect game.square.contraption.umbrellas.map(each => each.strength()) == [1100, 690]

  for _ in 100..7000 {
    for event in game.tick() {
      if event is :snapped(snap) { snaps.push(snap) }
    }
  }

  expect snaps is [snap] and snap.base.number == 2 and snap.load > snap.base.strength()
  expect game.square.contraption.umbrellas.map(each => each.strength()) == [1100]
}

// Lets some ticks pass, and returns the strength of joint 2.
fn Game.strength_after(edit self, ticks: Int) -> Int {
  for _ in 0..ticks { _ = @tick() }
  @square.contraption.umbrellas[1].strength()
}

test "earlier rust stays under a brace, and rusting resumes once the last is off" {
  var game = new(1)
  _ = game.add(Plan { parent: 1, side: :left, pose: :up, model: :small }, "ann")
  expect game.strength_after(100) == 690

  game.brace(2, "ann")
  expect game.strength_after(0) == 990 and game.strength_after(100) == 990

  game.brace(2, "bo")
  game.unbrace(2, "ann")
  expect game.strength_after(100) == 990

  game.unbrace(2, "bo")
  expect game.strength_after(0) == 690 and game.strength_after(10) == 689
}

test "unbrace goes by the wind that's blowing" {
  (wind, load) = each((-2, 423), (0, 455), (2, 486))
  var game = Game { ..around(contraption.rusty_branch()), weather: game_in(wind).weather }
  expect game.unbrace(2, "ann") fails :would_snap(contraption.Overload {
    number: 2,
    load,
    strength: 300,
  })
}
