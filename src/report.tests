import random
import ./contraption
import ./crowd
import ./helpers { add_anything, game_in }
import ./shape { Pose, Side, Wind }
import ./umbrella { Model }
import ./weather

test "look names the wind, and puts each count under its own name" {
  (wind, words) = each(
    (-2, "a gale blowing left"),
    (-1, "a breeze blowing left"),
    (0, "no wind"),
    (1, "a breeze blowing right"),
    (2, "a gale blowing right"),
  )
  game = game_in(wind)
  held = game.square.contraption.umbrellas[0].drops()
  flying = game.square.air.size
  landed = game.square.fallen - held - flying
  expect Set.of([held, flying, landed]).size == 3
  expect look(game).ends_with("""
    It's a {game.weather.rainfall.name} with {words}.
    {game.square.fallen} drops = {held} on canopies + {flying} in the air + {landed} on the ground

    """)
}

test "look draws the rain in the wind that it names, and everyone who is out" {
  (wind, mark) = each((-2, ","), (-1, ","), (0, "'"), (1, "`"), (2, "`"))
  var game = game_in(wind)
  while game.crowd.pedestrians.is_empty() { _ = game.tick() }

  rows = look(game).lines().map(line => copy line)[..21].join("\n")
  expect [",", "'", "`"].filter(each => rows.contains(each)) == [mark]
  for each in game.crowd.pedestrians { expect rows.lines()[20][each.x] is 'A' | 'I' }
}

test "the wind adds to the load that joints shows, and leans it" {
  // The town's umbrella weighs 100, and each step of the wind twists its mast by 9 times 9.
  (wind, push, lean) = each(
    (-2, 40, "leans left "),
    (-1, 20, "leans left "),
    (0, 0, "balanced   "),
    (1, 20, "leans right"),
    (2, 40, "leans right"),
  )
  game = game_in(wind)
  held = game.square.contraption.umbrellas[0].drops()
  expect joints(game)
    == "1 mast          the town         load {100 + held + push}/1100  {lean} {held} drops\n"
}

test "through a long game, joints shows every joint's load, under the umbrella that holds it" {
  var game = game.new(1), rng = random.new(7), winds = Set<Wind>(), was_bare = false
  for _ in 0..3000 {
    add_anything(edit game, edit rng, ["ann", "bo"][rng.below(2)])
    _ = game.tick()
    if game.square.contraption.umbrellas.is_empty() {
      expect joints(game) == "The mast is bare.\n"
      was_bare = true
    } else if game.ticks % 10 == 0 {
      check_joints(game)
      winds.add(game.weather.wind)
    }
  }

  expect was_bare and winds.size == 5
}

fn check_joints(game: Game) {
  umbrellas = game.square.contraption.umbrellas
  var unlisted = copy umbrellas, holders = List<Umbrella>()
  for line in joints(game).lines() {
    number = line.words().first()?.to_int()
    listed =
      unlisted.remove(unlisted.find_where(each => each.number == number) else panic("{line}"))
    total = load.on_joint(umbrellas, listed, game.weather.wind).total()
    expect line.contains(" load {total}/{listed.strength()} ")
    expect line.contains(" {listed.builder else "the town"} ")
    expect line.contains(" {listed.drops()}{if listed.is_open { " drop" } else { "/" }}")

    depth = line.size - line.trim_start().size
    holders.truncate(depth)
    expect depth == listed.path.size and holders.size == depth
    if holders.last() is some(holder) {
      expect listed.hangs_from(holder) and line.words().get(1) == listed.path[depth - 1].name
    }

    holders.push(listed)
  }

  expect unlisted.is_empty()
}

test "scores lists the ten best, and the reader's own credits even if they're not among them" {
  var credits = Credits()
  for last in 1..=12 {
    expect credits.award(crowd.sheltered_by(List.filled_by(last, at => "b{at}")))
  }

  leaders = List.filled_by(10, at => "{"{12 - at}".pad_start(6)} b{at}\n").join("")
  expect scores(credits, "b11") == "{leaders}You have kept 1 pedestrian dry.\n"
}

test "news and refusals name what they're about" {
  base = Umbrella { ..umbrella.on_the_mast(), number: 4, builder: "bo", bare_strength: 200 }
  expect notice(:snapped(Snap { base, load: 201, fallen: [base] })).text
    == "Crack! Umbrella 4 (bo's) snaps off, at load 201/200."
  expect notice(:weather_changed(weather.Weather())).text == "Now it's a shower with no wind."
  expect notice(:kept_dry(crowd.Pedestrian("a poet", 3, 11))).text == "You kept a poet dry. +1"

  plan = Plan { parent: 2, side: :left, pose: :up, model: :small }
  expect add_refusal(:would_hit(5), plan) == "It would open into umbrella 5.\n"
  expect add_refusal(:tip_taken(5), plan) == "That rib tip already holds umbrella 5.\n"
  expect add_refusal(:perch_taken(5), plan)
    == "Umbrella 5 is folded in that gap. Try again once it's open.\n"
  expect add_refusal(:no_room, plan)
    == "It would open outside the square, or too low to walk under.\n"
}

test "a forecast lines up its figures, and warns of each joint that a storm would snap" {
  expect forecast(contraption.rusty_branch(), "ann") == """
    1          storm 1189/1100  at risk
     2         storm 646/600    at risk  braced by ann
      3        storm 188/1000   braced by bo, bo
    Braces in hand: 3.

    """
}

test "a joint is at risk only if its storm load exceeds its strength" {
  (bare_strength, warning) = each((160, ""), (159, "at risk"))
  mast = Umbrella { ..umbrella.on_the_mast(), bare_strength }
  expect describe_storm([mast], mast) == ("storm 160/{bare_strength}", warning)
}

test "a forecast of a plan marks the new umbrella, in its place in the tree" {
  var built = contraption.planted()
  _ = built.add(Plan { parent: 1, side: :right, pose: :up, model: :small }, "ann")
  plan = Plan { parent: 1, side: :left, pose: :up, model: :small }
  expect forecast_plan(built, plan, "bo") == """
    1          storm 276/1100
     3         storm 44/700     planned
     2         storm 44/700
    Braces in hand: 4.

    """
}

test "through a long game, a plan's forecast is the one after add, in the order of joints" {
  var game = game.new(1), rng = random.new(7), accepted = 0, refused = 0
  for _ in 0..2000 {
    _ = game.tick()
    game.brace(rng.between(1, 12), "name{rng.below(6)}") catch _ {}
    plan = Plan {
      parent: rng.between(1, 12),
      side: Side.all[rng.below(2)],
      pose: Pose.all[rng.below(3)],
      model: Model.all[rng.below(4)],
    }

    foretold = forecast_plan(game.square.contraption, plan, "name0") catch reason {
      expect game.add(plan, "name0") fails actual and actual == reason
      refused += 1
      continue
    }

    number = game.add(plan, "name0")
    accepted += 1
    lines = foretold.lines()
    expect lines.filter(line => line.ends_with(" planned")).map(first_number) == [number]
    expect lines.map(line => line.trim_suffix("planned").trim_end())
      == forecast(game.square.contraption, "name0").lines()
    expect lines[..lines.size - 1].map(first_number) == joints(game).lines().map(first_number)
  }

  expect accepted > 20 and refused > 20
}

fn first_number(line: Str) -> Int { line.words().first()?.to_int() else panic("{line}") }
