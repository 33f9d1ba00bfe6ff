import random
import ./contraption
import ./helpers { add_anything }
import ./shape { Pose, Side }

// Replaces the game that the connections share.
pub fn start_from(game: Game) {
  shared_state.change(Shared, (state, _) => { state.game = Frozen.of(game) })
}

test "each event of a tick is in the news, and builders are thanked once for each credit" {
  var state = State { game: Frozen.of(game.new(1)) }, tx = Tx.for_test(), rng = random.new(7)
  var thanks = Map<Text, Int>(), busy_ticks = 0
  builders = ["ann", "bo"]
  for _ in 0..3000 {
    plan = Plan {
      parent: rng.between(1, 6),
      side: Side.all[rng.below(2)],
      pose: Pose.all[rng.below(3)],
      model: :medium,
    }

    _ = state.add(plan, builders[rng.below(2)]) catch _ { 0 }
    var alone = copy state.game.value
    events = alone.tick()
    if events.size > 1 { busy_ticks += 1 }

    place = state.news.end()
    state.tick(edit tx)
    expect state.news.end() == place + events.size
    for name in builders {
      thanks.get_or_insert(name, 0) += state.news.since(place, name).count("* You kept ")
      expect thanks[name] == state.game.credits.of(name)
    }
  }

  expect busy_ticks > 0 and builders.all(name => thanks[name] > 0)
}

test "after each crack, an owner is told once of all their braces that fell with it" {
  var branches = contraption.built_from([("ann", 1, :left, :down), ("ann", 2, :left, :down)])
  _ = branches.add(Plan { parent: 1, side: :right, pose: :up, model: :small }, "cy")
  for (number, owner) in [(2, "ann"), (3, "bo"), (3, "ann"), (4, "ann"), (1, "cy")] {
    branches.brace(number, owner)
  }

  for number in [2, 4] { contraption.rust_through(edit branches, number) }
  var state = State { game: Frozen.of(game.around(branches)) }, tx = Tx.for_test()
  state.tick(edit tx)

  first = "* Crack! Umbrella 4 (cy's) snaps off, at load 30/1.\n"
  second = "* Crack! Umbrella 2 (ann's) snaps off, at load 465/1. Down with it: 3.\n"
  expect state.news.since(0, "ann")
    == "{first}* You get 1 brace back.\n{second}* You get 2 braces back.\n"
  expect state.news.since(0, "bo") == "{first}{second}* You get 1 brace back.\n"
  expect state.news.since(0, "cy") == "{first}{second}"
  expect ["ann", "bo", "cy"].map(name => state.game.square.contraption.braces_in_hand(name))
    == [4, 4, 3]
}

test "through a long game, each hand follows from what its owner did and was told" {
  var state = State { game: Frozen.of(game.new(each(1, 2))) }, tx = Tx.for_test()
  var rng = random.new(7), hands = [4; 5], returned = 0, needed = 0
  names = ["ann", "bo", "cy", "di", "ed"]
  for _ in 0..2000 {
    (player, number) = (rng.below(5), rng.between(1, 8))
    match rng.below(3) {
      0 => state.game.edit_value(game => add_anything(edit game, edit rng, names[player]))
      1 => {
        _ = state.brace(number, names[player]) catch _ { continue }
        hands[player] -= 1
      }
      else => {
        _ = state.unbrace(number, names[player]) catch reason {
          if reason is :would_snap(_) { needed += 1 }
          continue
        }

        hands[player] += 1
      }
    }

    place = state.news.end()
    state.tick(edit tx)
    for at, name in names {
      for line in state.news.since(place, name).lines() {
        count = line.strip_prefix("* You get ")?.cut(' ').0.to_int() else continue
        hands[at] += count
        returned += count
      }

      expect hands[at] == state.game.square.contraption.braces_in_hand(name)
    }
  }

  expect returned > 20 and needed > 0
}

// Why the rules would refuse a `remove`. This goes by where stems begin, and not by the paths that
// the code uses.
fn reason_to_refuse(umbrellas: [Umbrella], number: Int, name: Str) -> Text? {
  named = umbrellas.first_where(each => each.number == number) else return "There's no umbrella"
  tips = Side.all.map(side => named.canopy.tip(side))
  if named.builder != name { return "isn't yours" }
  if umbrellas.any(each => tips.has(each.joint)) { return "still holds" }
  if named.braces.any(owner => owner != name) { "is braced by" } else { none }
}

test "through a long game, remove takes down just what it may, and loses no drop or brace" {
  var state = State { game: Frozen.of(game.new(each(1, 2))) }, tx = Tx.for_test()
  var rng = random.new(7), reasons = Set<Text>(), spills = 0
  names = ["ann", "bo"]
  for _ in 0..2500 {
    state.tick(edit tx)
    state.game.edit_value(game => add_anything(edit game, edit rng, names[rng.below(2)]))
    (name, number) = (names[rng.below(2)], rng.between(1, 8))
    if rng.below(4) != 0 { continue }
    if rng.below(4) == 0 {
      _ = state.brace(number, name) catch _ { 0 }
      continue
    }

    before = copy state.game.value
    standing = before.square.contraption.umbrellas
    place = state.news.end()
    expected = reason_to_refuse(standing, number, name)
    in_hand = state.remove(number, name) catch reason {
      words = expected else panic("it shouldn't have been refused")
      expect report.remove_refusal(reason, number).contains(words)
      expect state.game.square == before.square and state.news.end() == place
      reasons.add(words)
      continue
    }

    expect expected is none and state.news.end() == place + 1
    removed = standing.first_where(each => each.number == number) else panic("it wasn't there")
    square = state.game.square
    expect square.contraption.umbrellas == standing.filter(each => each.number != number)
    expect square.air.size == before.square.air.size + removed.drops()
    expect in_hand == before.square.contraption.braces_in_hand(name) + removed.braces.size
    if removed.drops() > 0 { spills += 1 }
  }

  expect reasons.size == 4 and spills > 10
}
