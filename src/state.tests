import random
import ./shape { Pose, Side }

pub fn starting_from(take game: Game) -> SharedState<State> {
  shared_state.new(State { game: Frozen.of(game) }, State.visit_tables)
}

test "each event of a tick is in the news, and builders are thanked once for each credit" {
  var state = State { game: Frozen.of(game.new(1)) }, tx = Tx.for_test(), rng = random.new(7)
  var thanks = Map<Text, Int>(), busy_ticks = 0
  builders = ["ann", "bo"]
  for _ in 0..3000 {
    plan = Plan {
      parent: rng.between(1, 6),
      side: Side.all[rng.below(2)],
      pose: Pose.all[rng.below(3)],
      model: :medium,
    }

    _ = state.add(plan, builders[rng.below(2)]) catch _ { 0 }
    var alone = copy state.game.value
    events = alone.tick()
    if events.size > 1 { busy_ticks += 1 }

    place = state.news.end()
    state.tick(edit tx)
    expect state.news.end() == place + events.size
    for name in builders {
      thanks.get_or_insert(name, 0) += state.news.since(place, name).count("* You kept ")
      expect thanks[name] == state.game.credits.of(name)
    }
  }

  expect busy_ticks > 0 and builders.all(name => thanks[name] > 0)
}
