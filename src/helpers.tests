// Ways to play the game that several modules' tests share.
import random { Rng }
import ./game { Game }
import ./shape { Pose, Side, Wind }
import ./umbrella { Model, Plan }

// Tries a plan that's chosen at random, as a careless builder would.
pub fn add_anything(edit game: Game, edit rng: Rng, builder: Str) {
  parent = rng.choice(game.square.contraption.umbrellas) else return
  plan = Plan {
    parent: parent.number,
    side: Side.all[rng.below(2)],
    pose: Pose.all[rng.below(3)],
    model: Model.all[rng.below(3)],
  }

  _ = game.add(plan, builder) catch _ { return }
}

// A game in which nobody has built, and it has rained until this wind came.
pub fn game_in(wind: Wind) -> Game {
  var game = game.new(1)
  while game.ticks < 40 or game.weather.wind != wind { _ = game.tick() }
  game
}
