// What the server says about the game.
import ./contraption { Refusal }
import ./draw
import ./game { Game }
import ./load
import ./umbrella { Plan, Umbrella }

pub fn look(game: Game) -> Text {
  census = game.square.census()
  """
    {draw.picture(game.square, game.weather.wind)}It's {game.weather.description()}.
    {census.fallen} drops = {census.on_canopies} on canopies + {census.in_air} in the air + {census.on_ground} on the ground

    """
}

pub fn refusal(reason: Refusal, plan: Plan) -> Text {
  match reason {
    :no_such_umbrella => "There's no umbrella {plan.parent}.\n"
    :not_for_players => "Only the town has a {plan.model.name} umbrella.\n"
    :still_folded => "Umbrella {plan.parent} is still folded.\n"
    :tip_taken(number) => "That rib tip already holds umbrella {number}.\n"
    :no_room => "It would open outside the square, or too low to walk under.\n"
    :would_hit(number) => "It would open into umbrella {number}.\n"
  }
}

// Lists the joints as a tree, in which each umbrella is indented under the one that holds it.
pub fn joints(game: Game) -> Text {
  umbrellas = game.square.contraption.umbrellas
  if umbrellas.is_empty() { return "The mast is bare.\n" }

  var text = ""
  for each in umbrellas.sorted_by(each => each.path.map(side => Int(side))) {
    carried = load.on_joint(umbrellas, each, game.weather.wind)
    place = each.path.last()?.name else "mast"
    text.add("{"{" ".repeat(each.path.size)}{each.number} {place}".pad_end(15)} ")
    text.add("{(each.builder else "the town").pad_end(16)} ")
    text.add("{"load {carried.total()}/{each.strength}".pad_end(14)} ")
    text.add("{describe_twist(carried.twist).pad_end(11)} {describe_water(each)}\n")
  }

  text
}

fn describe_twist(twist: Int) -> Str {
  if twist < 0 { "leans left" } else if twist > 0 { "leans right" } else { "balanced" }
}

fn describe_water(umbrella: Umbrella) -> Text {
  if umbrella.is_open { return umbrella.drops().with_noun("drop", "drops") }
  "folded, {umbrella.drops()}/{umbrella.model.drops_to_open} drops"
}

pub fn who(names: [Text]) -> Text { "In the square: {names.join(", ")}.\n" }
