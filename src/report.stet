// What the server says about the game.
import ./draw
import ./game { Game }

pub fn look(game: Game) -> Text {
  census = game.square.census()
  """
    {draw.picture(game.square, game.weather.wind)}It's {game.weather.description()}.
    {census.fallen} drops = {census.on_canopies} on canopies + {census.in_air} in the air + {census.on_ground} on the ground

    """
}

pub fn who(names: [Text]) -> Text { "In the square: {names.join(", ")}.\n" }
