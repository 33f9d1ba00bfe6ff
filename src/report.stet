// The wording of what players read: each command's reply, news and refusals, and the rest of the
// news. Only the picture (draw.stet), the names of the weather (weather.stet), the commands' forms
// (command.stet) and the warning of missed news (news.stet) are made elsewhere.
import ./command { ParseError }
import ./contraption {
  AddRefusal, BraceRefusal, Contraption, RemoveRefusal, Snap, UnbraceRefusal, can_add, water_on,
}
import ./credits { Credits }
import ./draw
import ./game { Event, Game }
import ./load { load_on, storm_load_on, strength_of }
import ./news { Notice }
import ./state { JoinError }
import ./umbrella { Plan, Umbrella }

const leaders_shown = 10
const bare_mast = "The mast is bare.\n"

// Coming and going.

pub const greeting = "The Branching Umbrella. It's raining. What's your name?\n"
pub const not_a_name = "A name is 1 to {command.max_name_size} letters (a to z) or digits.\n"

pub fn join_reply(name: Str) -> Text {
  "Welcome, {name}. Type help, or try: add 1 left down large\n"
}

pub fn join_news(name: Str) -> Notice { Notice { audience: :everyone, text: "{name} drops in." } }

pub fn join_refusal(reason: JoinError, name: Str) -> Text {
  match reason {
    :name_in_use => "{name} is here already. What else can we call you?\n"
    :too_many_builders => "The list of builders is full. What name have you built under?\n"
  }
}

pub const quit_reply = "Stay dry.\n"
pub const square_is_full = "The square is full. Try again later.\n"
pub const square_is_closing = "The square is closing.\n"
pub const line_too_long = "That line is too long.\n"

pub fn leave_news(name: Str) -> Notice { Notice { audience: :everyone, text: "{name} leaves." } }

// The commands that change the game.

pub fn add_reply(number: Int, plan: Plan) -> Text {
  "Umbrella {number} is yours. It needs {plan.model.drops_to_open} drops to open.\n"
}

pub fn add_news(builder: Str, number: Int, plan: Plan) -> Notice {
  Notice {
    audience: :all_but(builder),
    text: "{builder} fixes umbrella {number} to the {plan.side.name} tip of {plan.parent}.",
  }
}

pub fn add_refusal(reason: AddRefusal, plan: Plan) -> Text {
  match reason {
    :no_such_umbrella => no_such_umbrella(plan.parent)
    :not_for_players => "Only the town has a {plan.model.name} umbrella.\n"
    :still_folded => "Umbrella {plan.parent} is still folded.\n"
    :tip_taken(number) => "That rib tip already holds umbrella {number}.\n"
    :no_room => "It would open outside the square, or too low to walk under.\n"
    :would_hit(number) => "It would open into umbrella {number}.\n"
    :perch_taken(number) => "Umbrella {number} is folded in that gap. Try again once it's open.\n"
  }
}

pub fn remove_reply(number: Int, in_hand: Int) -> Text {
  "Took down umbrella {number}. {braces_in_hand(in_hand)}"
}

pub fn remove_news(builder: Str, number: Int) -> Notice {
  Notice { audience: :all_but(builder), text: "{builder} takes down umbrella {number}." }
}

pub fn remove_refusal(reason: RemoveRefusal, number: Int) -> Text {
  match reason {
    :no_such_umbrella => no_such_umbrella(number)
    :not_yours => "Umbrella {number} isn't yours.\n"
    :still_holds(held) => "Umbrella {number} still holds umbrella {held}.\n"
    :braced_by(owner) => "Umbrella {number} is braced by {owner}, who has to unbrace it first.\n"
  }
}

pub fn brace_reply(number: Int, in_hand: Int) -> Text {
  "Braced umbrella {number}. {braces_in_hand(in_hand)}"
}

pub fn brace_news(owner: Str, number: Int) -> Notice {
  Notice { audience: :all_but(owner), text: "{owner} braces umbrella {number}." }
}

pub fn brace_refusal(reason: BraceRefusal, number: Int) -> Text {
  match reason {
    :no_such_umbrella => no_such_umbrella(number)
    :none_in_hand => "You have no brace in hand.\n"
    :joint_full => "That joint has three braces already.\n"
  }
}

pub fn unbrace_reply(number: Int, in_hand: Int) -> Text {
  "Unbraced umbrella {number}. {braces_in_hand(in_hand)}"
}

pub fn unbrace_news(owner: Str, number: Int) -> Notice {
  Notice { audience: :all_but(owner), text: "{owner} unbraces umbrella {number}." }
}

pub fn unbrace_refusal(reason: UnbraceRefusal, number: Int) -> Text {
  match reason {
    :no_such_umbrella => no_such_umbrella(number)
    :none_there => "You have no brace there.\n"
    :would_snap(joint) =>
      "Umbrella {joint.number} would snap off, at load {joint.load}/{joint.strength}.\n"
  }
}

fn no_such_umbrella(number: Int) -> Text { "There's no umbrella {number}.\n" }

fn braces_in_hand(count: Int) -> Text { "Braces in hand: {count}.\n" }

// The commands that only show something.

pub fn look(game: Game) -> Text {
  // The last line has the true counts, each under its own name.
  claim result.ends_with(
    "\n{game.square.fallen} drops"
      + " = {water_on(game.square.contraption.umbrellas)} on canopies"
      + " + {game.square.air.size} in the air"
      + " + {game.square.on_ground} on the ground\n"
  )

  picture = draw.picture(game.square, game.crowd.pedestrians, game.weather.wind)
  census = game.square.census()
  """
    {picture}It's {game.weather.description()}.
    {census.fallen} drops = {census.on_canopies} on canopies + {census.in_air} in the air + {census.on_ground} on the ground

    """
}

pub const watch_reply = "Press Enter to stop watching.\n"

// Lists the joints as a tree, in which each umbrella is indented under the one that holds it.
pub fn joints(game: Game) -> Text {
  umbrellas = game.square.contraption.umbrellas
  if umbrellas.is_empty() { return bare_mast }

  var text = ""
  for each in in_tree_order(umbrellas) {
    (burden, lean) = describe_load(game, each)
    place = each.path.last()?.name else "mast"
    text.add("{"{" ".repeat(each.path.size)}{each.number} {place}".pad_end(15)} ")
    text.add("{(each.builder else "the town").pad_end(16)} ")
    text.add("{burden.pad_end(14)} ")
    text.add("{lean.pad_end(11)} {describe_water(each)}\n")
  }

  text
}

fn in_tree_order(umbrellas: [Umbrella]) -> List<Umbrella> {
  umbrellas.sorted_by(each => each.path.map(side => Int(side)))
}

// Returns the words for a joint's load and strength, and for which way it leans.
fn describe_load(game: Game, base: Umbrella) -> (Text, Text) {
  // It's the load that would snap the joint, in the wind that's blowing now.
  claim result.0
    == "load {load_on(game.square.contraption.umbrellas, base, game.weather.wind)}/{strength_of(base)}"

  carried = load.on_joint(game.square.contraption.umbrellas, base, game.weather.wind)
  ("load {carried.total()}/{base.strength()}", describe_twist(carried.twist))
}

fn describe_twist(twist: Int) -> Str {
  if twist < 0 { "leans left" } else if twist > 0 { "leans right" } else { "balanced" }
}

fn describe_water(umbrella: Umbrella) -> Text {
  if umbrella.is_open { return umbrella.drops().with_noun("drop", "drops") }
  "folded, {umbrella.drops()}/{umbrella.model.drops_to_open} drops"
}

// Lists each joint's storm load, in the same tree as `joints`. The umbrella whose number is
// `planned` is marked as such.
pub fn forecast(contraption: Contraption, reader: Str, planned: Int? = none) -> Text {
  umbrellas = contraption.umbrellas
  var text: Text = if umbrellas.is_empty() { bare_mast } else { "" }
  for each in in_tree_order(umbrellas) {
    (burden, risk) = describe_storm(umbrellas, each)
    status: Text = if each.number == planned { "planned" } else { "" }
    remarks = [risk, status, describe_braces(each)].filter(remark => not remark.is_empty())
    label = "{" ".repeat(each.path.size)}{each.number}"
    line = "{label.pad_end(10)} {burden.pad_end(16)} {remarks.join("  ")}"
    text.add("{line.trim_end()}\n")
  }

  text + braces_in_hand(contraption.braces_in_hand(reader))
}

// Gives the forecast as it would be just after the reader had added an umbrella.
pub fn forecast_plan(contraption: Contraption, plan: Plan, reader: Str) -> Text fails AddRefusal {
  // It accepts just the plans that `add` would.
  claim succeeds == can_add(contraption.umbrellas, plan)

  var trial = copy contraption
  number = trial.add(plan, reader)
  forecast(trial, reader, planned: number)
}

// Returns the words for a joint's storm load and strength, and any warning.
fn describe_storm(umbrellas: [Umbrella], base: Umbrella) -> (Text, Text) {
  claim result.0 == "storm {storm_load_on(umbrellas, base)}/{strength_of(base)}"
  claim result.1 == if storm_load_on(umbrellas, base) > strength_of(base) { "at risk" } else { "" }

  carried = load.in_a_storm(umbrellas, base)
  ("storm {carried}/{base.strength()}", if carried > base.strength() { "at risk" } else { "" })
}

fn describe_braces(umbrella: Umbrella) -> Text {
  if umbrella.braces.is_empty() { "" } else { "braced by {umbrella.braces.sorted().join(", ")}" }
}

pub fn scores(credits: Credits, reader: Str) -> Text {
  var text = ""
  for (name, count) in credits.ranking().first_items(leaders_shown) {
    text.add("{"{count}".pad_start(6)} {name}\n")
  }

  "{text}You have kept {credits.of(reader).with_noun("pedestrian", "pedestrians")} dry.\n"
}

pub fn who(names: [Text]) -> Text { "In the square: {names.join(", ")}.\n" }

pub const help = """
  look     draw the square
  watch    keep drawing it, until you press Enter
  {command.add_usage}
           fix a folded umbrella to a rib tip, as in: add 1 left down large
  {command.remove_usage}
           take down an umbrella of your own, unless it holds another or has
           someone else's brace. Your braces on it come back to you
  {command.brace_usage}
           put one of your braces on the joint that holds any umbrella
  {command.unbrace_usage}
           take one of your own back, unless a joint would snap without it
  joints   the load on each joint
  {command.forecast_usage}
           the load on each joint in a storm, with any umbrella that you plan
  scores   who has kept the most pedestrians dry
  who      who is in the square
  help     this list
  quit     leave

  A folded umbrella (!) springs open when enough water lands on it. One that
  points up sheds to both sides. One that leans out, or hangs down, sheds outward.
  A free rib tip is o, and a taken one is +. Weight that's off to one side of a
  joint strains it most, and water and wind add to that. Joints slowly rust.

  You have four braces, and a joint takes three. Each adds 300 to its strength and
  weighs 10. A braced joint (&) doesn't rust. Your braces stay on when you leave,
  and come back to you when their umbrella falls.

  A forecast has every umbrella open and holding 20 drops, in the gale that's
  worse for each joint. Real loads can exceed a forecast.

  Pedestrians walk between doors (H). One drop turns a dry one (@) wet (x). If
  one arrives dry, you get a credit if you sheltered them at a step where the
  town's umbrella didn't. So build beyond the town's shelter.

  """

// The reply to a line that isn't a command.
pub fn hint(mistake: ParseError) -> Text {
  match mistake {
    :unknown_command => "I don't follow. Type help for the commands.\n"
    :malformed(usage) => "Try: {usage}\n"
  }
}

// The news of a tick.

pub fn notice(event: Event) -> Notice {
  text = match event {
    :weather_changed(weather) => "Now it's {weather.description()}."
    :opened(umbrella) => "Whump! {describe_umbrella(umbrella)} springs open."
    :snapped(snap) => describe_snap(snap)
    :replanted => "The town puts up a new umbrella."
    :kept_dry(pedestrian) => "You kept {pedestrian.title} dry. +1"
  }

  Notice {
    audience: if event is :kept_dry(pedestrian) { :only(pedestrian.helpers) } else { :everyone },
    text,
  }
}

fn describe_umbrella(umbrella: Umbrella) -> Text {
  "Umbrella {umbrella.number} ({umbrella.builder else "the town"}'s)"
}

fn describe_snap(snap: Snap) -> Text {
  base = snap.base
  others = snap.fallen.filter(each => each.number != base.number).map(each => "{each.number}")
  company = if others.is_empty() { "" } else { " Down with it: {others.join(", ")}." }
  "Crack! {describe_umbrella(base)} snaps off, at load {snap.load}/{base.strength()}.{company}"
}

// Returns a notice for each owner of the braces that fell.
pub fn returned_braces(snap: Snap) -> List<Notice> {
  var counts = Map<Text, Int>()
  for each in snap.fallen {
    for owner in each.braces { counts.increment(owner) }
  }

  counts.map((owner, count) => Notice {
    audience: :only(Set.of([copy owner])),
    text: "You get {count.with_noun("brace", "braces")} back.",
  })
}
