// What players type. Case doesn't matter, and nor do extra spaces.
import ./shape { Pose, Side }
import ./umbrella { Model, Plan }

pub const max_name_size = 16

pub type Command =
  | look
  | watch
  | add(Plan)
  | remove(Int)
  | brace(Int)
  | unbrace(Int)
  | joints
  | forecast
  | forecast_plan(Plan)
  | scores
  | who
  | help
  | quit

// A malformed command comes with the form that it should have.
pub type ParseError = unknown_command | malformed(Text)

const plan_usage = "NUMBER left|right [up|out|down] [small|medium|large]"
const add_usage = "add {plan_usage}"
const forecast_usage = "forecast [{plan_usage}]"
const remove_usage = "remove NUMBER"
const brace_usage = "brace NUMBER"
const unbrace_usage = "unbrace NUMBER"

pub const help = """
  look     draw the square
  watch    keep drawing it, until you press Enter
  {add_usage}
           fix a folded umbrella to a rib tip, as in: add 1 left down large
  {remove_usage}
           take down an umbrella of your own, unless it holds another or has
           someone else's brace. Your braces on it come back to you
  {brace_usage}
           put one of your braces on the joint that holds any umbrella
  {unbrace_usage}
           take one of your own back, unless a joint would snap without it
  joints   the load on each joint
  {forecast_usage}
           the load on each joint in a storm, with any umbrella that you plan
  scores   who has kept the most pedestrians dry
  who      who is in the square
  help     this list
  quit     leave

  A folded umbrella (!) springs open when enough water lands on it. One that
  points up sheds to both sides. One that leans out, or hangs down, sheds outward.
  A free rib tip is o, and a taken one is +. Weight that's off to one side of a
  joint strains it most, and water and wind add to that. Joints slowly rust.

  You have four braces, and a joint takes three. Each adds 300 to its strength and
  weighs 10. A braced joint (&) doesn't rust. Your braces stay on when you leave,
  and come back to you when their umbrella falls.

  A forecast has every umbrella open and holding 20 drops, in the gale that's
  worse for each joint. Real loads can exceed a forecast.

  Pedestrians walk between doors (H). One drop turns a dry one (@) wet (x). If
  one arrives dry, you get a credit if you sheltered them at a step where the
  town's umbrella didn't. So build beyond the town's shelter.

  """

// Everyone sees a name, so it can't hold anything that would pass for a message.
pub fn parse_name(line: [u8]) -> Text? {
  name = (try line.utf8()).trim().lower_ascii()
  is_plain = name.bytes.all(byte => byte.is_letter() or byte.is_digit())
  if is_plain and 1 <= name.size <= max_name_size { name } else { none }
}

expect parse_name(" Ann2 ") == "ann2"
expect parse_name(each("", "ann lee", "a\rb", "zoë", "a".repeat(17))) is none

pub fn parse(line: [u8]) -> Command fails ParseError {
  text = line.utf8_lossy().lower_ascii()
  words = text.words().list()
  match words {
    ["look"] => :look
    ["watch"] => :watch
    ["add", ..] => :add(parse_plan(words[1..]) else fail ParseError.malformed(add_usage))
    ["remove", ..] => :remove(parse_number(words[1..]) else fail ParseError.malformed(remove_usage))
    ["brace", ..] => :brace(parse_number(words[1..]) else fail ParseError.malformed(brace_usage))
    ["unbrace", ..] =>
      :unbrace(parse_number(words[1..]) else fail ParseError.malformed(unbrace_usage))
    ["joints"] => :joints
    ["forecast"] => :forecast
    ["forecast", ..] =>
      :forecast_plan(parse_plan(words[1..]) else fail ParseError.malformed(forecast_usage))
    ["scores"] => :scores
    ["who"] => :who
    ["help"] => :help
    ["quit"] => :quit
    else => fail ParseError.unknown_command
  }
}

fn parse_number(words: [Str]) -> Int? {
  [word] = words else return none
  word.to_int()
}

// The pose and the model can come in either order, or be left out.
fn parse_plan(words: [Str]) -> Plan? {
  [parent, side, ..] = words else return none
  poses = words[2..].filter_map(word => Pose.from_name(word))
  models = words[2..].filter_map(word => Model.from_name(word))
  if poses.size > 1 or models.size > 1 or words.size != 2 + poses.size + models.size { return none }

  Plan {
    parent: try parent.to_int(),
    side: try Side.from_name(side),
    pose: poses.first() else :up,
    model: models.first() else :medium,
  }
}

expect parse("  WHO ") == :who
expect parse(each("who else", "dance")) fails :unknown_command
expect parse("add 1 left") == :add(Plan { parent: 1, side: :left, pose: :up, model: :medium })

expect parse(each("add 12 right down small", "Add 12 Right small  down"))
  == :add(Plan { parent: 12, side: :right, pose: :down, model: :small })

test "a plan with a word missing, unknown or repeated is refused" {
  words = each("", "1", "left 1", "1 up", "1 left up down", "1 left small small", "1 left wide")
  expect parse("add {words}") fails :malformed(add_usage)
  expect parse("add 99999999999999999999 left") fails :malformed(add_usage)
}

test "forecast reads a plan as add does" {
  words = each("1 left", "12 Right small  down", "1 left giant", "-1 right out")
  expect parse("add {words}") is :add(plan) and parse("forecast {words}") == :forecast_plan(plan)
  expect parse("forecast {each("1", "left 1", "1 left up down")}") fails :malformed(forecast_usage)
}

expect parse(" Brace  12 ") == :brace(12)
expect parse("unbrace 3") == :unbrace(3)
expect parse("REMOVE 2") == :remove(2)

test "anything but one number after brace, unbrace or remove is refused" {
  words = each("", "two", "1 2", "1 left", "1.5", "99999999999999999999")
  expect parse("brace {words}") fails :malformed("brace NUMBER")
  expect parse("unbrace {words}") fails :malformed("unbrace NUMBER")
  expect parse("remove {words}") fails :malformed("remove NUMBER")
}
