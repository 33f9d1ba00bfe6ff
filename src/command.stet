// What players type. Case doesn't matter, and nor do extra spaces.
import ./shape { Pose, Side }
import ./umbrella { Model, Plan }

pub const max_name_size = 16

pub type Command = look | watch | add(Plan) | joints | scores | who | help | quit
pub type ParseError = unknown_command | bad_plan

pub const add_usage = "add NUMBER left|right [up|out|down] [small|medium|large]"

pub const help = """
  look     draw the square
  watch    keep drawing it, until you press Enter
  {add_usage}
           fix a folded umbrella to a rib tip, as in: add 1 left down large
  joints   the load on each joint
  scores   who has kept the most pedestrians dry
  who      who is in the square
  help     this list
  quit     leave

  A folded umbrella (!) springs open when enough water lands on it. One that
  points up sheds to both sides. One that leans out, or hangs down, sheds outward.
  A free rib tip is o, and a taken one is +. Weight that's off to one side of a
  joint strains it most, and water and wind add to that. Joints slowly rust.

  Pedestrians walk between doors (H). One drop turns a dry one (@) wet (x). If
  one arrives dry, you get a credit if you sheltered them at a step where the
  town's umbrella didn't. So build beyond the town's shelter.

  """

// Everyone sees a name, so it can't hold anything that would pass for a message.
pub fn parse_name(line: [u8]) -> Text? {
  name = (try line.utf8()).trim().lower_ascii()
  is_plain = name.bytes.all(byte => byte.is_letter() or byte.is_digit())
  if is_plain and 1 <= name.size <= max_name_size { name } else { none }
}

expect parse_name(" Ann2 ") == "ann2"
expect parse_name(each("", "ann lee", "a\rb", "zoë", "a".repeat(17))) is none

pub fn parse(line: [u8]) -> Command fails ParseError {
  text = line.utf8_lossy().lower_ascii()
  words = text.words().list()
  match words {
    ["look"] => :look
    ["watch"] => :watch
    ["add", ..] => :add(parse_plan(words[1..]) else fail ParseError.bad_plan)
    ["joints"] => :joints
    ["scores"] => :scores
    ["who"] => :who
    ["help"] => :help
    ["quit"] => :quit
    else => fail ParseError.unknown_command
  }
}

// The pose and the model can come in either order, or be left out.
fn parse_plan(words: [Str]) -> Plan? {
  [parent, side, ..] = words else return none
  poses = words[2..].filter_map(word => Pose.from_name(word))
  models = words[2..].filter_map(word => Model.from_name(word))
  if poses.size > 1 or models.size > 1 or words.size != 2 + poses.size + models.size { return none }

  Plan {
    parent: try parent.to_int(),
    side: try Side.from_name(side),
    pose: poses.first() else :up,
    model: models.first() else :medium,
  }
}

expect parse("  WHO ") == :who
expect parse(each("who else", "dance")) fails :unknown_command
expect parse("add 1 left") == :add(Plan { parent: 1, side: :left, pose: :up, model: :medium })

expect parse(each("add 12 right down small", "Add 12 Right small  down"))
  == :add(Plan { parent: 12, side: :right, pose: :down, model: :small })

test "a plan with a word missing, unknown or repeated is refused" {
  words = each("", "1", "left 1", "1 up", "1 left up down", "1 left small small", "1 left wide")
  expect parse("add {words}") fails :bad_plan
  expect parse("add 99999999999999999999 left") fails :bad_plan
}
