// What players type. Case doesn't matter, and nor do extra spaces.
import ./shape { Pose, Side }
import ./umbrella { Model, Plan }

pub const max_name_size = 16

pub type Command =
  | look
  | watch
  | add(Plan)
  | remove(Int)
  | brace(Int)
  | unbrace(Int)
  | joints
  | forecast
  | forecast_plan(Plan)
  | scores
  | who
  | help
  | quit

// A malformed command comes with the form that it should have.
pub type ParseError = unknown_command | malformed(Text)

const plan_usage = "NUMBER left|right [up|out|down] [small|medium|large]"
pub const add_usage = "add {plan_usage}"
pub const forecast_usage = "forecast [{plan_usage}]"
pub const remove_usage = "remove NUMBER"
pub const brace_usage = "brace NUMBER"
pub const unbrace_usage = "unbrace NUMBER"

// Everyone sees a name, so it can't hold anything that would pass for a message.
pub fn parse_name(line: [u8]) -> Text? {
  name = (try line.utf8()).trim().lower_ascii()
  is_plain = name.bytes.all(byte => byte.is_letter() or byte.is_digit())
  if is_plain and 1 <= name.size <= max_name_size { name } else { none }
}

expect parse_name(" Ann2 ") == "ann2"
expect parse_name(each("", "ann lee", "a\rb", "zoë", "a".repeat(17))) is none

pub fn parse(line: [u8]) -> Command fails ParseError {
  text = line.utf8_lossy().lower_ascii()
  words = text.words().list()
  match words {
    ["look"] => :look
    ["watch"] => :watch
    ["add", ..] => :add(parse_plan(words[1..]) else fail ParseError.malformed(add_usage))
    ["remove", ..] => :remove(parse_number(words[1..]) else fail ParseError.malformed(remove_usage))
    ["brace", ..] => :brace(parse_number(words[1..]) else fail ParseError.malformed(brace_usage))
    ["unbrace", ..] =>
      :unbrace(parse_number(words[1..]) else fail ParseError.malformed(unbrace_usage))
    ["joints"] => :joints
    ["forecast"] => :forecast
    ["forecast", ..] =>
      :forecast_plan(parse_plan(words[1..]) else fail ParseError.malformed(forecast_usage))
    ["scores"] => :scores
    ["who"] => :who
    ["help"] => :help
    ["quit"] => :quit
    else => fail ParseError.unknown_command
  }
}

fn parse_number(words: [Str]) -> Int? {
  [word] = words else return none
  word.to_int()
}

// The pose and the model can come in either order, or be left out.
fn parse_plan(words: [Str]) -> Plan? {
  [parent, side, ..] = words else return none
  poses = words[2..].filter_map(word => Pose.from_name(word))
  models = words[2..].filter_map(word => Model.from_name(word))
  if poses.size > 1 or models.size > 1 or words.size != 2 + poses.size + models.size { return none }

  Plan {
    parent: try parent.to_int(),
    side: try Side.from_name(side),
    pose: poses.first() else :up,
    model: models.first() else :medium,
  }
}

expect parse("  WHO ") == :who
expect parse(each("who else", "dance")) fails :unknown_command
expect parse("add 1 left") == :add(Plan { parent: 1, side: :left, pose: :up, model: :medium })

expect parse(each("add 12 right down small", "Add 12 Right small  down"))
  == :add(Plan { parent: 12, side: :right, pose: :down, model: :small })

test "a plan with a word missing, unknown or repeated is refused" {
  words = each("", "1", "left 1", "1 up", "1 left up down", "1 left small small", "1 left wide")
  expect parse("add {words}") fails :malformed(add_usage)
  expect parse("add 99999999999999999999 left") fails :malformed(add_usage)
}

test "forecast reads a plan as add does" {
  words = each("1 left", "12 Right small  down", "1 left giant", "-1 right out")
  expect parse("add {words}") is :add(plan) and parse("forecast {words}") == :forecast_plan(plan)
  expect parse("forecast {each("1", "left 1", "1 left up down")}") fails :malformed(forecast_usage)
}

expect parse(" Brace  12 ") == :brace(12)
expect parse("unbrace 3") == :unbrace(3)
expect parse("REMOVE 2") == :remove(2)

test "anything but one number after brace, unbrace or remove is refused" {
  words = each("", "two", "1 2", "1 left", "1.5", "99999999999999999999")
  expect parse("brace {words}") fails :malformed("brace NUMBER")
  expect parse("unbrace {words}") fails :malformed("unbrace NUMBER")
  expect parse("remove {words}") fails :malformed("remove NUMBER")
}
