// What players type. Case doesn't matter, and nor do extra spaces.

pub const max_name_size = 16

pub type Command = look | who | help | quit

pub const help = """
  look    draw the square
  who     who is in the square
  help    this list
  quit    leave

  """

// Everyone sees a name, so it can't hold anything that would pass for a message.
pub fn parse_name(line: [u8]) -> Text? {
  name = (try line.utf8()).trim().lower_ascii()
  is_plain = name.bytes.all(byte => byte.is_letter() or byte.is_digit())
  if is_plain and 1 <= name.size <= max_name_size { name } else { none }
}

expect parse_name(" Ann2 ") == "ann2"
expect parse_name(each("", "ann lee", "a\rb", "zoë", "a".repeat(17))) is none

pub fn parse(line: [u8]) -> Command? {
  text = (try line.utf8()).lower_ascii()
  match text.words().list() {
    ["look"] => :look
    ["who"] => :who
    ["help"] => :help
    ["quit"] => :quit
    else => none
  }
}

expect parse("  WHO ") == :who
expect parse(each("who else", "dance")) is none
