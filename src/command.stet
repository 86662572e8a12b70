// The lines that a player may type.

const max_name_size = 16

// The name of a player or a meadow. Others see it, so it can't hold spaces or control characters.
pub type Name = Text where is_name(it)

fn is_name(word: Str) -> Bool {
  1 <= word.size <= max_name_size and word.bytes.all(byte => byte.is_letter() or byte.is_digit())
}

// Who a player is. A name only has to be unique within its meadow.
pub data Seat { meadow: Name, name: Name }

pub type Command = join(Seat) | help | quit

pub table Mistake | advice: Str {
  unknown         | "That isn't a command. Type help for the list."
  bad_name        | "A name is 1 to 16 letters or digits."
}

pub const help = """
  Commands:
    join NAME [MEADOW]  join a meadow, which is common unless you name another
    help, quit

  """

pub fn parse(line: Str) -> Command fails Mistake {
  lower = line.lower_ascii()
  match lower.words().list() {
    ["join", name] => :join(Seat { meadow: "common", name: parse_name(name) })
    ["join", name, meadow] => :join(Seat { meadow: parse_name(meadow), name: parse_name(name) })
    ["help"] => :help
    ["quit"] => :quit
    else => fail Mistake.unknown
  }
}

fn parse_name(word: Str) -> Name { Name.of(word) else fail Mistake.bad_name }

expect parse(" JOIN  Ann ") == :join(Seat { meadow: "common", name: "ann" })
expect parse("join ann Glen2") == :join(Seat { meadow: "glen2", name: "ann" })
expect parse("join {"a".repeat(16)}") is :join(_)
expect parse("join {each("a".repeat(17), "a:b", "zoë", "\u{1b}c")}") fails :bad_name
expect parse(each("", "join", "gallop", "quit now")) fails :unknown
