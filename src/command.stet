// The lines that a player may type.
import ./computer { Style }
import ./field { FieldNumber }
import ./geometry { Square }
import ./race { Move }

const max_name_size = 16

// The name of a player or a meadow. Others see it, so it can't hold spaces or control characters.
pub type Name = Text where is_name(it)

fn is_name(word: Str) -> Bool {
  1 <= word.size <= max_name_size and word.bytes.all(byte => byte.is_letter() or byte.is_digit())
}

// Who a player is. A name only has to be unique within its meadow.
pub data Seat { meadow: Name, name: Name }

// What a player can do once they're in a meadow.
pub type Action =
  | invite(Name, Style)
  | dismiss(Name)
  | start(FieldNumber?)
  | play(Move)
  | preview(Move)
  | undo
  | look
  | retire
  | timeout

pub type Command = join(Seat) | act(Action) | help | quit

pub table Mistake | advice: Str {
  unknown         | "That isn't a command. Type help for the list."
  bad_name        | "A name is 1 to 16 letters or digits."
  bad_style       | "A style is gentle, steady or sly."
  bad_square      | "A square is a row from a to o and a column from 1 to 36, as in f12."
  bad_field       | "A field's number is from 0 to 999999."
}

pub const help = """
  The carousel horses have bolted, but circling is all they know. Be the first to
  get yours to the hills in the east.

  On your turn, plant one pole in open country or pull up any pole. Then EVERY
  horse swings a quarter turn counterclockwise around the pole nearest to it, and
  the older pole wins a tie. A horse whose arc meets a hedge, a pond or the fence
  around the field stays where it was.

  To head east, plant to the northeast: a pole 3 rows up and 3 columns along
  carries your horse 6 columns, dipping south on the way. Poles stay until
  they're pulled up, so a horse keeps circling one until another is nearer.

  Night falls after 60 turns. If no horse has reached the hills, the one furthest
  east wins, and horses in the same column share the win. A rider who started
  alone doesn't win at nightfall.

  Once in a race, you may take back your latest move, with any computer turns
  that followed it. It's too late once another person has moved, a rider has gone
  out, or the race is over.

  A rider may call a timeout once a turn has lasted 3 minutes. A watcher has to
  wait 15 minutes, or 3 if only one horse is left. Anyone who types nothing for
  an hour is disconnected, even while watching.

  Between races, anyone may invite up to five computer riders. They ride in the
  places that people leave of a race's six, move at once, and look one turn ahead.
  They try not to end a race until every person in it has made a move. Apart from
  that, each takes a win if it sees one, and otherwise follows its style:
    gentle  gets as far east as it can with a pole near its horse (the default)
    steady  gets as far east as it can with any pole
    sly     gets as far ahead of its rivals as it can with any pole

  Commands:
    join NAME [MEADOW]  join a meadow, which is common unless you name another
    invite NAME [STYLE] add a computer rider to your meadow
    dismiss NAME        send a computer rider away
    start [FIELD]       start a race for everyone there, on a new or numbered field
    plant SQUARE        plant a pole, as in: plant f12
    pull SQUARE         pull up a pole
    try plant SQUARE    see privately what a move would do now (also: try pull)
    undo                take back your latest move, once in a race
    look                draw the field again
    retire              take your horse out of the race
    timeout             retire the horse of a rider who has taken too long
    help, quit

  """

pub fn parse(line: Str) -> Command fails Mistake {
  lower = line.lower_ascii()
  match lower.words().list() {
    ["join", name] => :join(Seat { meadow: "common", name: parse_name(name) })
    ["join", name, meadow] => :join(Seat { meadow: parse_name(meadow), name: parse_name(name) })
    ["invite", name] => :act(:invite(parse_name(name), :gentle))
    ["invite", name, style] => :act(:invite(parse_name(name), parse_style(style)))
    ["dismiss", name] => :act(:dismiss(parse_name(name)))
    ["start"] => :act(:start(none))
    ["start", number] => :act(:start(parse_field_number(number)))
    ["plant", square] => :act(:play(:plant(parse_square(square))))
    ["pull", square] => :act(:play(:pull(parse_square(square))))
    ["try", "plant", square] => :act(:preview(:plant(parse_square(square))))
    ["try", "pull", square] => :act(:preview(:pull(parse_square(square))))
    ["undo"] => :act(:undo)
    ["look"] => :act(:look)
    ["retire"] => :act(:retire)
    ["timeout"] => :act(:timeout)
    ["help"] => :help
    ["quit"] => :quit
    else => fail Mistake.unknown
  }
}

fn parse_name(word: Str) -> Name { Name.of(word) else fail Mistake.bad_name }

fn parse_style(word: Str) -> Style { Style.from_name(word) else fail Mistake.bad_style }

fn parse_square(word: Str) -> Square { field.parse_square(word) else fail Mistake.bad_square }

fn parse_field_number(word: Str) -> FieldNumber {
  number = word.to_int() else fail Mistake.bad_field
  FieldNumber.of(number) else fail Mistake.bad_field
}

expect parse("PLANT F12") == :act(:play(:plant(Square { column: 11, row: 5 })))
expect parse("Undo") == :act(:undo)
expect parse("undo b1") fails :unknown
expect parse("pull f37") fails :bad_square
expect parse("start 999999") == :act(:start(999_999))
expect parse("start {each("-1", "1000000", "x")}") fails :bad_field
expect parse(" JOIN  Ann ") == :join(Seat { meadow: "common", name: "ann" })
expect parse("join ann Glen2") == :join(Seat { meadow: "glen2", name: "ann" })
expect parse("join {"a".repeat(16)}") is :join(_)
expect parse("join {each("a".repeat(17), "a:b", "zoë", "\u{1b}c")}") fails :bad_name
expect parse("invite Dobbin") == :act(:invite("dobbin", :gentle))
expect parse("invite Fox SLY") == :act(:invite("fox", :sly))
expect parse("invite fox wild") fails :bad_style
expect parse(each("invite a:b", "invite a:b wild", "dismiss a:b")) fails :bad_name
expect parse(each("", "join", "gallop", "quit now", "invite", "dismiss fox sly")) fails :unknown
