import ../geometry { Square }
import ../helpers { at, move_on }

test "before the first race and after the last horse has gone, only start does anything" {
  now = Clock.monotonic()
  var meadow = meadow_of(["ann"], now)
  if each(false, true) {
    _ = meadow.act("ann", :start(7), 0, now)
    _ = meadow.act("ann", :retire, 0, now)
  }

  move: Move = :plant(at("a1"))
  action: Action = each(:play(move), :preview(move), :retire, :timeout)
  expect meadow.act("ann", action, 0, now + 1h)
    == :to_player("No race is under way. Type start to begin one.\n")
  _ = meadow.join("bob")
  expect meadow.welcome() == "Type start when everyone is here, or to practice alone.\n"
}

// The two characters that the picture in `text` has for a square.
fn mark_in(text: Str, square: Square) -> Text {
  letter = field.row_letter(square.row)
  line = text.lines()
      .first_where(line => line.starts_with("{letter} ") and line.ends_with(" {letter}"))
    else panic("row {letter} isn't drawn")
  line[2 + 2 * square.column..4 + 2 * square.column]
}

// Reads the horses and poles back from what a player is sent, as that player would.
fn expect_shows(text: Str, race: Race) {
  for row in 0..field.height {
    for column in 0..field.width {
      square = Square { column, row }
      numbers = race.horses.filter(horse => horse.square == square).map(horse => horse.number)
      mark = mark_in(text, square)
      match (race.poles.has(square), numbers) {
        (false, []) => expect not mark.bytes.any(byte => byte == '|' or byte.is_digit())
        (false, [only]) => expect mark == "@{only}"
        (false, [first, second]) => expect mark == "{first}{second}"
        (false, [first, ..]) => expect mark == "{first}+"
        (true, []) => expect mark == " |"
        (true, [only]) => expect mark == "|{only}"
        (true, _) => expect mark == "|+"
      }
    }
  }

  ages = text.lines().filter_map(line => line.strip_prefix("Poles, oldest first: "))
  expect ages.flat_map(line => line.words().filter_map(field.parse_square)) == race.poles
}

const six_riders = ["ann", "bob", "cat", "dan", "eve", "fay"]

// These are west of the first hedgerow or in it, where the horses are, so that most of them matter.
type Column = Int where 0 <= it <= 8
type Row = Int where 0 <= it < 15
type Places = List<(Column, Row)> where it.size <= 12

// Plays a race of six, planting on each square or pulling up its pole, and checks what a try, the
// turn itself, a look and a newcomer's welcome say against where the horses and poles really are.
test "players are shown where every horse and pole is" (number: FieldNumber, places: Places) {
  now = Clock.monotonic()
  var meadow = meadow_of(six_riders, now)
  _ = meadow.act("ann", :start(number), 0, now)
  for (column, row) in places {
    before = meadow.race else panic("a race was started")
    rider = Name(before.rider_to_move() else break)
    move = move_on(Square { column, row }, before.poles)
    :to_player(tried) = meadow.act("fay", :preview(move), 0, now) else panic("a try is private")
    :to_everyone(news) = meadow.act(rider, :play(move), 0, now) else {
      expect meadow.act(rider, :play(move), 0, now) == :to_player(tried)
      continue
    }

    after = meadow.race else panic("a race was started")
    view = meadow.look()
    for text in [tried, news, view] { expect_shows(text, after) }
    expect after.is_over() or meadow.welcome().starts_with(view)
    for index, horse in after.horses {
      label = "@{index + 1} {six_riders[index]}"
      from = field.square_name(before.horses[index].square)
      to = field.square_name(horse.square)
      line = news.lines().first_where(line => line.starts_with(label)) else panic("no {label}")
      expect tried.lines().has(line) and view.lines().has("{label} is on {to}.")
      if from == to {
        expect line.starts_with("{label} stays on {to}")
          or line == "{label} spins on the pole at {to}."
      } else {
        expect line.starts_with("{label} swings around ")
          and line.ends_with(" from {from} to {to}.")
      }
    }
  }
}

// Starts a race, and retires every person from it. Returns its riders, in order.
fn Meadow.hold_race(edit self, now: MonotonicTime) -> Text {
  _ = @act("ann", :start(7), 0, now)
  riders = (@race else panic("a race was started")).horses.map(horse => horse.rider).join(" ")
  _ = @finish_run(now)
  for name in @line.people() {
    _ = @act(name, :retire, 0, now)
    _ = @finish_run(now)
  }

  riders
}

test "every person rides, with as many computer riders as fit, and the first goes to the back" {
  now = Clock.monotonic()
  var meadow = meadow_of(["ann"], now)
  _ = meadow.act("ann", :invite("dobbin", :gentle), 0, now)
  _ = meadow.act("ann", :invite("fox", :sly), 0, now)
  for name in ["bob", "cy", "di", "ed"] { _ = meadow.join(Name(name)) }
  expect meadow.hold_race(now) == "ann dobbin bob cy di ed"
  expect meadow.hold_race(now) == "dobbin bob cy di ed ann"
  expect meadow.hold_race(now) == "fox bob cy di ed ann"
  _ = meadow.join("flo")
  expect meadow.hold_race(now) == "bob cy di ed ann flo"

  // Computer riders that are left out keep their places, even at the front of the line.
  for _ in 0..4 { _ = meadow.hold_race(now) }
  expect meadow.hold_race(now) == "flo bob cy di ed ann"
  expect news.roll_call(meadow.line)
    == "Players: dobbin (gentle), fox (sly), bob, cy, di, ed, ann, flo.\n"
}
