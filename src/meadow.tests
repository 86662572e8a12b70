import ./geometry { Square }

test "the clock runs out at exactly three minutes, whoever else leaves meanwhile" {
  began = Clock.monotonic()
  var meadow = Meadow(began)
  for name in ["ann", "bob", "cat"] { _ = meadow.join(Name(name)) }
  _ = meadow.act("ann", :start(7), 0, began)
  _ = meadow.leave("cat", began + 2m)
  expect meadow.act("bob", :timeout, 0, began + 3m - 1ms) == :to_player("ann still has 1 second.\n")
  expect meadow.act("bob", :timeout, 0, began + 3m) is :to_everyone(_)
}

type Who = ann | bob | cat
type Step = come(Who) | go(Who) | start(Who) | retire(Who) | timeout(Who) | move(u16)

// Plays any computer turns that are due, as a venue would, and returns their news.
fn Meadow.finish_run(edit self, now: MonotonicTime) -> Text {
  var news: Text = ""
  while @computer_turn() is some(turn) { news += @ride(turn.choose(), now) }
  news
}

// Plants on the numbered square, or pulls up the pole that's there, for whoever's turn it is.
fn Meadow.take_turn(edit self, number: Int, now: MonotonicTime) {
  race = @race else return
  rider = Name(race.rider_to_move() else return)
  square = Square { column: number % field.width, row: number / field.width % field.height }
  move: Move = if race.poles.has(square) { :pull(square) } else { :plant(square) }
  _ = @act(rider, :play(move), 0, now)
  _ = @finish_run(now)
}

fn Meadow.act_if_present(edit self, who: Who, action: Action, now: MonotonicTime) {
  if @line.has_player(who.name) { _ = @act(Name(who.name), action, 7, now) }
}

// The lines that can outgrow 80 columns with three short names.
fn is_long_list(line: Str) -> Bool {
  line.starts_with("Poles") or line.starts_with("Night falls after 60 turns. A dead heat!")
}

test "a race never waits for someone who has gone, and can always be drawn" (steps: List<Step>) {
  var now = Clock.monotonic()
  var meadow = Meadow(now)
  for who in Who.all { _ = meadow.join(Name(who.name)) }
  meadow.act_if_present(:ann, :start(none), now)
  for step in steps {
    now = now + 1m
    match step {
      :come(who) => if not meadow.line.has_player(who.name) { _ = meadow.join(Name(who.name)) }
      :go(who) => _ = meadow.leave(Name(who.name), now)
      :start(who) => meadow.act_if_present(who, :start(none), now)
      :retire(who) => meadow.act_if_present(who, :retire, now)
      :timeout(who) => meadow.act_if_present(who, :timeout, now)
      :move(number) => meadow.take_turn(number, now)
    }

    race = meadow.race else panic("a race was started")
    expect race.is_over() or race.horses.all(horse => meadow.line.has_player(horse.rider))
    expect meadow.look().lines().all(line => line.size <= 80 or is_long_list(line))
  }
}

fn meadow_of(names: [Str], now: MonotonicTime) -> Meadow {
  var meadow = Meadow(now)
  for name in names { _ = meadow.join(Name(name)) }
  meadow
}

test "before the first race and after the last horse has gone, only start does anything" {
  now = Clock.monotonic()
  var meadow = meadow_of(["ann"], now)
  if each(false, true) {
    _ = meadow.act("ann", :start(7), 0, now)
    _ = meadow.act("ann", :retire, 0, now)
  }

  move: Move = :plant(Square { column: 0, row: 0 })
  action: Action = each(:play(move), :preview(move), :retire, :timeout)
  expect meadow.act("ann", action, 0, now + 1h)
    == :to_player("No race is under way. Type start to begin one.\n")
  _ = meadow.join("bob")
  expect meadow.welcome() == "Type start when everyone is here, or to practice alone.\n"
}

test "a timeout that comes too soon says how long is left, rounded up" {
  began = Clock.monotonic()
  var meadow = meadow_of(["ann", "bob"], began)
  _ = meadow.act("ann", :start(7), 0, began)
  (spent, left) = each((0s, 180), (59.5s, 121), (178s, 2))
  expect meadow.act("bob", :timeout, 0, began + spent)
    == :to_player("ann still has {left} seconds.\n")
}

test "a latecomer waits longer than a rider, until one horse is left" {
  began = Clock.monotonic()
  var meadow = meadow_of(["ann", "bob"], began)
  _ = meadow.act("ann", :start(7), 0, began)
  _ = meadow.join("cy")
  expect meadow.act("cy", :timeout, 0, began + 3m) == :to_player("ann still has 720 seconds.\n")
  expect meadow.act("bob", :timeout, 0, began + 3m) == timeout_news("bob", "ann", "bob")
  expect meadow.act("cy", :timeout, 0, began + 6m - 1ms) == :to_player("bob still has 1 second.\n")
  expect meadow.act("cy", :timeout, 0, began + 6m) is :to_everyone(news)
    and news.starts_with("cy calls a timeout on bob.\nbob's horse retires from the race.\n")
}

fn timeout_news(caller: Str, rider: Str, next: Str) -> Reply {
  :to_everyone(
    "{caller} calls a timeout on {rider}.\n{rider}'s horse retires from the race.\n"
      + "Turn 1 of 60: {next} to move.\n"
  )
}

test "a rider who is out waits exactly 15 minutes, even after leaving and coming back" {
  began = Clock.monotonic()
  var meadow = meadow_of(["ann", "bob", "cy"], began)
  _ = meadow.act("ann", :start(7), 0, began)
  _ = meadow.act("cy", :retire, 0, began)
  if each(false, true) {
    _ = meadow.leave("cy", began + 5m)
    _ = meadow.join("cy")
  }

  expect meadow.act("cy", :timeout, 0, began + 15m - each(1s, 1ms))
    == :to_player("ann still has 1 second.\n")
  expect meadow.act("cy", :timeout, 0, began + 15m) == timeout_news("cy", "ann", "bob")
}

test "a watcher's wait shortens as the last rival goes, on the clock that was running" {
  began = Clock.monotonic()
  var meadow = meadow_of(["ann", "bob"], began)
  _ = meadow.act("ann", :start(7), 0, began)
  _ = meadow.join("cy")
  expect meadow.act("cy", :timeout, 0, began + 2m) == :to_player("ann still has 780 seconds.\n")
  _ = meadow.leave("bob", began + 2m)
  expect meadow.act("cy", :timeout, 0, began + 2m) == :to_player("ann still has 60 seconds.\n")
}

// The two characters that the picture in `text` has for a square.
fn mark_in(text: Str, square: Square) -> Text {
  letter = field.row_letter(square.row)
  line = text.lines()
      .first_where(line => line.starts_with("{letter} ") and line.ends_with(" {letter}"))
    else panic("row {letter} isn't drawn")
  line[2 + 2 * square.column..4 + 2 * square.column]
}

// Reads the horses and poles back from what a player is sent, as that player would.
fn expect_shows(text: Str, race: Race) {
  for row in 0..field.height {
    for column in 0..field.width {
      square = Square { column, row }
      numbers = race.horses.filter(horse => horse.square == square).map(horse => horse.number)
      mark = mark_in(text, square)
      match (race.poles.has(square), numbers) {
        (false, []) => expect not mark.bytes.any(byte => byte == '|' or byte.is_digit())
        (false, [only]) => expect mark == "@{only}"
        (false, [first, second]) => expect mark == "{first}{second}"
        (false, [first, ..]) => expect mark == "{first}+"
        (true, []) => expect mark == " |"
        (true, [only]) => expect mark == "|{only}"
        (true, _) => expect mark == "|+"
      }
    }
  }

  ages = text.lines().filter_map(line => line.strip_prefix("Poles, oldest first: "))
  expect ages.flat_map(line => line.words().filter_map(field.parse_square)) == race.poles
}

const six_riders = ["ann", "bob", "cat", "dan", "eve", "fay"]

// These are west of the first hedgerow or in it, where the horses are, so that most of them matter.
type Column = Int where 0 <= it <= 8
type Row = Int where 0 <= it < 15
type Places = List<(Column, Row)> where it.size <= 12

// Plays a race of six, planting on each square or pulling up its pole, and checks what a try, the
// turn itself, a look and a newcomer's welcome say against where the horses and poles really are.
test "players are shown where every horse and pole is" (number: FieldNumber, places: Places) {
  now = Clock.monotonic()
  var meadow = meadow_of(six_riders, now)
  _ = meadow.act("ann", :start(number), 0, now)
  for (column, row) in places {
    square = Square { column, row }
    before = meadow.race else panic("a race was started")
    rider = Name(before.rider_to_move() else break)
    move: Move = if before.poles.has(square) { :pull(square) } else { :plant(square) }
    :to_player(tried) = meadow.act("fay", :preview(move), 0, now) else panic("a try is private")
    :to_everyone(news) = meadow.act(rider, :play(move), 0, now) else {
      expect meadow.act(rider, :play(move), 0, now) == :to_player(tried)
      continue
    }

    after = meadow.race else panic("a race was started")
    view = meadow.look()
    for text in [tried, news, view] { expect_shows(text, after) }
    expect after.is_over() or meadow.welcome().starts_with(view)
    for index, horse in after.horses {
      label = "@{index + 1} {six_riders[index]}"
      from = field.square_name(before.horses[index].square)
      to = field.square_name(horse.square)
      line = news.lines().first_where(line => line.starts_with(label)) else panic("no {label}")
      expect tried.lines().has(line) and view.lines().has("{label} is on {to}.")
      if from == to {
        expect line.starts_with("{label} stays on {to}")
          or line == "{label} spins on the pole at {to}."
      } else {
        expect line.starts_with("{label} swings around ")
          and line.ends_with(" from {from} to {to}.")
      }
    }
  }
}

// Starts a race, and retires every person from it. Returns its riders, in order.
fn Meadow.hold_race(edit self, now: MonotonicTime) -> Text {
  _ = @act("ann", :start(7), 0, now)
  riders = (@race else panic("a race was started")).horses.map(horse => horse.rider).join(" ")
  _ = @finish_run(now)
  for name in @line.people() {
    _ = @act(name, :retire, 0, now)
    _ = @finish_run(now)
  }

  riders
}

test "every person rides, with as many computer riders as fit, and the first goes to the back" {
  now = Clock.monotonic()
  var meadow = meadow_of(["ann"], now)
  _ = meadow.act("ann", :invite("dobbin", :gentle), 0, now)
  _ = meadow.act("ann", :invite("fox", :sly), 0, now)
  for name in ["bob", "cy", "di", "ed"] { _ = meadow.join(Name(name)) }
  expect meadow.hold_race(now) == "ann dobbin bob cy di ed"
  expect meadow.hold_race(now) == "dobbin bob cy di ed ann"
  expect meadow.hold_race(now) == "fox bob cy di ed ann"
  _ = meadow.join("flo")
  expect meadow.hold_race(now) == "bob cy di ed ann flo"

  // Computer riders that are left out keep their places, even at the front of the line.
  for _ in 0..4 { _ = meadow.hold_race(now) }
  expect meadow.hold_race(now) == "flo bob cy di ed ann"
  expect news.roll_call(meadow.line)
    == "Players: dobbin (gentle), fox (sly), bob, cy, di, ed, ann, flo.\n"
}

test "a computer rider is a rival for a watcher's wait, and its move leaves a full clock" {
  began = Clock.monotonic()
  var meadow = meadow_of(["ann"], began)
  _ = meadow.act("ann", :invite("dobbin", :steady), 0, began)
  _ = meadow.act("ann", :start(7), 0, began)
  _ = meadow.join("cy")
  expect meadow.act("cy", :timeout, 0, began + 3m) == :to_player("ann still has 720 seconds.\n")
  if each(false, true) {
    expect meadow.act("cy", :timeout, 0, began + 15m) is :to_everyone(_)
    expect meadow.finish_run(began + 15m)
      .contains("dobbin's horse reaches the hills after 3 turns. dobbin wins!\n")
  } else {
    meadow.take_turn(5, began + 10m)
    expect meadow.act("cy", :timeout, 0, began + 10m) == :to_player("ann still has 900 seconds.\n")
  }
}

test "five steady riders leave the last rider a turn, on any field" (number: FieldNumber) {
  set_time_limit(120s)
  now = Clock.monotonic()
  var meadow = meadow_of([], now)
  for index in 0..5 {
    _ = meadow.act("ann", :invite(Name("s{index}"), :steady), 0, now)
  }

  _ = meadow.join("ann")
  _ = meadow.act("ann", :start(number), 0, now)
  expect meadow.finish_run(now).ends_with("Turn 6 of 60: ann to move.\n")
}

type Guests = List<Style> where it.size <= 5
type FewSteps = List<Step> where it.size <= 12

// Takes a step for people alone, and returns the news if it was for everyone.
fn Meadow.news_of(edit self, step: Step, now: MonotonicTime) -> Text? {
  (name, action): (Text, Action) = match step {
    :come(who) => return if @line.has_player(who.name) { none } else { @join(Name(who.name)) }
    :go(who) => return if @line.person_count() > 1 {
      @leave(Name(who.name), now) + @finish_run(now)
    } else {
      none
    }
    :start(who) => (who.name, :start(none))
    :retire(who) => (who.name, :retire)
    :timeout(who) => (who.name, :timeout)
    :move(number) => {
      square = Square { column: number % field.width, row: number / field.width % field.height }
      (try (try @race).rider_to_move(), :play(:plant(square)))
    }
  }

  if not @line.has_player(name) { return none }
  if @act(Name(name), action, 7, now) is :to_everyone(news) {
    news + @finish_run(now)
  } else {
    none
  }
}

test "in any company a person is next, every turn is told, and a run has one picture" (
  guests: Guests,
  steps: FewSteps,
) {
  set_time_limit(120s)
  var now = Clock.monotonic()
  var meadow = meadow_of(["ann"], now)
  for index, style in guests {
    _ = meadow.act("ann", :invite(Name("c{index}"), style), 0, now)
  }

  _ = meadow.join("bob")
  _ = meadow.act("ann", :start(7), 0, now)
  for step in steps {
    now = now + 15m
    first_turn = if step is :start(_) { 1 } else { meadow.race?.turn_number else 1 }
    news = meadow.news_of(step, now) else continue
    race = meadow.race else panic("a race was started")
    if race.rider_to_move() is some(rider) { expect meadow.line.people().has(Name(rider)) }

    turns = race.turn_number - first_turn
    expect news.count(" plants a pole at ") + news.count(" pulls up the pole at ") == turns

    own_turns = if step is :move(_) { 1 } else { 0 }
    own_pictures = if step is :move(_) | :start(_) { 1 } else { 0 }
    expect news.count("\n   1 2 3 ") == own_pictures + min(turns - own_turns, 1)
  }
}

// A plain model of undo, from the ticket's words. It keeps all that has happened in a race, and
// knows a position only by what `look` showed.
type Event = moved(Text, Text) | took_back(Text) | went_out

fn expected_undo(name: Str, race: Race, events: [Event]) -> Reply {
  if race.has_rider(name) and events.has(:took_back(name)) {
    return :to_player("You have already taken back a move in this race.\n")
  }

  if not race.is_over() and events.last() is some(:moved(rider, view)) and rider == name {
    return :to_everyone("{name} takes back a move.\n{view}")
  }

  :to_player("You have no move to take back.\n")
}

// After the step, if there is one, each of these players types undo.
type Rounds = List<(Step?, List<Who>)> where it.size <= 20

test "undo matches a model that remembers the whole race" (rival: Style?, rounds: Rounds) {
  set_time_limit(120s)
  var now = Clock.monotonic()
  var meadow = meadow_of(["ann", "bob", "cat"], now), events = List<Event>()
  if rival is some(style) { _ = meadow.act("ann", :invite("dobbin", style), 0, now) }
  _ = meadow.act("ann", :start(7), 0, now)
  for (next_step, callers) in rounds {
    now = now + 15m
    step = next_step else Step.move(u16(events.size * 37))
    before = meadow.race else panic("a race was started")
    view = meadow.look()
    if meadow.news_of(step, now) is some(news) {
      if step is :start(_) { events.clear() }
      if step is :move(_) { events.push(:moved(before.rider_to_move() else "", view)) }
      if news.contains(" retires from the race.") { events.push(:went_out) }
      if step is :go(who) and before.is_over() { events.retain(it => it != :took_back(who.name)) }
    }

    for who in callers {
      if not meadow.line.has_player(who.name) { continue }
      expected = expected_undo(who.name, meadow.race else panic("a race was started"), events)
      expect meadow.act(Name(who.name), :undo, 0, now) == expected
      if expected is :to_everyone(news) {
        expect news.ends_with(meadow.look())
        events.push(:took_back(who.name))
      }
    }
  }
}
