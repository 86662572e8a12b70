// The helpers that the tests of each part share, and a test of all the parts together.
import ./helpers { Who, numbered_move }

// A move is made by whoever's turn it is.
type Step = come(Who) | go(Who) | start(Who) | retire(Who) | timeout(Who) | move(u16)

fn meadow_of(names: [Str], now: MonotonicTime) -> Meadow {
  var meadow = Meadow(now)
  for name in names { _ = meadow.join(Name(name)) }
  meadow
}

// Plays any computer turns that are due, as a venue would, and returns their news.
fn Meadow.finish_run(edit self, now: MonotonicTime) -> Text {
  var news: Text = ""
  while @computer_turn() is some(turn) { news += @ride(turn.choose(), now) }
  news
}

// Plants on the numbered square, or pulls up the pole that's there, for whoever's turn it is.
fn Meadow.take_turn(edit self, number: Int, now: MonotonicTime) {
  race = @race else return
  rider = Name(race.rider_to_move() else return)
  _ = @act(rider, :play(numbered_move(number, race.poles)), 0, now)
  _ = @finish_run(now)
}

fn Meadow.act_if_present(edit self, who: Who, action: Action, now: MonotonicTime) {
  if @line.has_player(who.name) { _ = @act(Name(who.name), action, 7, now) }
}

// Takes a step for people alone, and returns the news if it was for everyone.
fn Meadow.news_of(edit self, step: Step, now: MonotonicTime) -> Text? {
  (name, action): (Text, Action) = match step {
    :come(who) => return if @line.has_player(who.name) { none } else { @join(Name(who.name)) }
    :go(who) => return if @line.person_count() > 1 {
      @leave(Name(who.name), now) + @finish_run(now)
    } else {
      none
    }
    :start(who) => (who.name, :start(none))
    :retire(who) => (who.name, :retire)
    :timeout(who) => (who.name, :timeout)
    :move(number) => (try (try @race).rider_to_move(), :play(numbered_move(number)))
  }

  if not @line.has_player(name) { return none }
  if @act(Name(name), action, 7, now) is :to_everyone(news) {
    news + @finish_run(now)
  } else {
    none
  }
}

// The lines that can outgrow 80 columns with three short names.
fn is_long_list(line: Str) -> Bool {
  line.starts_with("Poles") or line.starts_with("Night falls after 60 turns. A dead heat!")
}

test "a race never waits for someone who has gone, and can always be drawn" (steps: List<Step>) {
  var now = Clock.monotonic()
  var meadow = Meadow(now)
  for who in Who.all { _ = meadow.join(Name(who.name)) }
  meadow.act_if_present(:ann, :start(none), now)
  for step in steps {
    now = now + 1m
    match step {
      :come(who) => if not meadow.line.has_player(who.name) { _ = meadow.join(Name(who.name)) }
      :go(who) => _ = meadow.leave(Name(who.name), now)
      :start(who) => meadow.act_if_present(who, :start(none), now)
      :retire(who) => meadow.act_if_present(who, :retire, now)
      :timeout(who) => meadow.act_if_present(who, :timeout, now)
      :move(number) => meadow.take_turn(number, now)
    }

    race = meadow.race else panic("a race was started")
    expect race.is_over() or race.horses.all(horse => meadow.line.has_player(horse.rider))
    expect meadow.look().lines().all(line => line.size <= 80 or is_long_list(line))
  }
}
