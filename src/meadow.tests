import ./geometry { Square }

test "the clock runs out at exactly three minutes, whoever else leaves meanwhile" {
  began = Clock.monotonic()
  var meadow = Meadow(began)
  for name in ["ann", "bob", "cat"] { _ = meadow.join(Name(name)) }
  _ = meadow.act("ann", :start(7), 0, began)
  _ = meadow.leave("cat", began + 2m)
  expect meadow.act("bob", :timeout, 0, began + 3m - 1ms) == :to_player("ann still has 1 second.\n")
  expect meadow.act("bob", :timeout, 0, began + 3m) is :to_everyone(_)
}

type Who = ann | bob | cat
type Step = come(Who) | go(Who) | start(Who) | retire(Who) | timeout(Who) | move(u16)

// Plants on the numbered square, or pulls up the pole that's there, for whoever's turn it is.
fn Meadow.take_turn(edit self, number: Int, now: MonotonicTime) {
  race = @race else return
  rider = Name(race.rider_to_move() else return)
  square = Square { column: number % field.width, row: number / field.width % field.height }
  move: Move = if race.poles.has(square) { :pull(square) } else { :plant(square) }
  _ = @act(rider, :play(move), 0, now)
}

fn Meadow.act_if_present(edit self, who: Who, action: Action, now: MonotonicTime) {
  if @players.has(Name(who.name)) { _ = @act(Name(who.name), action, 7, now) }
}

test "a race never waits for someone who has gone, and can always be drawn" (steps: List<Step>) {
  var now = Clock.monotonic()
  var meadow = Meadow(now)
  for who in Who.all { _ = meadow.join(Name(who.name)) }
  meadow.act_if_present(:ann, :start(none), now)
  for step in steps {
    now = now + 1m
    match step {
      :come(who) => if not meadow.players.has(Name(who.name)) { _ = meadow.join(Name(who.name)) }
      :go(who) => _ = meadow.leave(Name(who.name), now)
      :start(who) => meadow.act_if_present(who, :start(none), now)
      :retire(who) => meadow.act_if_present(who, :retire, now)
      :timeout(who) => meadow.act_if_present(who, :timeout, now)
      :move(number) => meadow.take_turn(number, now)
    }

    race = meadow.race else panic("a race was started")
    expect race.is_over() or race.horses.all(horse => meadow.players.has(Name(horse.rider)))
    expect meadow.look().lines().all(line => line.size <= 80 or line.starts_with("Poles"))
  }
}
