fn timeout_news(caller: Str, rider: Str, next: Str) -> Reply {
  :to_everyone(
    "{caller} calls a timeout on {rider}.\n{rider}'s horse retires from the race.\n"
      + "Turn 1 of 60: {next} to move.\n"
  )
}

test "the clock runs out at exactly three minutes, whoever else leaves meanwhile" {
  began = Clock.monotonic()
  var meadow = Meadow(began)
  for name in ["ann", "bob", "cat"] { _ = meadow.join(Name(name)) }
  _ = meadow.act("ann", :start(7), 0, began)
  _ = meadow.leave("cat", began + 2m)
  expect meadow.act("bob", :timeout, 0, began + 3m - 1ms) == :to_player("ann still has 1 second.\n")
  expect meadow.act("bob", :timeout, 0, began + 3m) is :to_everyone(_)
}

test "a timeout that comes too soon says how long is left, rounded up" {
  began = Clock.monotonic()
  var meadow = meadow_of(["ann", "bob"], began)
  _ = meadow.act("ann", :start(7), 0, began)
  (spent, left) = each((0s, 180), (59.5s, 121), (178s, 2))
  expect meadow.act("bob", :timeout, 0, began + spent)
    == :to_player("ann still has {left} seconds.\n")
}

test "a latecomer waits longer than a rider, until one horse is left" {
  began = Clock.monotonic()
  var meadow = meadow_of(["ann", "bob"], began)
  _ = meadow.act("ann", :start(7), 0, began)
  _ = meadow.join("cy")
  expect meadow.act("cy", :timeout, 0, began + 3m) == :to_player("ann still has 720 seconds.\n")
  expect meadow.act("bob", :timeout, 0, began + 3m) == timeout_news("bob", "ann", "bob")
  expect meadow.act("cy", :timeout, 0, began + 6m - 1ms) == :to_player("bob still has 1 second.\n")
  expect meadow.act("cy", :timeout, 0, began + 6m) is :to_everyone(news)
    and news.starts_with("cy calls a timeout on bob.\nbob's horse retires from the race.\n")
}

test "a rider who is out waits exactly 15 minutes, even after leaving and coming back" {
  began = Clock.monotonic()
  var meadow = meadow_of(["ann", "bob", "cy"], began)
  _ = meadow.act("ann", :start(7), 0, began)
  _ = meadow.act("cy", :retire, 0, began)
  if each(false, true) {
    _ = meadow.leave("cy", began + 5m)
    _ = meadow.join("cy")
  }

  expect meadow.act("cy", :timeout, 0, began + 15m - each(1s, 1ms))
    == :to_player("ann still has 1 second.\n")
  expect meadow.act("cy", :timeout, 0, began + 15m) == timeout_news("cy", "ann", "bob")
}

test "a watcher's wait shortens as the last rival goes, on the clock that was running" {
  began = Clock.monotonic()
  var meadow = meadow_of(["ann", "bob"], began)
  _ = meadow.act("ann", :start(7), 0, began)
  _ = meadow.join("cy")
  expect meadow.act("cy", :timeout, 0, began + 2m) == :to_player("ann still has 780 seconds.\n")
  _ = meadow.leave("bob", began + 2m)
  expect meadow.act("cy", :timeout, 0, began + 2m) == :to_player("ann still has 60 seconds.\n")
}

test "a computer rider is a rival for a watcher's wait, and its move leaves a full clock" {
  began = Clock.monotonic()
  var meadow = meadow_of(["ann"], began)
  _ = meadow.act("ann", :invite("dobbin", :steady), 0, began)
  _ = meadow.act("ann", :start(7), 0, began)
  _ = meadow.join("cy")
  expect meadow.act("cy", :timeout, 0, began + 3m) == :to_player("ann still has 720 seconds.\n")
  if each(false, true) {
    expect meadow.act("cy", :timeout, 0, began + 15m) is :to_everyone(_)
    expect meadow.finish_run(began + 15m)
      .contains("dobbin's horse reaches the hills after 3 turns. dobbin wins!\n")
  } else {
    meadow.take_turn(5, began + 10m)
    expect meadow.act("cy", :timeout, 0, began + 10m) == :to_player("ann still has 900 seconds.\n")
  }
}
