test "five steady riders leave the last rider a turn, on any field" (number: FieldNumber) {
  set_time_limit(120s)
  now = Clock.monotonic()
  var meadow = meadow_of([], now)
  for index in 0..5 {
    _ = meadow.act("ann", :invite(Name("s{index}"), :steady), 0, now)
  }

  _ = meadow.join("ann")
  _ = meadow.act("ann", :start(number), 0, now)
  expect meadow.finish_run(now).ends_with("Turn 6 of 60: ann to move.\n")
}

type Guests = List<Style> where it.size <= 5
type FewSteps = List<Step> where it.size <= 12

test "in any company a person is next, every turn is told, and a run has one picture" (
  guests: Guests,
  steps: FewSteps,
) {
  set_time_limit(120s)
  var now = Clock.monotonic()
  var meadow = meadow_of(["ann"], now)
  for index, style in guests {
    _ = meadow.act("ann", :invite(Name("c{index}"), style), 0, now)
  }

  _ = meadow.join("bob")
  _ = meadow.act("ann", :start(7), 0, now)
  for step in steps {
    now = now + 15m
    first_turn = if step is :start(_) { 1 } else { meadow.race?.turn_number else 1 }
    news = meadow.news_of(step, now) else continue
    race = meadow.race else panic("a race was started")
    if race.rider_to_move() is some(rider) { expect meadow.line.people().has(Name(rider)) }

    turns = race.turn_number - first_turn
    expect news.count(" plants a pole at ") + news.count(" pulls up the pole at ") == turns

    own_turns = if step is :move(_) { 1 } else { 0 }
    own_pictures = if step is :move(_) | :start(_) { 1 } else { 0 }
    expect news.count("\n   1 2 3 ") == own_pictures + min(turns - own_turns, 1)
  }
}
