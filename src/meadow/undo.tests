import ../helpers { Who }

// A plain model of the undo that players are promised. It keeps all that has happened in a race,
// and knows a position only by what `look` showed.
type Event = moved(Text, Text) | took_back(Text) | went_out

fn expected_undo(name: Str, race: Race, events: [Event]) -> Reply {
  if race.has_rider(name) and events.has(:took_back(name)) {
    return :to_player("You have already taken back a move in this race.\n")
  }

  if not race.is_over() and events.last() is some(:moved(rider, view)) and rider == name {
    return :to_everyone("{name} takes back a move.\n{view}")
  }

  :to_player("You have no move to take back.\n")
}

// After the step, if there is one, each of these players types undo.
type Rounds = List<(Step?, List<Who>)> where it.size <= 20

test "undo matches a model that remembers the whole race" (rival: Style?, rounds: Rounds) {
  set_time_limit(120s)
  var now = Clock.monotonic()
  var meadow = meadow_of(["ann", "bob", "cat"], now), events = List<Event>()
  if rival is some(style) { _ = meadow.act("ann", :invite("dobbin", style), 0, now) }
  _ = meadow.act("ann", :start(7), 0, now)
  for (next_step, callers) in rounds {
    now = now + 15m
    step = next_step else Step.move(u16(events.size * 37))
    before = meadow.race else panic("a race was started")
    view = meadow.look()
    if meadow.news_of(step, now) is some(news) {
      if step is :start(_) { events.clear() }
      if step is :move(_) { events.push(:moved(before.rider_to_move() else "", view)) }
      if news.contains(" retires from the race.") { events.push(:went_out) }
      if step is :go(who) and before.is_over() { events.retain(it => it != :took_back(who.name)) }
    }

    for who in callers {
      if not meadow.line.has_player(who.name) { continue }
      expected = expected_undo(who.name, meadow.race else panic("a race was started"), events)
      expect meadow.act(Name(who.name), :undo, 0, now) == expected
      if expected is :to_everyone(news) {
        expect news.ends_with(meadow.look())
        events.push(:took_back(who.name))
      }
    }
  }
}
