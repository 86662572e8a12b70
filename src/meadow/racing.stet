// What people do in a race: start it, move, try a move, look and retire.
part of meadow

// This race has begun, with a fresh clock. Nobody has moved in it, and everyone has an undo again.
// Its first rider has gone to the back of the line for the next.
spec fn Meadow.has_started(self, before: Meadow, race: Race, now: MonotonicTime) -> Bool {
  identical(@race, some(race))
    and @turn_began == now
    and @moved_from is none
    and @undo_users.is_empty()
    and @movers.is_empty()
    and any place, first in before.line.players {
      race.rider_to_move() == first.name
        and @line.players == before.line.players.without(place) + [first]
    }
}

fn Meadow.start(edit self, name: Name, number: FieldNumber, now: MonotonicTime) -> Text
    fails Refusal {
  // Nobody can escape a losing race by starting another.
  if @is_racing() { fail Refusal.race_under_way }

  riders = @line.next_riders()
  race = Race(field.generate(number), riders)
  text = news.start(name, number, race)
  @race = race
  @turn_began = now
  @moved_from = none
  @undo_users.clear()
  @movers.clear()

  // Moving first is an advantage, so it goes to each rider in turn.
  @line.send_to_back(riders[0])
  text
}

// The move was one turn of the race, and `text` is the news of that very turn. The clock has
// restarted, this person counts as having moved, and an undo would go back to where they moved
// from.
spec fn Meadow.has_played(
  self,
  before: Meadow,
  name: Name,
  move: Move,
  now: MonotonicTime,
  text: Str,
) -> Bool {
  race = before.race else return false
  (after, strides) = race.after_move(name, move) catch _ { return false }
  identical(@race, some(after))
    and text == news.full_turn(name, move, after, strides)
    and @turn_began == now
    and @movers == before.movers + [name]
    and identical(@moved_from, before.race)
    and @undo_users == before.undo_users
    and @line.players == before.line.players
}

fn Meadow.play(edit self, name: Name, move: Move, now: MonotonicTime) -> Text fails Refusal {
  proved require not @is_mid_run()

  edit race = @race else fail Refusal.no_race_yet
  before = copy race
  strides = race.play(name, move)
  @moved_from = before
  @movers.push(name)
  @turn_began = now
  news.full_turn(name, move, race, strides)
}

// Arcs are hard to judge by eye, so anyone may try a move at any time, on a copy of the race.
fn Meadow.preview(self, move: Move) -> Text fails Refusal {
  race = @race else fail Refusal.no_race_yet
  (trial, strides) = race.after_move(race.rider_to_move() else fail Refusal.race_over, move)
  news.preview(trial, strides)
}

fn Meadow.look(self) -> Text fails Refusal { news.overview(@race else fail Refusal.no_race_yet) }

// The rider's horse has left the race, no earlier move can be taken back, and the clock has
// restarted only if it was their turn.
spec fn Meadow.has_put_out(self, before: Meadow, rider: Str, now: MonotonicTime) -> Bool {
  race = before.race else return false
  race.after_retiring(rider) returns after
    and @race is some(latest)
    and identical(latest, after)
    and @moved_from is none
    and @turn_began == if race.rider_to_move() == rider { now } else { before.turn_began }
}

// The rider is out, and nothing else has changed. They keep their place in the line.
spec fn Meadow.has_retired(self, before: Meadow, rider: Str, now: MonotonicTime) -> Bool {
  @has_put_out(before, rider, now)
    and @line.players == before.line.players
    and @undo_users == before.undo_users
    and @movers == before.movers
}

fn Meadow.retire(edit self, name: Str, now: MonotonicTime) -> Text fails Refusal {
  edit race = @race else fail Refusal.no_race_yet
  was_to_move = race.rider_to_move() == name
  race.retire(name)
  @moved_from = none
  if was_to_move { @turn_began = now }
  news.retirement(name, race)
}
