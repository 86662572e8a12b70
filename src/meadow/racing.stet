// What people do in a race: start it, move, try a move, look and retire.
part of meadow

fn Meadow.start(edit self, name: Name, number: FieldNumber, now: MonotonicTime) -> Text
    fails Refusal {
  // Nobody can escape a losing race by starting another.
  claim if old @race is some(before) and not before.is_over() { identical(self, old self) }

  if @is_racing() { fail Refusal.race_under_way }

  riders = @line.next_riders()
  race = Race(field.generate(number), riders)
  text = news.start(name, number, race)
  @race = race
  @turn_began = now
  @moved_from = none
  @undo_users.clear()
  @movers.clear()

  // Moving first is an advantage, so it goes to each rider in turn.
  @line.send_to_back(riders[0])
  text
}

fn Meadow.play(edit self, name: Name, move: Move, now: MonotonicTime) -> Text fails Refusal {
  proved require not @is_mid_run()

  edit race = @race else fail Refusal.no_race_yet
  before = copy race
  strides = race.play(name, move)
  @moved_from = before
  @movers.push(name)
  @turn_began = now
  news.full_turn(name, move, race, strides)
}

// Arcs are hard to judge by eye, so anyone may try a move at any time, on a copy of the race.
fn Meadow.preview(self, move: Move) -> Text fails Refusal {
  race = @race else fail Refusal.no_race_yet
  (trial, strides) = race.after_move(race.rider_to_move() else fail Refusal.race_over, move)
  news.preview(trial, strides)
}

fn Meadow.look(self) -> Text fails Refusal { news.overview(@race else fail Refusal.no_race_yet) }

// The rider's horse has left the race, no earlier move can be taken back, and the clock has
// restarted only if it was their turn.
spec fn Meadow.has_retired(self, before: Meadow, rider: Str, now: MonotonicTime) -> Bool {
  race = before.race else return false
  race.after_retiring(rider) returns after
    and @race is some(latest)
    and identical(latest, after)
    and @moved_from is none
    and @turn_began == if race.rider_to_move() == rider { now } else { before.turn_began }
}

fn Meadow.retire(edit self, name: Str, now: MonotonicTime) -> Text fails Refusal {
  edit race = @race else fail Refusal.no_race_yet
  was_to_move = race.rider_to_move() == name
  race.retire(name)
  @moved_from = none
  if was_to_move { @turn_began = now }
  news.retirement(name, race)
}
