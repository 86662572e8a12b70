// The turns of computer riders. An unbroken series of them is called a run.
part of meadow

// A run of computer turns is under way. Until `ride` has ended it, nobody may come, go or act.
pub fn Meadow.is_mid_run(self) -> Bool {
  // Otherwise a race that's under way has a person to move.
  claim result
    == (@race is some(race)
      and race.rider_to_move() is some(rider)
      and not any player in @line.players { player.name == rider and player.is_person() })

  @style_to_move() is not none
}

// Returns none unless it's a computer rider's turn.
fn Meadow.style_to_move(self) -> Style? { @line.style_of(try (try @race).rider_to_move()) }

// Some person who is still racing has yet to make a move.
spec fn Meadow.owes_a_first_move(self) -> Bool {
  @race is some(race) and any name: Name {
    @line.has_person(name) and race.has_rider(name) and not @movers.has(name)
  }
}

// What the computer rider that's to move has to think about.
pub fn Meadow.computer_turn(self) -> Turn? {
  claim (result is not none) == @is_mid_run()
  claim if result is some(turn) {
    identical(@race, some(turn.race)) and any player in @line.players {
      turn.race.rider_to_move() == player.name and player.style == turn.style
    }
  }

  claim if result is some(turn) { turn.must_go_on == @owes_a_first_move() }

  race = try @race
  style = try @style_to_move()
  must_go_on = @line.people().any(name => race.has_rider(name) and not @movers.has(name))
  Turn { race, style, must_go_on }
}

// Plays one computer turn, and returns the news. Only the last turn of a run is reported in full,
// so that the rest doesn't scroll away or fill an outbox.
pub fn Meadow.ride(edit self, choice: Choice, now: MonotonicTime) -> Text {
  proved require @computer_turn() == choice.turn
  claim never panics

  // It's a turn like a person's, and brings nightfall nearer, so a run has to end.
  claim @race is some(race)
    and identical(race, choice.turn.race.position_after(choice.move))
    and race.turn_number == choice.turn.race.turn_number + 1
    and every anyone: Text { race.has_rider(anyone) == choice.turn.race.has_rider(anyone) }

  // No computer rider ends a race before my first move, if it considers any move that wouldn't.
  claim if (old self).owes_a_first_move()
      and computer.can_go_on(choice.turn.race, choice.turn.style) {
    @is_racing()
  }

  // However long computer riders took, the next rider has a full clock. An undo still goes back to
  // the latest move that a person made.
  claim identical(self, Meadow { ..old self, race: @race, turn_began: now })

  rider = choice.turn.race.rider_to_move() else panic("a turn is of a race that's under way")
  (race, strides) = choice.turn.race.after_move(rider, choice.move) catch _ {
    panic("a computer rider's move is always legal")
  }

  @race = race
  @turn_began = now
  if not @is_mid_run() { return news.full_turn(rider, choice.move, race, strides) }
  news.brief_turn(rider, choice.move, race, strides)
}
