// The state that all connections share: the meadows, and what each player has yet to be sent.
// Only a player's own task writes to their socket, so one who reads slowly delays nobody else.
import shared_state { SharedState, Table, Tx, Visitor }
import tasks
import ./command { Action, Name, Seat }
import ./computer { Choice, Turn }
import ./field { FieldNumber }
import ./venue { Delivery, Venue }

pub const max_outbox_size = 64 << 10  // A player who falls further behind is disconnected.
const output_added = tasks.Notify.new()
const run_ended = tasks.Notify.new()
pub const run_began = tasks.Notify.new()

// If `is_last` is set, the connection ends once `text` has been sent.
pub data Outbox { text: Text = "", is_last: Bool = false }

pub shared port Shared = SharedState<State>

pub type State {
  venues: Table<Name, Venue> = Table(),
  outboxes: Table<Seat, Outbox> = Table(),
  runs: Table<Name, ()> = Table(),  // the meadows that have a computer rider to move
}
  // A meadow, and its last race, is kept only while a person is in it.
  claim every name: Name {
    if @venues.get(name) is some(venue) {
      any person: Name { venue.has_person(person) }
    }
  }

  // Every person has an outbox, and nobody else has.
  claim every seat: Seat {
    @outboxes.has(seat) == (@venues.get(seat.meadow) is some(venue) and venue.has_person(seat.name))
  }

  // No computer rider's turn is forgotten.
  claim every name: Name {
    @runs.has(name) == (@venues.get(name) is some(venue) and venue.is_mid_run())
  }

fn State.visit_tables(edit self, edit visitor: Visitor) {
  @venues.visit(edit visitor)
  @outboxes.visit(edit visitor)
  @runs.visit(edit visitor)
}

pub fn new() -> SharedState<State> { shared_state.new(State {}, State.visit_tables) }

// Nothing has changed, or been said, outside this meadow.
spec fn State.is_same_outside(self, before: State, meadow: Name) -> Bool {
  (every other: Name {
    other == meadow or identical(@venues.get(other), before.venues.get(other))
  })
    and every seat: Seat {
      seat.meadow == meadow or @outboxes.get(seat) == before.outboxes.get(seat)
    }
}

pub fn State.join(edit self, edit tx: Tx, seat: Seat) {
  // No two connections hold one seat.
  claim if succeeds { not (old @outboxes).has(seat) and @outboxes.has(seat) }
  claim @is_same_outside(old self, seat.meadow)

  now = Clock.monotonic()
  news = @venues.get_or_insert(seat.meadow, Venue(now)).join(seat.name, now)
  @outboxes.put(seat, Outbox {})
  @tell_everyone(edit tx, seat.meadow, news)
  @tell(edit tx, seat, @venues.at(seat.meadow).welcome())
}

// For a newcomer whose `join` has just come too soon, so the meadow is there.
pub fn State.book_retry(edit self, meadow: Name, delay: Duration) -> Duration {
  @venues.at_to_edit(meadow).book_retry(delay, Clock.monotonic())
}

pub fn State.act(edit self, edit tx: Tx, seat: Seat, action: Action) {
  // The meadow's reply reaches just those whom it's for.
  claim Venue.act.calls.size == 1
  claim every Venue.act(_, name, done, _, _) returned delivery {
    name == seat.name and done == action and @has_delivered(old self, seat.meadow, delivery)
  }

  claim @is_same_outside(old self, seat.meadow)

  fresh_field = FieldNumber(Random.below(field.field_count))
  delivery = @venues.at_to_edit(seat.meadow).act(seat.name, action, fresh_field, Clock.monotonic())
  track_run(edit @runs, edit tx, seat.meadow, delivery)
  @deliver(edit tx, seat.meadow, delivery)
}

pub fn State.leave(edit self, edit tx: Tx, seat: Seat) {
  // Just this seat is freed, and those who remain are told.
  claim every other: Seat {
    @outboxes.has(other) == (other != seat and (old @outboxes).has(other))
  }

  claim every Venue.leave(_, _, _) returned delivery {
    every other: Seat {
      if delivery is :to_everyone(news) and other.meadow == seat.meadow and other != seat {
        @has_told(old self, other, news)
      }
    }
  }

  claim @is_same_outside(old self, seat.meadow)

  // A cleanup that's interrupted runs again, so the player may be gone already.
  if not @outboxes.has(seat) { return }
  @outboxes.remove(seat)

  // The meadow goes first, so that its computer riders don't finish a race that nobody will see.
  people = @venues.at(seat.meadow).people()
  if people.all(name => name == seat.name) {
    @venues.remove(seat.meadow)
    return end_run(edit @runs, edit tx, seat.meadow)
  }

  delivery = @venues.at_to_edit(seat.meadow).leave(seat.name, Clock.monotonic())
  track_run(edit @runs, edit tx, seat.meadow, delivery)
  @deliver(edit tx, seat.meadow, delivery)
}

// Keeps a meadow on the list of runs for as long as its news is held. This isn't part of `deliver`,
// because the state's claims have to be true again before any of its methods is called.
fn track_run(edit runs: Table<Name, ()>, edit tx: Tx, meadow: Name, delivery: Delivery) {
  match (runs.has(meadow), delivery is :held_for_run) {
    (false, true) => begin_run(edit runs, edit tx, meadow)
    (true, false) => end_run(edit runs, edit tx, meadow)
    (false, false) | (true, true) => {}
  }
}

fn begin_run(edit runs: Table<Name, ()>, edit tx: Tx, meadow: Name) {
  runs.put(meadow, ())
  tx.wake_all(run_began)
}

fn end_run(edit runs: Table<Name, ()>, edit tx: Tx, meadow: Name) {
  runs.remove(meadow)
  tx.wake_all(run_end_signal(meadow))
}

pub fn State.meadows_mid_run(self) -> List<Name> { @runs.keys() }

pub fn State.computer_turn(self, meadow: Name) -> Turn? {
  (try @venues.get(meadow)).computer_turn()
}

pub fn State.ride(edit self, edit tx: Tx, meadow: Name, choice: Choice) {
  // The news of a run reaches everyone in its meadow.
  claim every Venue.ride(_, _, _) returned delivery { @has_delivered(old self, meadow, delivery) }
  claim @is_same_outside(old self, meadow)

  // While the rider was thinking, its people may have gone, and others taken the meadow's name.
  if @computer_turn(meadow) != choice.turn { return }
  delivery = @venues.at_to_edit(meadow).ride(choice, Clock.monotonic())
  track_run(edit @runs, edit tx, meadow, delivery)
  @deliver(edit tx, meadow, delivery)
}

pub fn State.is_mid_run(self, meadow: Name) -> Bool { @runs.has(meadow) }

pub fn run_end_signal(meadow: Name) -> tasks.Notify { run_ended.derive_from_text(meadow) }

// This is woken whenever the player's outbox gains something.
pub fn output_signal(seat: Seat) -> tasks.Notify {
  output_added.derive_from_text("{seat.meadow} {seat.name}")
}

pub fn State.has_output(self, seat: Seat) -> Bool { not @outboxes.at(seat).text.is_empty() }

pub fn State.take_output(edit self, seat: Seat) -> Outbox {
  // News is handed over once, and only to its own player.
  claim (old @outboxes).get(seat) == result and @outboxes.get(seat) == Outbox {}
  claim every other: Seat {
    other == seat or @outboxes.get(other) == (old @outboxes).get(other)
  }

  replace(edit @outboxes.at_to_edit(seat), Outbox {})
}

// `text` has been added whole, after the earlier news, unless its player is too far behind. Then
// the connection is marked to end, so that nobody carries on with a gap in their news.
spec fn Outbox.has_added(self, before: Outbox, text: Str) -> Bool {
  if before.is_last { return self == before }
  if before.text.size + text.size > 65_536 { return @is_last }
  @text == before.text + text and not @is_last
}

spec fn State.has_told(self, before: State, seat: Seat, text: Str) -> Bool {
  earlier = before.outboxes.get(seat) else return not @outboxes.has(seat)
  @outboxes.get(seat) is some(outbox) and outbox.has_added(earlier, text)
}

// Just those whom it's for have been told.
spec fn State.has_delivered(self, before: State, meadow: Name, delivery: Delivery) -> Bool {
  every seat: Seat {
    match delivery {
      :to_player(name, text) if seat == Seat { meadow, name } => @has_told(before, seat, text)
      :to_everyone(text) if seat.meadow == meadow => @has_told(before, seat, text)
      else => @outboxes.get(seat) == before.outboxes.get(seat)
    }
  }
}

fn State.deliver(edit self, edit tx: Tx, meadow: Name, delivery: Delivery) {
  claim identical(@venues, old @venues) and identical(@runs, old @runs)
  claim @has_delivered(old self, meadow, delivery)

  match delivery {
    :to_player(name, text) => @tell(edit tx, Seat { meadow, name }, text)
    :to_everyone(text) => @tell_everyone(edit tx, meadow, text)
    :held_for_run => {}
  }
}

fn State.tell(edit self, edit tx: Tx, seat: Seat, text: Str) {
  claim identical(@venues, old @venues)
  claim @has_told(old self, seat, text)
  claim every other: Seat {
    other == seat or @outboxes.get(other) == (old @outboxes).get(other)
  }

  edit outbox = @outboxes.at_to_edit(seat)
  if outbox.is_last { return }
  outbox.is_last = outbox.text.size + text.size > max_outbox_size
  outbox.text.add(if outbox.is_last { "You have fallen too far behind. Goodbye.\n" } else { text })
  tx.wake_all(output_signal(seat))
}

fn State.tell_everyone(edit self, edit tx: Tx, meadow: Name, text: Str) {
  claim identical(@venues, old @venues)
  claim every seat: Seat {
    if seat.meadow == meadow {
      @has_told(old self, seat, text)
    } else {
      @outboxes.get(seat) == (old @outboxes).get(seat)
    }
  }

  people = @venues.at(meadow).people()
  for index, name in people {
    invariant every seat: Seat {
      if seat.meadow == meadow and people[..index].has(seat.name) {
        @has_told(old self, seat, text)
      } else {
        @outboxes.get(seat) == (old @outboxes).get(seat)
      }
    }

    @tell(edit tx, Seat { meadow, name }, text)
  }
}
