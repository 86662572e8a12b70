// The state that all connections share: the meadows, and what each player has yet to be sent.
// Only a player's own task writes to their socket, so one who reads slowly delays nobody else.
import shared_state { SharedState, Table, Tx, Visitor }
import tasks
import ./command { Action, Name, Seat }
import ./field { FieldNumber }
import ./meadow { Meadow }

pub const max_outbox_size = 64 << 10  // A player who falls further behind is disconnected.
const output_added = tasks.Notify.new()

// If `is_last` is set, the connection ends once `text` has been sent.
pub data Outbox { text: Text = "", is_last: Bool = false }

pub shared port Shared = SharedState<State>

pub type State { meadows: Table<Text, Meadow> = Table(), outboxes: Table<Seat, Outbox> = Table() }

fn State.visit_tables(edit self, edit visitor: Visitor) {
  @meadows.visit(edit visitor)
  @outboxes.visit(edit visitor)
}

pub fn new() -> SharedState<State> { shared_state.new(State {}, State.visit_tables) }

pub fn State.join(edit self, edit tx: Tx, seat: Seat) {
  news = @meadows.get_or_insert(seat.meadow, Meadow(Clock.monotonic())).join(seat.name)
  @outboxes.put(seat, Outbox {})
  @tell_everyone(edit tx, seat.meadow, news)
  @tell(edit tx, seat, @meadows.at(seat.meadow).welcome())
}

pub fn State.act(edit self, edit tx: Tx, seat: Seat, action: Action) {
  fresh_field = FieldNumber(Random.below(field.field_count))
  match @meadows.at_to_edit(seat.meadow).act(seat.name, action, fresh_field, Clock.monotonic()) {
    :to_player(text) => @tell(edit tx, seat, text)
    :to_everyone(text) => @tell_everyone(edit tx, seat.meadow, text)
  }
}

pub fn State.leave(edit self, edit tx: Tx, seat: Seat) {
  // A cleanup that's interrupted runs again, so the player may be gone already.
  if not @outboxes.has(seat) { return }
  @outboxes.remove(seat)
  news = @meadows.at_to_edit(seat.meadow).leave(seat.name, Clock.monotonic())
  @tell_everyone(edit tx, seat.meadow, news)
  if @meadows.at(seat.meadow).players.is_empty() { @meadows.remove(seat.meadow) }
}

// This is woken whenever the player's outbox gains something.
pub fn output_signal(seat: Seat) -> tasks.Notify {
  output_added.derive_from_text("{seat.meadow} {seat.name}")
}

pub fn State.has_output(self, seat: Seat) -> Bool { not @outboxes.at(seat).text.is_empty() }

pub fn State.take_output(edit self, seat: Seat) -> Outbox {
  replace(edit @outboxes.at_to_edit(seat), Outbox {})
}

fn State.tell(edit self, edit tx: Tx, seat: Seat, text: Str) {
  edit outbox = @outboxes.at_to_edit(seat)
  if outbox.is_last { return }
  outbox.is_last = outbox.text.size + text.size > max_outbox_size
  outbox.text.add(if outbox.is_last { "You have fallen too far behind. Goodbye.\n" } else { text })
  tx.wake_all(output_signal(seat))
}

fn State.tell_everyone(edit self, edit tx: Tx, meadow: Name, text: Str) {
  for name in copy @meadows.at(meadow).players { @tell(edit tx, Seat { meadow, name }, text) }
}
