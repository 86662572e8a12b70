test "leaving twice, as an interrupted cleanup does, is the same as leaving once" {
  var state = State {}, tx = Tx.for_test()
  ann = Seat { meadow: "glen", name: "ann" }
  bob = Seat { meadow: "glen", name: "bob" }
  for seat in [ann, bob] { state.join(edit tx, seat) }
  _ = state.take_output(bob)

  for _ in 0..2 { state.leave(edit tx, ann) }
  expect state.take_output(bob).text == "ann has left.\n"

  for _ in 0..2 { state.leave(edit tx, bob) }
  expect state.venues.is_empty() and state.outboxes.is_empty()
}

fn seat_of(name: Name) -> Seat { Seat { meadow: "glen", name } }

// Has ann start a race against dobbin on this field, and retire.
fn State.leave_it_to_dobbin(edit self, edit tx: Tx, number: FieldNumber) {
  @join(edit tx, seat_of("ann"))
  for action in [Action.invite("dobbin", :steady), :start(number), :retire] {
    @act(edit tx, seat_of("ann"), action)
  }
}

fn State.think(self) -> Choice {
  (@computer_turn("glen") else panic("there's no run")).choose()
}

test "a run ends with its last person, and a late choice isn't played in the next meadow" {
  var state = State {}, tx = Tx.for_test()
  state.leave_it_to_dobbin(edit tx, 7)
  choice = state.think()
  state.leave(edit tx, seat_of("ann"))
  state.ride(edit tx, "glen", choice)
  expect state.venues.is_empty() and state.outboxes.is_empty() and state.runs.is_empty()

  state.leave_it_to_dobbin(edit tx, 8)
  turn = state.computer_turn("glen")
  state.ride(edit tx, "glen", choice)
  expect state.computer_turn("glen") == turn
}
