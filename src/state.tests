test "leaving twice, as an interrupted cleanup does, is the same as leaving once" {
  var state = State {}, tx = Tx.for_test()
  ann = Seat { meadow: "glen", name: "ann" }
  bob = Seat { meadow: "glen", name: "bob" }
  for seat in [ann, bob] { state.join(edit tx, seat) }
  _ = state.take_output(bob)

  for _ in 0..2 { state.leave(edit tx, ann) }
  expect state.take_output(bob).text == "ann has left.\n"

  for _ in 0..2 { state.leave(edit tx, bob) }
  expect state.meadows.is_empty() and state.outboxes.is_empty()
}
