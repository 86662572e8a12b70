import ./helpers { at }

test "leaving twice, as an interrupted cleanup does, is the same as leaving once" {
  var state = State {}, tx = Tx.for_test()
  ann = Seat { meadow: "glen", name: "ann" }
  bob = Seat { meadow: "glen", name: "bob" }
  for seat in [ann, bob] { state.join(edit tx, seat) }
  _ = state.take_output(bob)

  for _ in 0..2 { state.leave(edit tx, ann) }
  expect state.take_output(bob).text == "ann has left.\n"

  for _ in 0..2 { state.leave(edit tx, bob) }
  expect state.venues.is_empty() and state.outboxes.is_empty()
}

fn seat_of(name: Name) -> Seat { Seat { meadow: "glen", name } }

// Has ann start a race against dobbin on this field, and retire.
fn State.leave_it_to_dobbin(edit self, edit tx: Tx, number: FieldNumber) {
  @join(edit tx, seat_of("ann"))
  for action in [Action.invite("dobbin", :steady), :start(number), :retire] {
    @act(edit tx, seat_of("ann"), action)
  }
}

fn State.think(self) -> Choice {
  (@computer_turn("glen") else panic("there's no run")).choose()
}

test "a run ends with its last person, and a late choice isn't played in the next meadow" {
  var state = State {}, tx = Tx.for_test()
  state.leave_it_to_dobbin(edit tx, 7)
  choice = state.think()
  state.leave(edit tx, seat_of("ann"))
  state.ride(edit tx, "glen", choice)
  expect state.venues.is_empty() and state.outboxes.is_empty() and state.runs.is_empty()

  state.leave_it_to_dobbin(edit tx, 8)
  turn = state.computer_turn("glen")
  state.ride(edit tx, "glen", choice)
  expect state.computer_turn("glen") == turn
}

type SeatNumber = Int where 0 <= it < 6  // 0 is the reader.
type Nuisance = come | go | invite | dismiss | start | retire | move | undo | timeout
type Attempt = (SeatNumber, Nuisance)
type Flood = List<Attempt> where it.size <= 8
type Pause = Int where 0 <= it <= 2000  // in microseconds

fn long_seat(who: SeatNumber) -> Seat { seat_of(Name("{who}".repeat(16))) }

// Whatever is refused or has to wait is just tried again in the flood's next round.
fn State.attempt(edit self, edit tx: Tx, who: SeatNumber, nuisance: Nuisance, round: Int) {
  seat = long_seat(who)
  if @outboxes.has(seat) == (nuisance is :come) { return }
  pole = at("o33")
  guest = Name("c{who}".repeat(8))
  action: Action = match nuisance {
    :come => return @join(edit tx, seat) catch _ {}
    :go => return if who != 0 { @leave(edit tx, seat) }
    :invite => :invite(guest, :gentle)
    :dismiss => :dismiss(guest)
    :start => :start(4)
    :retire => :retire
    :move => :play(if round % 2 == 0 { :plant(pole) } else { :pull(pole) })
    :undo => :undo
    :timeout => :timeout
  }

  @act(edit tx, seat, action) catch _ {}
}

// No network holds any of the reader's news, so her task takes more only when she has read the
// last.
fn expect_reader_outlasts(flood: [Attempt], pause: Duration) {
  var state = State {}, tx = Tx.for_test()
  for who in 0..4 { state.join(edit tx, long_seat(who)) }
  var read_at = Clock.monotonic()
  for round in 0..700 {
    for (who, nuisance) in flood {
      if Clock.monotonic() >= read_at {
        read_at = Clock.monotonic() + 8us * state.take_output(long_seat(0)).text.size
      } else if who == 0 {
        continue
      }

      state.attempt(edit tx, who, nuisance, round)
      while state.computer_turn("glen") is some(turn) { state.ride(edit tx, "glen", turn.choose()) }
      expect not state.outboxes.at(long_seat(0)).is_last
      for other in 1..6 {
        if state.outboxes.has(long_seat(other)) { _ = state.take_output(long_seat(other)) }
      }
    }

    _ = tasks.sleep(pause)
  }
}

test "someone who reads at 1 Mbit/s outlasts any flood" (flood: Flood, pause: Pause) {
  set_time_limit(120s)
  expect_reader_outlasts(flood, 1us * pause)
}

test "nor is she dropped by floods of every kind of news, or of them all at once" {
  set_time_limit(120s)
  visits: List<Attempt> = [(4, :come), (5, :come), (4, :go), (5, :go)]
  invitations: List<Attempt> = [(1, :invite), (1, :dismiss)]
  moves: List<Attempt> = [(1, :start), (0, :retire), (2, :retire), (3, :retire), (1, :move)]
  runs: List<Attempt> = [(2, :invite), (3, :invite)] + moves + [(1, :retire)]
  flood = each(visits, invitations, moves, runs, visits + invitations + runs)
  expect_reader_outlasts(flood, each(0us, 500us, 3ms))
}
