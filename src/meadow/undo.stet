// Taking back a move, which each person may do once in a race.
part of meadow

// The race has gone back to the position that this person moved from, and no further, with a fresh
// clock. They have used up their own undo, and still count as having moved.
spec fn Meadow.has_undone(self, before: Meadow, name: Name, now: MonotonicTime) -> Bool {
  identical(@race, before.moved_from)
    and @race is some(race)
    and race.rider_to_move() == name
    and @moved_from is none
    and @turn_began == now
    and @undo_users == before.undo_users + [name]
    and @movers == before.movers
    and @line.players == before.line.players
}

fn Meadow.undo(edit self, name: Name, now: MonotonicTime) -> Text fails Refusal {
  race = @race else fail Refusal.no_move_to_undo
  if race.has_rider(name) and @undo_users.has(name) { fail Refusal.undo_used }

  // A result is final, even if a slip brought it about.
  if race.is_over() { fail Refusal.no_move_to_undo }
  before = @moved_from else fail Refusal.no_move_to_undo
  if before.rider_to_move() != name { fail Refusal.no_move_to_undo }

  prove every horse in before.horses { race.has_rider(horse.rider) }
  @race = before
  @turn_began = now
  @moved_from = none
  @undo_users.push(name)
  news.undo(name, before)
}

// Straight after my move, nobody else can take it back. If I do, the race is just as it was.
pub proof fn undo_reverses_a_move(
  meadow: Meadow,
  mover: Name,
  move: Move,
  caller: Name,
  now: MonotonicTime,
  later: MonotonicTime,
) {
  require not meadow.is_mid_run() and meadow.accepts(mover, :play(move), now)

  claim if meadow.after(mover, :play(move), now) returns moved {
    moved.accepts(caller, :undo, later)
        == (caller == mover and moved.is_racing() and not meadow.undo_users.has(mover))
      and if not moved.is_mid_run()
          and moved.accepts(caller, :undo, later)
          and moved.after(caller, :undo, later) returns undone {
            identical(undone.race, meadow.race)
          }
  }
}

// What `act` would make of this meadow.
fn Meadow.after(self, name: Name, action: Action, now: MonotonicTime) -> Meadow {
  proved require not @is_mid_run()

  var meadow = copy self
  _ = meadow.act(name, action, 0, now)
  meadow
}
