// Putting out a rider who takes too long. The clock counts from `turn_began`.
part of meadow

// After this long, another player may call a timeout. Nothing happens unless one does, so friends
// can take as long as they like.
const thinking_time = 3m

// A watcher waits longer, so that a stranger can't walk in on friends who have paused and soon end
// their race.
const watcher_wait = 15m

// How long a turn has to last before this player may call a timeout.
fn timeout_wait(race: Race, caller: Name) -> Duration {
  if race.horses.size >= 2 and not race.has_rider(caller) { watcher_wait } else { thinking_time }
}

// A timeout retires only the horse of the rider to move.
spec fn Meadow.has_timed_out(self, before: Meadow, now: MonotonicTime) -> Bool {
  before.race is some(race)
    and race.rider_to_move() is some(rider)
    and @has_retired(before, rider, now)
}

fn Meadow.call_timeout(edit self, caller: Name, now: MonotonicTime) -> Text fails Refusal {
  race = @race else fail Refusal.no_race_yet
  rider = race.rider_to_move() else fail Refusal.race_over
  time_left = timeout_wait(race, caller) - (now - @turn_began)
  if time_left > 0s { fail Refusal.time_left(rider, time_left) }
  news.timeout(caller, rider) + @retire(rider, now)
}
