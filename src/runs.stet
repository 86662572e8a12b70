// Plays the computer turns of every meadow. Riders think on helper threads, so however many are
// busy, players' lines are read, and their timeouts judged, as soon as they arrive.
import cores
import shared_state
import tasks
import ./command { Name }
import ./state { Shared }

// Each round has one turn of every run, so a short run doesn't wait for the whole of the long ones.
pub fn play_all() {
  while not tasks.is_canceled()
      and state.run_began.wait_until(forever, () => not meadows_mid_run().is_empty()) {
    _ = tasks.map(meadows_mid_run(), max_tasks: cores.count(), meadow => {
      tasks.isolated(() => play_turn(meadow)) catch stop {
        Log.line("a computer turn was stopped, and will be tried again: {stop}")
      }
    })
  }
}

fn meadows_mid_run() -> List<Name> { shared_state.read(Shared, all => all.meadows_mid_run()) }

fn play_turn(meadow: Name) {
  turn = shared_state.read(Shared, all => all.computer_turn(meadow)) else return
  choice = cores.compute(() => turn.choose()) else return
  shared_state.change(Shared, (all, tx) => all.ride(edit tx, meadow, choice))
}
