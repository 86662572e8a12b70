// Every reason for which a well-formed command is refused, and its words. Code refuses by failing
// with one of these before it has changed anything, and only the sender is told.
import ./field { Terrain }

pub type Refusal =
  // Joining, inviting and dismissing
  | not_joined
  | already_joined
  | name_taken
  | meadow_full
  | crowded
  | too_many_computers
  | no_such_computer

  // The wrong time, or the wrong player
  | no_race_yet
  | race_under_way
  | race_over
  | not_racing
  | not_your_turn(Text)
  | time_left(rider: Text, wait: Duration)

  // Moves, and taking them back
  | not_open(Terrain)
  | pole_there
  | horse_there
  | no_pole_there
  | no_move_to_undo
  | undo_used

// Returns a whole line.
pub fn Refusal.words(self) -> Text {
  match self {
    :not_joined => "Type join NAME first.\n"
    :already_joined => "You have already joined.\n"
    :name_taken => "Someone in that meadow has that name. Choose another.\n"
    :meadow_full => "That meadow is full. Type join NAME MEADOW to open another.\n"
    :crowded => "Too many people are trying to join that meadow. Try again later.\n"
    :too_many_computers => "This meadow has five computer riders already.\n"
    :no_such_computer => "There's no computer rider of that name.\n"
    :no_race_yet | :race_over => "No race is under way. Type start to begin one.\n"
    :race_under_way => "A race is under way.\n"
    :not_racing => "You're watching this race, and will ride in the next.\n"
    :not_your_turn(rider) => "It's {rider}'s turn.\n"
    :time_left(rider, wait) => {
      seconds = wait.micros().ceil_div(1_000_000)
      "{rider} still has {seconds.with_noun("second", "seconds")}.\n"
    }
    :not_open(terrain) => "A pole goes in open country, not in {field.terrain_name(terrain)}.\n"
    :pole_there => "There's a pole there already.\n"
    :horse_there => "There's a horse standing there.\n"
    :no_pole_there => "There's no pole there to pull up.\n"
    :no_move_to_undo => "You have no move to take back.\n"
    :undo_used => "You have already taken back a move in this race.\n"
  }
}

expect Refusal.pole_there.words() == "There's a pole there already.\n"
expect Refusal.not_open(:hills).words() == "A pole goes in open country, not in the hills.\n"
