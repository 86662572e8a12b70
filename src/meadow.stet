// A meadow is where a few players meet to race.
import ./command { Name }

const max_players = 6

pub type Meadow { pub readonly players: List<Name> = [] }
  claim @players.size <= max_players

pub fn Meadow.new() -> Meadow { Meadow {} }

pub table JoinRefusal | advice: Str {
  name_taken          | "Someone in that meadow has that name. Choose another."
  full                | "That meadow is full. Type join NAME MEADOW to open another."
}

// Returns the news for everyone in the meadow.
pub fn Meadow.join(edit self, name: Name) -> Text fails JoinRefusal {
  if @players.has(name) { fail JoinRefusal.name_taken }
  if @players.size >= max_players { fail JoinRefusal.full }
  @players.push(name)
  "{name} has joined. Players: {@players.join(", ")}.\n"
}

// Returns the news for those who remain.
pub fn Meadow.leave(edit self, name: Name) -> Text {
  @players.retain(player => player != name)
  "{name} has left.\n"
}
