// A meadow is where a few players meet to race.
import ./command { Action, Name }
import ./commentary
import ./field { FieldNumber }
import ./picture
import ./race { Move, Race, Refusal, Stride }

const max_players = 6

pub type Meadow {
  pub readonly players: List<Name> = [],  // in the order that they'll ride in the next race
  race: Race? = none,                     // the latest race, which may be over
}
  claim @players.size <= max_players

pub fn Meadow.new() -> Meadow { Meadow {} }

pub table JoinRefusal | advice: Str {
  name_taken          | "Someone in that meadow has that name. Choose another."
  full                | "That meadow is full. Type join NAME MEADOW to open another."
}

// Returns the news for everyone in the meadow.
pub fn Meadow.join(edit self, name: Name) -> Text fails JoinRefusal {
  if @players.has(name) { fail JoinRefusal.name_taken }
  if @players.size >= max_players { fail JoinRefusal.full }
  @players.push(name)
  "{name} has joined. Players: {@players.join(", ")}.\n"
}

// What a player who has just joined should see.
pub fn Meadow.welcome(self) -> Text {
  if @race is some(race) and not race.is_over() {
    return "{overview(race)}{commentary.refusal(:not_racing)}"
  }

  "Type start when everyone is here, or to practice alone.\n"
}

// Returns the news for those who remain.
pub fn Meadow.leave(edit self, name: Name) -> Text {
  @players.retain(player => player != name)
  is_riding = @race is some(race) and not race.is_over() and race.has_rider(name)
  if not is_riding { return "{name} has left.\n" }
  news = @retire(name) catch _ {
    panic("a rider can always retire from a race that's under way")
  }

  "{name} has left.\n{news}"
}

pub type Reply = to_player(Text) | to_everyone(Text)

// `fresh_field` is for a race that's started without a field's number.
pub fn Meadow.act(edit self, name: Name, action: Action, fresh_field: FieldNumber) -> Reply {
  match action {
    :start(number) => @start(name, number else fresh_field)
    :play(move) => :to_everyone(@play(name, move))
    :preview(move) => :to_player(@preview(move))
    :look => :to_player(@look())
    :retire => :to_everyone(@retire(name))
  } catch refusal {
    :to_player(commentary.refusal(refusal))
  }
}

fn Meadow.start(edit self, name: Name, number: FieldNumber) -> Reply {
  // Nobody can escape a losing race by starting another.
  claim if old @race is some(before) and not before.is_over() { identical(self, old self) }

  if @race is some(current) and not current.is_over() {
    return :to_player("A race is under way.\n")
  }

  race = Race(field.generate(number), @players)
  news = "{name} starts a race on field {number}.\n{overview(race)}"
  @race = race

  // Moving first is an advantage, so it goes to each player in turn.
  first = @players.remove(0)
  @players.push(first)
  :to_everyone(news)
}

fn Meadow.play(edit self, name: Name, move: Move) -> Text fails Refusal {
  edit race = @race else fail Refusal.race_over
  strides = race.play(name, move)
  "{commentary.move(name, move)}{aftermath(race, strides)}{commentary.status(race)}"
}

// Arcs are hard to judge by eye, so anyone may try a move at any time, on a copy of the race.
fn Meadow.preview(self, move: Move) -> Text fails Refusal {
  var trial = copy (@race else fail Refusal.race_over)
  strides = trial.play(trial.rider_to_move() else fail Refusal.race_over, move)
  "If that were played now:\n{aftermath(trial, strides)}That was only a try. Nothing has moved.\n"
}

fn Meadow.look(self) -> Text fails Refusal { overview(@race else fail Refusal.race_over) }

fn Meadow.retire(edit self, name: Name) -> Text fails Refusal {
  edit race = @race else fail Refusal.race_over
  race.retire(name)
  "{name}'s horse retires from the race.\n{commentary.status(race)}"
}

fn overview(race: Race) -> Text {
  "{picture.draw(race)}{picture.legend}{commentary.places(race)}{commentary.poles(race)}"
    + commentary.status(race)
}

fn aftermath(race: Race, strides: [Stride]) -> Text {
  "{picture.draw(race, strides)}{commentary.strides(race, strides)}{commentary.poles(race)}"
}
