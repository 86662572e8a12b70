// The wording of all that happens in a meadow. Each function returns whole lines.
import ./commentary
import ./field { FieldNumber }
import ./line { Line }
import ./picture
import ./race { Move, Race, Stride }
import ./refusal { Refusal }

pub fn arrival(name: Str, line: Line) -> Text { "{name} has joined. {roll_call(line)}" }

pub fn departure(name: Str) -> Text { "{name} has left.\n" }

pub fn invitation(host: Str, guest: Str, line: Line) -> Text {
  "{host} invites {guest}. {roll_call(line)}"
}

pub fn dismissal(host: Str, guest: Str, line: Line) -> Text {
  "{host} dismisses {guest}. {roll_call(line)}"
}

pub fn roll_call(line: Line) -> Text {
  entries = line.players.map(player => {
    if player.style is some(style) { "{player.name} ({style.name})" } else { "{player.name}" }
  })

  "Players: {entries.join(", ")}.\n"
}

pub fn welcome_between_races(line: Line) -> Text {
  hint = if line.players.size == 1 { "To invite a computer rival, type invite NAME.\n" } else { "" }
  "{hint}Type start when everyone is here, or to practice alone.\n"
}

pub fn welcome_to_watch(race: Race) -> Text { overview(race) + Refusal.not_racing.words() }

pub fn start(name: Str, number: FieldNumber, race: Race) -> Text {
  "{name} starts a race on field {number}.\n{overview(race)}"
}

pub fn full_turn(name: Str, move: Move, race: Race, strides: [Stride]) -> Text {
  proved require match move {
    :plant(square) | :pull(square) => field.is_inside(square)
  }

  "{commentary.move(name, move)}{aftermath(race, strides)}{commentary.status(race)}"
}

pub fn brief_turn(name: Str, move: Move, race: Race, strides: [Stride]) -> Text {
  proved require match move {
    :plant(square) | :pull(square) => field.is_inside(square)
  }

  commentary.move(name, move) + commentary.strides(race, strides)
}

pub fn preview(race: Race, strides: [Stride]) -> Text {
  "If that were played now:\n{aftermath(race, strides)}That was only a try. Nothing has moved.\n"
}

pub fn undo(name: Str, race: Race) -> Text { "{name} takes back a move.\n{overview(race)}" }

pub fn retirement(rider: Str, race: Race) -> Text {
  "{rider}'s horse retires from the race.\n{commentary.status(race)}"
}

pub fn timeout(caller: Str, rider: Str) -> Text { "{caller} calls a timeout on {rider}.\n" }

pub fn overview(race: Race) -> Text {
  "{picture.draw(race)}{picture.legend}{commentary.places(race)}{commentary.poles(race)}"
    + commentary.status(race)
}

fn aftermath(race: Race, strides: [Stride]) -> Text {
  "{picture.draw(race, strides)}{commentary.strides(race, strides)}{commentary.poles(race)}"
}
