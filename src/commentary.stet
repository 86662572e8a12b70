// Puts a race into words. Each function returns whole lines.
import ./field { square_name }
import ./race { Horse, Move, Race, Stride, turn_limit }

fn label(horse: Horse) -> Text { "@{horse.number} {horse.rider}" }

pub fn move(rider: Str, played: Move) -> Text {
  proved require match played {
    :plant(square) | :pull(square) => field.is_inside(square)
  }

  match played {
    :plant(square) => "{rider} plants a pole at {square_name(square)}.\n"
    :pull(square) => "{rider} pulls up the pole at {square_name(square)}.\n"
  }
}

pub fn strides(race: Race, turn: [Stride]) -> Text {
  turn.map(stride => "{label(stride.horse)} {stride_words(race, stride)}.\n").join("")
}

fn stride_words(race: Race, stride: Stride) -> Text {
  start = square_name(stride.horse.square)
  match stride.swing {
    :no_pole => "stays on {start}, with no pole to circle"
    :completed(pole, _) if pole == stride.horse.square => "spins on the pole at {start}"
    :completed(pole, landing) =>
      "swings around {square_name(pole)} from {start} to {square_name(landing)}"
    :blocked(pole, obstacle) => {
      what = field.terrain_name(race.land.terrain(obstacle))
      place = if field.is_inside(obstacle) { " at {square_name(obstacle)}" } else { "" }
      "stays on {start}: its arc around {square_name(pole)} meets {what}{place}"
    }
  }
}

pub fn places(race: Race) -> Text {
  race.horses.map(horse => "{label(horse)} is on {square_name(horse.square)}.\n").join("")
}

// The picture can't show the poles' ages, which settle ties.
pub fn poles(race: Race) -> Text {
  if race.poles.is_empty() { return "" }
  "Poles, oldest first: {race.poles.map(square_name).join(" ")}\n"
}

// Says whose turn it is, or how the race ended.
pub fn status(race: Race) -> Text {
  if race.rider_to_move() is some(rider) {
    return "Turn {race.turn_number} of {turn_limit}: {rider} to move.\n"
  }

  turns = (race.turn_number - 1).with_noun("turn", "turns")
  night = "Night falls after {turns}"
  ending = match (race.has_night_fallen(), race.winners().map(horse => horse.rider)) {
    (false, []) => "Every horse has retired, and nobody wins."
    (false, [winner]) => "{winner}'s horse reaches the hills after {turns}. {winner} wins!"
    (false, winners) =>
      "A dead heat after {turns}! {winners.join(" and ")} reach the hills together."
    (true, []) => "{night}, and nobody wins."
    (true, [winner]) => "{night}. {winner}'s horse is nearest the hills. {winner} wins!"
    (true, winners) => "{night}. A dead heat! {winners.join(" and ")} are nearest the hills."
  }

  "{ending}\nType start for a new race.\n"
}
