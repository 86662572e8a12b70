// How a computer rider chooses its move. It looks one turn ahead, and leaves nothing to chance.
import ./field
import ./geometry { Square }
import ./race { Move, Race }

pub type Style = gentle | steady | sly

// A gentle rider keeps within this many rows and columns of its horse, if it can.
const gentle_reach = 2

// How the race stands for one rider after a turn, from worst to best.
type Outcome = lost | racing | shared_win | sole_win

// Merits are compared field by field, so each test settles only the ties left by those before it.
data Merit { outcome: Int, lead: Int, column: Int }

Merit is Ordered

// The best move for the rider whose turn it is. Of equally good moves, that's the first listed.
pub fn choose_move(race: Race, style: Style) -> Move {
  require not race.is_over()

  moves_considered(race, style).max_by(move => merit(race, style, move))
    else panic("there's always a pole to pull up or a free square on the start line")
}

fn moves_considered(race: Race, style: Style) -> List<Move> {
  moves = legal_moves(race)
  if style != :gentle { return moves }
  near = moves.filter(move => is_near(move, race.horses[race.next].square))
  if near.is_empty() { moves } else { near }
}

// Pulls come first, oldest pole first, and then plants in the order a1, a2, ... a36, b1 and so on.
fn legal_moves(race: Race) -> List<Move> {
  var moves = race.poles.map(pole => Move.pull(pole))
  for row in 0..field.height {
    for column in 0..field.width {
      move = Move.plant(Square { column, row })
      if race.move_refusal(move) is none { moves.push(move) }
    }
  }

  moves
}

fn is_near(move: Move, horse: Square) -> Bool {
  match move {
    :plant(square) | :pull(square) => (square.row - horse.row).abs() <= gentle_reach
      and (square.column - horse.column).abs() <= gentle_reach
  }
}

fn merit(race: Race, style: Style, move: Move) -> Merit {
  rider = race.horses[race.next].rider
  after = race.position_after(move)
  winners = after.winners()
  outcome: Outcome = if winners.any(horse => horse.rider == rider) {
    if winners.size == 1 { :sole_win } else { :shared_win }
  } else if after.is_over() {
    :lost
  } else {
    :racing
  }

  column = after.horses[race.next].square.column
  rivals = after.horses.filter(horse => horse.rider != rider).map(horse => horse.square.column)
  lead = if style == :sly and rivals.max() is some(highest) { column - highest } else { 0 }
  Merit { outcome: Int(outcome), lead, column }
}
