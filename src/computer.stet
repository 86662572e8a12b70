// How a computer rider chooses its move. It looks one turn ahead, and leaves nothing to chance.
import ./field
import ./geometry { Square }
import ./race { Horse, Move, Race, has_a_move }

pub type Style = gentle | steady | sly

// All that a computer rider's choice depends on, so that it can think away from its meadow.
// `must_go_on` is set while a person who is still racing has yet to make a move.
pub data Turn { race: Race, style: Style, must_go_on: Bool } where not race.is_over()

pub type Choice { pub readonly turn: Turn, pub readonly move: Move }
  claim is_best(@turn.race, @turn.style, @turn.must_go_on, @move)

pub fn Turn.choose(self) -> Choice {
  claim identical(result.turn, self)

  Choice { turn: self, move: choose_move(@race, @style, @must_go_on) }
}

// A gentle rider keeps within this many rows and columns of its horse, if it can.
const gentle_reach = 2

// How the race stands for one rider after a turn, from worst to best.
type Outcome = lost | racing | shared_win | sole_win

// Merits are compared field by field, so each test settles only the ties left by those before it.
data Merit { spares_race: Bool, outcome: Int, lead: Int, column: Int }

Merit is Ordered

// Up to `choose_move`, this is what players are promised, in terms that share nothing with the
// search.
pub spec fn is_best(race: Race, style: Style, must_go_on: Bool, chosen: Move) -> Bool {
  is_considered(race, style, chosen) and every other: Move {
    if is_considered(race, style, other) { is_as_good(race, style, must_go_on, chosen, other) }
  }
}

// The rider considers some move that would leave the race going on.
pub spec fn can_go_on(race: Race, style: Style) -> Bool {
  any move: Move {
    is_considered(race, style, move) and not race.position_after(move).is_over()
  }
}

spec fn is_considered(race: Race, style: Style, move: Move) -> Bool {
  not race.is_over()
    and race.allows(move)
    and (style != :gentle
      or is_within_two(move, race.horses[race.next].square)
      or every other: Move {
        not (race.allows(other) and is_within_two(other, race.horses[race.next].square))
      })
}

spec fn is_within_two(move: Move, horse: Square) -> Bool {
  match move {
    :plant(square) | :pull(square) =>
      -2 <= square.row - horse.row <= 2 and -2 <= square.column - horse.column <= 2
  }
}

// The five tests, in order.
spec fn is_as_good(race: Race, style: Style, must_go_on: Bool, a: Move, b: Move) -> Bool {
  if race.is_over() or not race.allows(a) or not race.allows(b) { return false }
  me = race.next
  after_a = race.position_after(a)
  after_b = race.position_after(b)
  if must_go_on and after_a.is_over() != after_b.is_over() { return after_b.is_over() }
  if rank(after_a, me) != rank(after_b, me) { return rank(after_a, me) > rank(after_b, me) }
  if style == :sly and race.horses.size >= 2 and lead_of(after_a, me) != lead_of(after_b, me) {
    return lead_of(after_a, me) > lead_of(after_b, me)
  }

  if column_of(after_a, me) != column_of(after_b, me) {
    return column_of(after_a, me) > column_of(after_b, me)
  }

  a == b or is_earlier(race.poles, a, b)
}

spec fn rank(race: Race, me: Int) -> Int {
  horse = race.horses.get(me) else return 0
  if not race.winners().has(horse) {
    return if race.is_over() { 0 } else { 1 }
  }

  if every winner in race.winners() { winner == horse } { 3 } else { 2 }
}

spec fn column_of(race: Race, me: Int) -> Int { race.horses.get(me)?.square.column else 0 }

spec fn lead_of(race: Race, me: Int) -> Int {
  if not (0 <= me < race.horses.size) { return 0 }
  column_of(race, me) - (race.horses.without(me).map(rival => rival.square.column).max() else 0)
}

spec fn is_earlier(poles: [Square], a: Move, b: Move) -> Bool {
  match (a, b) {
    (:pull(_), :plant(_)) => true
    (:plant(_), :pull(_)) => false
    (:pull(x), :pull(y)) => any later in 0..poles.size {
      poles[later] == y and poles[..later].has(x)
    }
    (:plant(x), :plant(y)) => x.row < y.row or (x.row == y.row and x.column < y.column)
  }
}

spec fn is_in_order(poles: [Square], moves: [Move]) -> Bool {
  every later in 0..moves.size {
    every earlier in 0..later { is_earlier(poles, moves[earlier], moves[later]) }
  }
}

// The best move for the rider whose turn it is. Of equally good moves, that's the first listed.
pub fn choose_move(race: Race, style: Style, must_go_on: Bool) -> Move {
  proved require not race.is_over()
  claim never panics
  claim is_best(race, style, must_go_on, result)

  moves_considered(race, style)
      .max_by(move => merit(race.position_after(move), race.next, style, must_go_on))
    else panic("there's always a pole to pull up or a free square on the start line")
}

fn moves_considered(race: Race, style: Style) -> List<Move> {
  proved require not race.is_over()
  claim every move: Move { result.has(move) == is_considered(race, style, move) }
  claim not result.is_empty() and is_in_order(race.poles, result)

  proof has_a_move(race)
  moves = legal_moves(race)
  if style != :gentle { return moves }
  near = moves.filter(move => is_near(move, race.horses[race.next].square))
  if near.is_empty() { moves } else { near }
}

// Pulls come first, oldest pole first, and then plants in the order a1, a2, ... a36, b1 and so on.
fn legal_moves(race: Race) -> List<Move> {
  claim every move: Move { result.has(move) == race.allows(move) }
  claim is_in_order(race.poles, result)

  var moves = race.poles.map(pole => Move.pull(pole))
  for row in 0..field.height {
    for column in 0..field.width {
      invariant is_in_order(race.poles, moves)
      invariant every seen: Move {
        moves.has(seen)
          == (race.allows(seen) and is_earlier(race.poles, seen, :plant(Square { column, row })))
      }

      move = Move.plant(Square { column, row })
      if race.move_refusal(move) is none { moves.push(move) }
    }
  }

  moves
}

fn is_near(move: Move, horse: Square) -> Bool {
  match move {
    :plant(square) | :pull(square) => (square.row - horse.row).abs() <= gentle_reach
      and (square.column - horse.column).abs() <= gentle_reach
  }
}

// How good a position is for the horse at index `me`.
fn merit(race: Race, me: Size, style: Style, must_go_on: Bool) -> Merit {
  proved require me < race.horses.size
  claim result.spares_race == (must_go_on and not race.is_over())
  claim result.outcome == rank(race, me) and result.column == column_of(race, me)
  claim result.lead == if style == :sly and race.horses.size >= 2 { lead_of(race, me) } else { 0 }

  horse = race.horses[me]
  Merit {
    spares_race: must_go_on and not race.is_over(),
    outcome: Int(outcome(race, horse)),
    lead: if style == :sly { lead(race, me) } else { 0 },
    column: horse.square.column,
  }
}

fn outcome(race: Race, horse: Horse) -> Outcome {
  winners = race.winners()
  if not winners.has(horse) {
    return if race.is_over() { :lost } else { :racing }
  }

  if winners.all(winner => winner == horse) { :sole_win } else { :shared_win }
}

// A horse with no rival has the same lead wherever it stands.
fn lead(race: Race, me: Size) -> Int {
  proved require me < race.horses.size
  claim result == if race.horses.size >= 2 { lead_of(race, me) } else { 0 }

  var columns = race.horses.map(horse => horse.square.column)
  own = columns.remove(me)
  own - (columns.max() else own)
}
