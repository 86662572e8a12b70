// What the tests of several modules share. Those of the whole server use main.tests.
import ./field
import ./geometry { Square }
import ./race { Move }

// With only three people, generated steps often involve the same one.
pub type Who = ann | bob | cat

pub fn at(name: Str) -> Square {
  field.parse_square(name) else panic("there's no square {name}")
}

// Plants on the square, or pulls up its pole if it's one of these.
pub fn move_on(square: Square, poles: [Square]) -> Move {
  if poles.has(square) { :pull(square) } else { :plant(square) }
}

// Turns a generated number into a move, on a square of the first `column_count` columns.
pub fn numbered_move(number: Int, poles: [Square] = [], column_count: Int = field.width) -> Move {
  move_on(
    Square { column: number % column_count, row: number / column_count % field.height },
    poles,
  )
}
