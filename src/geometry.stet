// Squares and the arcs through them, in exact integer arithmetic.
//
// A horse or a pole is a point at the center of its square, and an arc is a true quarter circle.

// The grid goes on beyond the field, much further than an arc that starts on it can reach.
type Coordinate = Int where -1000 <= it <= 1000

// Columns count eastward and rows southward.
pub data Square { column: Coordinate, row: Coordinate }

// True of every square of the field. An arc between such squares stays on the grid.
fn Square.has_room_for_arcs(self) -> Bool { -100 <= @column <= 100 and -100 <= @row <= 100 }

// How far one square is from another.
data Offset { east: Int, south: Int }

fn Square.offset_from(self, origin: Square) -> Offset {
  Offset { east: @column - origin.column, south: @row - origin.row }
}

// Positive if `other` is less than a half turn counterclockwise of this, and 0 if they're in line.
fn Offset.cross(self, other: Offset) -> Int { @south * other.east - @east * other.south }

// Positive if the two are less than a quarter turn apart, and 0 at a right angle.
fn Offset.dot(self, other: Offset) -> Int { @east * other.east + @south * other.south }

pub fn distance_squared(a: Square, b: Square) -> Int {
  claim result == (a.column - b.column) * (a.column - b.column) + (a.row - b.row) * (a.row - b.row)

  offset = a.offset_from(b)
  offset.dot(offset)
}

// `end` is exactly as far from the pole as `start`, at a right angle to it, and counterclockwise.
pub spec fn is_quarter_turn(start: Square, end: Square, pole: Square) -> Bool {
  from = start.offset_from(pole)
  to = end.offset_from(pole)
  to.dot(to) == from.dot(from) and from.dot(to) == 0 and from.cross(to) >= 0
}

pub fn quarter_turn(start: Square, pole: Square) -> Square {
  claim is_quarter_turn(start, result, pole)
  claim is_on_arc(result, start, pole)
  claim distance_squared(result, pole) == distance_squared(start, pole)

  radius = start.offset_from(pole)
  Square { column: pole.column + radius.south, row: pole.row - radius.east }
}

// Whether the quarter turn from `start` around `pole` passes through `square`.
//
// There are no borderline cases. In half squares, a corner's distance from the pole squares to 2
// modulo 4, an edge's to 1 and a radius to 0, so a circle never just touches a square. Nor does it
// enter one twice, and an arc ends at centers, so a square's center says which quarter it's in.
pub fn is_on_arc(square: Square, start: Square, pole: Square) -> Bool {
  radius = start.offset_from(pole)
  center = square.offset_from(pole)
  is_on_circle(center, radius) and radius.dot(center) >= 0 and radius.cross(center) >= 0
}

// The circle passes between the square's nearest point and its farthest, measured in half squares.
fn is_on_circle(center: Offset, radius: Offset) -> Bool {
  east = 2 * center.east.abs()
  south = 2 * center.south.abs()
  nearest = Offset { east: max(east - 1, 0), south: max(south - 1, 0) }
  farthest = Offset { east: east + 1, south: south + 1 }
  nearest.dot(nearest) <= 4 * radius.dot(radius) <= farthest.dot(farthest)
}

// Of two squares on one arc around `pole`, whether a horse gets to `a` before `b`.
pub spec fn comes_before(a: Square, b: Square, pole: Square) -> Bool {
  a.offset_from(pole).cross(b.offset_from(pole)) > 0
}

// The squares that a quarter turn passes through, in order, including the first and the last.
pub fn arc(start: Square, pole: Square) -> List<Square> {
  require start.has_room_for_arcs() and pole.has_room_for_arcs()
  claim never panics
  claim every square: Square { result.has(square) == is_on_arc(square, start, pole) }
  claim every later in 0..result.size {
    every earlier in 0..later { not comes_before(result[later], result[earlier], pole) }
  }

  radius = start.offset_from(pole)
  reach = radius.east.abs() + radius.south.abs()
  prove every square: Square {
    if is_on_arc(square, start, pole) {
      (square.row - pole.row).abs() <= reach and (square.column - pole.column).abs() <= reach
    }
  } by {
    circle_is_within_reach(square.offset_from(pole), radius)
  }

  var squares = List<Square>()
  for row in (pole.row - reach)..(pole.row + reach + 1) {
    for column in (pole.column - reach)..(pole.column + reach + 1) {
      invariant every seen: Square {
        is_passed = seen.row < row or (seen.row == row and seen.column < column)
        squares.has(seen) == (is_passed and is_on_arc(seen, start, pole))
      }

      square = Square { column, row }
      if is_on_arc(square, start, pole) { squares.push(square) }
    }
  }

  prove every a in squares {
    every b in squares {
      every c in squares {
        not comes_before(a, c, pole) or comes_before(a, b, pole) or comes_before(b, c, pole)
      }
    }
  } by {
    arc_is_ordered(a.offset_from(pole), b.offset_from(pole), c.offset_from(pole), radius)
  }

  squares.sort_with((a, b) => a.offset_from(pole).cross(b.offset_from(pole)) > 0)
  squares
}

// Turning is a consistent order within a quarter circle, as a sort needs. On a whole one it isn't.
proof fn arc_is_ordered(a: Offset, b: Offset, c: Offset, radius: Offset) {
  require is_on_circle(a, radius) and radius.dot(a) >= 0 and radius.cross(a) >= 0
  require is_on_circle(b, radius) and radius.dot(b) >= 0 and radius.cross(b) >= 0
  require is_on_circle(c, radius) and radius.dot(c) >= 0 and radius.cross(c) >= 0
  claim if a.cross(c) > 0 { a.cross(b) > 0 or b.cross(c) > 0 }
}

proof fn circle_is_within_reach(center: Offset, radius: Offset) {
  claim if is_on_circle(center, radius) {
    max(center.east.abs(), center.south.abs()) <= radius.east.abs() + radius.south.abs()
  }

  reach = radius.east.abs() + radius.south.abs()

  // The reach is at least the radius.
  prove radius.east * radius.east + radius.south * radius.south <= reach * reach

  // A square that's out of reach east or west has even its nearest edge outside the circle.
  squaring_keeps_order(2 * reach, max(2 * center.east.abs() - 1, 0))

  // So does one that's out of reach north or south.
  squaring_keeps_order(2 * reach, max(2 * center.south.abs() - 1, 0))
}

proof fn squaring_keeps_order(a: Int, b: Int) {
  claim if 0 <= a < b { a * a < b * b }
}
