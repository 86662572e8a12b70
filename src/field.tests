import ./geometry

test "every square's name reads back" {
  square = Square { column: each(0..width), row: each(0..height) }
  expect parse_square(square_name(square)) == square
}

expect parse_square("a1") == Square { column: 0, row: 0 }
expect parse_square("o36") == Square { column: 35, row: 14 }
expect parse_square(each("", "a", "7", "a0", "a37", "p1", "a-1", "a+1", "é1", "a1x")) is none
expect parse_square("a99999999999999999999999") is none

test "the fence is just outside the field, and the hills are its last three columns" {
  for (column, row) in [(-1, 0), (0, -1), (36, 14), (35, 15)] {
    expect Field {}.terrain(Square { column, row }) == :fence
  }

  expect Field {}.terrain(Square { column: 32, row: 0 }) == :open
  expect Field {}.terrain(Square { column: 33, row: 0 }) == :hills
  expect Field {}.terrain(Square { column: 35, row: 14 }) == :hills
}

// Searches the squares that a horse can reach if a lone pole is planted right beside it each time.
fn can_reach_hills(field: Field, start: Square) -> Bool {
  var seen = Set.of([start]), waiting: List<Square> = [start]
  while waiting.pop() is some(square) {
    if field.terrain(square) == :hills { return true }
    for (east, south) in [(-1, 0), (0, 1), (1, 0), (0, -1)] {
      pole = Square { column: square.column + east, row: square.row + south }
      if field.terrain(pole) != :open { continue }
      if geometry.arc(square, pole).any(passed => is_obstacle(field.terrain(passed))) { continue }
      landing = geometry.quarter_turn(square, pole)
      if seen.add(landing) { waiting.push(landing) }
    }
  }

  false
}

test "the hills can be reached from anywhere on the start line" (number: FieldNumber, lane: u8) {
  field = generate(number)
  start = Square { column: start_column, row: Int(lane) % height }
  expect field.terrain(start) == :open
  expect can_reach_hills(field, start)
}
