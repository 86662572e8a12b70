import ./geometry
import ./swing

test "every square's name reads back" {
  square = Square { column: each(0..width), row: each(0..height) }
  expect parse_square(square_name(square)) == square
}

expect parse_square("a1") == Square { column: 0, row: 0 }
expect parse_square("o36") == Square { column: 35, row: 14 }
expect parse_square(each("", "a", "7", "a0", "a37", "p1", "a-1", "a+1", "é1", "a1x")) is none
expect parse_square("a99999999999999999999999") is none

test "the fence is just outside the field, and the hills are its last three columns" {
  for (column, row) in [(-1, 0), (0, -1), (36, 14), (35, 15)] {
    expect Field {}.terrain(Square { column, row }) == :fence
  }

  expect Field {}.terrain(Square { column: 32, row: 0 }) == :open
  expect Field {}.terrain(Square { column: 33, row: 0 }) == :hills
  expect Field {}.terrain(Square { column: 35, row: 14 }) == :hills
}

// The claims about a field would all be true of an empty one.
test "every field has three hedgerows with two gates each, and three ponds" (number: FieldNumber) {
  field = generate(number)
  for column in [8, 17, 26] {
    expect field.hedges.count(square => square.column == column and is_inside(square)) == 7
  }

  expect field.hedges.size == 21 and field.ponds.size == 27 and field.ponds.all(is_inside)
}

test "numbers that differ in only one digit give different fields" {
  expect generate(FieldNumber(7 + each(1, 10, 100, 1000, 10_000, 100_000))) != generate(7)
}

// Searches the squares that a horse can reach if a lone pole is planted right beside it each time.
fn can_reach_hills(field: Field, start: Square) -> Bool {
  var seen = Set.of([start]), waiting: List<Square> = [start]
  while waiting.pop() is some(square) {
    if field.terrain(square) == :hills { return true }
    for (east, south) in [(-1, 0), (0, 1), (1, 0), (0, -1)] {
      pole = Square { column: square.column + east, row: square.row + south }
      if field.terrain(pole) != :open { continue }
      if geometry.arc(square, pole).any(passed => is_obstacle(field.terrain(passed))) { continue }
      landing = geometry.quarter_turn(square, pole)
      if seen.add(landing) { waiting.push(landing) }
    }
  }

  false
}

test "the hills can be reached from anywhere on the start line" (number: FieldNumber, lane: u8) {
  field = generate(number)
  start = Square { column: start_column, row: Int(lane) % height }
  expect field.terrain(start) == :open
  expect can_reach_hills(field, start)
}

// East to west, so that a search from the hills gets through them in a few passes.
fn open_squares(field: Field) -> List<Square> {
  var squares = List<Square>()
  for column in reverse 0..width {
    for row in 0..height { squares.push(Square { column, row }) }
  }

  squares.filter(square => field.terrain(square) == :open)
}

// The squares from which no run of swings leads to the hills. A rider who's left alone can use any
// pole for each swing, by pulling up the others first.
fn dead_ends(field: Field) -> List<Square> {
  poles = open_squares(field)
  var stranded = Set.of(poles)
  loop {
    count_before = stranded.size
    for start in stranded.keys() {
      // Short arcs are tried first, since they're quick to trace and seldom blocked.
      has_way_out = [2, width * width + height * height].any(limit => poles.any(pole => {
        geometry.distance_squared(start, pole) <= limit
          and not stranded.has(geometry.quarter_turn(start, pole))
          and swing.swing(field, [pole], start) is :completed(_, _)
      }))

      if has_way_out { stranded.swap_remove(start) }
    }

    if stranded.size == count_before { return stranded.keys() }
  }
}

test "the hills can be reached from wherever a horse may land" (number: FieldNumber) {
  expect dead_ends(generate(number)).map(square_name) == []
}

// A quick run draws only a few fields, so these are always tried as well.
expect dead_ends(generate(FieldNumber(each(0..50)))).map(square_name) == []

test "the search for dead ends finds a horse that's hedged in" {
  hedges = [(1, 0), (0, 1), (1, 1)].map(((column, row)) => Square { column, row })
  expect dead_ends(Field { hedges: Set.of(hedges) }).map(square_name) == ["a1"]
}
