// The country that a race is run over, from the start in the west to the hills in the east.
import random
import ./geometry { Square }

pub const width = 36
pub const height = 15
pub const field_count = 1_000_000
pub const start_column = 2
const first_hill_column = 33

// Hedgerows cross the whole field, or one huge stride would win the race. Each has a gate in its
// northern half and another in its southern half, and a pond lies beyond it.
const hedgerow_columns = [8, 17, 26]
const gate_size = 4
const pond_width = 3
const pond_height = 3

// A horse along the northern fence can only leave westward or southward, and needs room to do it.
// A pond that came any nearer to the fence could strand it there.
const first_pond_row = 2

// Every square outside the field is fence.
pub type Terrain = open | hills | hedge | pond | fence

pub table is_obstacle(terrain: Terrain) -> Bool {
  :hedge or :pond or :fence => true
  :open or :hills           => false
}

pub table terrain_name(terrain: Terrain) -> Str {
  :open  => "open country"
  :hills => "the hills"
  :hedge => "a hedge"
  :pond  => "a pond"
  :fence => "the fence"
}

// The same number always gives the same field.
pub type FieldNumber = Int where 0 <= it < field_count

pub data Field { hedges: Set<Square> = Set(), ponds: Set<Square> = Set() }

pub fn Field.terrain(self, square: Square) -> Terrain {
  // The other claims ask this function what's in a horse's way, so it mustn't hide or invent any.
  spec is_on_field = 0 <= square.column < 36 and 0 <= square.row < 15
  claim is_obstacle(result) == (not is_on_field or @hedges.has(square) or @ponds.has(square))
  claim (result == :fence) == not is_on_field
  claim if result == :hedge { @hedges.has(square) }
  claim if result == :pond { @ponds.has(square) }
  claim (result == :hills) == (not is_obstacle(result) and square.column >= 33)

  if not is_inside(square) { return :fence }
  if @hedges.has(square) { return :hedge }
  if @ponds.has(square) { return :pond }
  if square.column >= first_hill_column { :hills } else { :open }
}

pub fn is_inside(square: Square) -> Bool { 0 <= square.column < width and 0 <= square.row < height }

pub fn generate(number: FieldNumber) -> Field {
  // On every field, the start line is open and all of the hills can be landed in.
  claim every row in 0..height {
    result.terrain(Square { column: start_column, row }) == :open
  }

  claim every square: Square {
    if is_inside(square) and square.column >= 33 { result.terrain(square) == :hills }
  }

  var rng = random.new(number), field = Field {}
  for column in hedgerow_columns {
    gates = [
      rng.between(0, height / 2 - gate_size),
      rng.between(height / 2 + 1, height - gate_size),
    ]
    for row in 0..height {
      if not gates.any(top => top <= row < top + gate_size) {
        field.hedges.add(Square { column, row })
      }
    }

    pond_row = max(rng.between(0, height - pond_height), first_pond_row)
    field.dig_pond(Square { column: column + 3, row: pond_row })
  }

  field
}

fn Field.dig_pond(edit self, northwest: Square) {
  for row in northwest.row..(northwest.row + pond_height) {
    for column in northwest.column..(northwest.column + pond_width) {
      @ponds.add(Square { column, row })
    }
  }
}

// Players know a square by its row's letter and its column's number, from a1 to o36.
pub fn square_name(square: Square) -> Text {
  require is_inside(square)

  "{row_letter(square.row)}{square.column + 1}"
}

pub fn row_letter(row: Int) -> Char { Char(u8(Int('a') + row)) }

pub fn parse_square(name: Str) -> Square? {
  claim if result is some(square) { is_inside(square) }

  row = Int(try name.bytes.first()) - Int('a')
  number = try name.bytes[1..].parse_digits(10)
  if not (0 <= row < height and 1 <= number <= width) { return none }
  Square { column: Int(number) - 1, row }
}
