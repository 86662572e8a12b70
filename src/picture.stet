// Draws the field in ASCII. Each square is two characters wide, so that an arc looks round.
import ./field { Terrain }
import ./geometry { Square }
import ./race { Race, Stride }

pub const legend = "@1 horse   | pole   ## hedge   ~~ pond   /\\ hills   * arc   X blocked here\n"

table terrain_mark(terrain: Terrain) -> Str {
  :open            => " ."
  :hills           => `/\`
  :hedge or :fence => "##"
  :pond            => "~~"
}

// `strides` are those of the turn that has just been played, if their arcs should be shown.
pub fn draw(race: Race, strides: [Stride] = []) -> Text {
  claim never panics

  trails = trail_marks(strides)
  var lines: List<Text> = [ruler(number => if number < 10 { "" } else { "{number / 10}" })]
  lines.push(ruler(number => "{number % 10}"))
  for row in 0..field.height {
    marks = List.filled_by(field.width, column => mark(race, trails, Square { column, row }))
    lines.push("{field.row_letter(row)} {marks.join("")} {field.row_letter(row)}")
  }

  "{lines.join("\n")}\n"
}

// One line of digits from the columns' numbers, which are written downward.
fn ruler(digit: fn(Int) -> Text) -> Text {
  "  {List.filled_by(field.width, column => digit(column + 1).pad_start(2)).join("")}"
}

fn trail_marks(strides: [Stride]) -> Map<Square, Text> {
  var marks = Map<Square, Text>()
  for stride in strides {
    for square in trail(stride) { marks[square] = " *" }
  }

  for stride in strides {
    if stride.swing is :blocked(_, obstacle) { marks[obstacle] = " X" }
  }

  marks
}

// The part of a horse's arc that was clear.
fn trail(stride: Stride) -> List<Square> {
  claim never panics

  match stride.swing {
    :no_pole => []
    :completed(pole, _) => geometry.arc(stride.horse.square, pole)
    :blocked(pole, obstacle) => {
      arc = geometry.arc(stride.horse.square, pole)
      copy arc[..arc.find(obstacle) else panic("an obstacle is always on the arc that it blocks")]
    }
  }
}

// Horses hide the ground, but a square has room to show two of them, or one and a pole.
fn mark(race: Race, trails: Map<Square, Text>, square: Square) -> Text {
  var things: Text = if race.poles.has(square) { "|" } else { "" }
  for horse in race.horses {
    if horse.square == square { things.add_int(horse.number) }
  }

  match things.size {
    0 => trails.get(square) else terrain_mark(race.land.terrain(square))
    1 => if things == "|" { " |" } else { "@{things}" }
    2 => things
    else => "{things.first_bytes(1)}+"
  }
}
