import math { pi }

const origin = Square { column: 0, row: 0 }

fn at(column: Int, row: Int) -> Square { Square { column, row } }

test "a horse south of its pole goes east, then north, then west, then back" {
  pole = at(10, 5)
  expect quarter_turn(at(10, 8), pole) == at(13, 5)
  expect quarter_turn(at(13, 5), pole) == at(10, 2)
  expect quarter_turn(at(10, 2), pole) == at(7, 5)
  expect quarter_turn(at(7, 5), pole) == at(10, 8)
}

expect arc(origin, origin) == [origin]
expect arc(at(0, 1), origin) == [at(0, 1), at(1, 1), at(1, 0)]
expect arc(at(-1, 1), origin) == [at(-1, 1), at(0, 1), at(1, 1)]

fn square_at_angle(radius: F64, angle: F64) -> Square {
  column = (radius * angle.cos()).round().to_int() else panic("the radius is too large")
  row = (-radius * angle.sin()).round().to_int() else panic("the radius is too large")
  at(column, row)
}

// Follows the curve with trigonometry, and adds each square that it enters between two angles. It
// halves each stretch until its ends are in the same square, or it's too short to clip a corner.
fn follow(edit squares: List<Square>, radius: F64, from: F64, to: F64) {
  last = square_at_angle(radius, to)
  is_short = (to - from) * radius < 0.1
  if is_short and square_at_angle(radius, from) == last { return }
  if to - from < 1e-9 { return squares.push(last) }
  follow(edit squares, radius, from, (from + to) / 2.0)
  follow(edit squares, radius, (from + to) / 2.0, to)
}

test "every arc that a field has room for matches one traced with sines and cosines" {
  set_time_limit(120s)
  for column in -35..=35 {
    for row in -14..=14 {
      radius = F64(column * column + row * row).sqrt()
      angle = F64(-row).atan2(F64(column))
      var traced: List<Square> = [at(column, row)]
      follow(edit traced, radius, angle, angle + pi / 2.0)
      expect arc(at(column, row), origin) == traced
      expect traced.last() == quarter_turn(at(column, row), origin)
    }
  }
}
