import ./helpers { at }

const open_country = Field {}

expect swing(open_country, [], at("h3")) == :no_pole

test "a distant pole gives a huge stride, and a close one ruins it" {
  expect swing(open_country, [at("a10")], at("h3")) == :completed(at("a10"), at("h17"))
  expect swing(open_country, [at("a10"), at("i3")], at("h3")) == :completed(at("i3"), at("i2"))
}

test "distance is measured in a straight line, and a tie goes to the older pole" {
  // Both poles are five squares away, one of them by a 3-4-5 triangle.
  expect swing(open_country, [at("c10"), at("e14")], at("h10")) == :completed(at("c10"), at("c15"))
  expect swing(open_country, [at("e14"), at("c10")], at("h10")) == :completed(at("e14"), at("i17"))
}

test "a hedge or a pond stops a horse anywhere on its arc, but not between it and its pole" {
  for square in [at("k10"), at("h17")] {
    land = each(Field { hedges: Set.of([square]) }, Field { ponds: Set.of([square]) })
    expect swing(land, [at("a10")], at("h3")) == :blocked(at("a10"), square)
  }

  beside = Field { hedges: Set.of([at("e6"), at("h10"), at("j10"), at("l10"), at("g18")]) }
  expect swing(beside, [at("a10")], at("h3")) == :completed(at("a10"), at("h17"))
}

test "the first obstacle on the arc is the one reported" {
  land = Field { hedges: Set.of([at("h17")]), ponds: Set.of([at("k10")]) }
  expect swing(land, [at("a10")], at("h3")) == :blocked(at("a10"), at("k10"))
}

test "the fence stops an arc that would leave the field and come back" {
  expect swing(open_country, [at("h10")], at("o3")) is :blocked(_, Square { row: 15, .. })
}

test "a horse that has landed on a pole spins where it is" {
  expect swing(open_country, [at("a1"), at("h3")], at("h3")) == :completed(at("h3"), at("h3"))
}

test "a horse's destination is where its swing ends, for a pole on any square" {
  land = field.generate(7)
  start = at(each("h3", "a14", "o20", "e33"))
  for row in 0..field.height {
    for column in 0..field.width {
      poles = [Square { column, row }]
      expect destination(land, poles, start) == swing(land, poles, start).end(start)
    }
  }
}
