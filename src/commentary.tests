import ./field { Field }
import ./helpers { at }

fn describe_turn(edit game: Race, rider: Str, played: Move) -> Text {
  turn = game.play(rider, played)
  strides(game, turn)
}

test "each kind of stride has its own words" {
  var game = Race(Field { ponds: Set.of([at("i4")]) }, ["ann"])
  expect describe_turn(edit game, "ann", :plant(at("g4")))
    == "@1 ann swings around g4 from h3 to h5.\n"
  expect describe_turn(edit game, "ann", :pull(at("g4")))
    == "@1 ann stays on h5, with no pole to circle.\n"
  expect describe_turn(edit game, "ann", :plant(at("h15")))
    == "@1 ann stays on h5: its arc around h15 meets the fence.\n"
  expect describe_turn(edit game, "ann", :plant(at("i5")))
    == "@1 ann stays on h5: its arc around i5 meets a pond at i4.\n"
  expect poles(game) == "Poles, oldest first: h15 i5\n"
  expect status(game) == "Turn 5 of 60: ann to move.\n"
}

test "a horse that lands on a pole spins on it" {
  var game = Race(Field {}, ["ann"])
  _ = game.play("ann", :plant(at("h13")))
  _ = game.play("ann", :plant(at("c8")))
  expect describe_turn(edit game, "ann", :plant(at("a1"))) == "@1 ann spins on the pole at h13.\n"
}

test "a dead heat names both riders" {
  var game = Race(Field {}, ["ann", "bob"])
  for (rider, name) in [("ann", "a12"), ("bob", "d19"), ("ann", "e28"), ("bob", "e31")] {
    _ = game.play(rider, :plant(at(name)))
  }

  expect status(game).starts_with("A dead heat after 4 turns! ann and bob reach the hills")
}

expect move("ann", :plant(at("o36"))) == "ann plants a pole at o36.\n"
expect move("bob", :pull(at("a1"))) == "bob pulls up the pole at a1.\n"

test "poles are listed by age, and one that's planted again is the youngest" {
  var game = Race(Field {}, ["ann"])
  for name in ["o9", "a9", "h9"] { _ = game.play("ann", :plant(at(name))) }
  expect poles(game) == "Poles, oldest first: o9 a9 h9\n"
  _ = game.play("ann", :pull(at("a9")))
  _ = game.play("ann", :plant(at("a9")))
  expect poles(game) == "Poles, oldest first: o9 h9 a9\n"
}
