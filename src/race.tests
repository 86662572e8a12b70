fn at(name: Str) -> Square {
  field.parse_square(name) else panic("there's no square {name}")
}

fn Race.places(self) -> List<Text> { @horses.map(horse => field.square_name(horse.square)) }

// A race between ann and bob on an empty field, with their horses on these squares.
fn race_from(ann: Str, bob: Str) -> Race {
  horses: List<Horse> = [
    Horse { number: 1, rider: "ann", square: at(ann) },
    Horse { number: 2, rider: "bob", square: at(bob) },
  ]
  Race { land: Field {}, horses }
}

expect Race(Field {}, ["a"]).places() == ["h3"]
expect Race(Field {}, ["a", "b"]).places() == ["d3", "l3"]

expect Race(Field {}, ["a", "b", "c", "d", "e", "f"]).places()
  == ["b3", "d3", "g3", "i3", "l3", "n3"]

test "every horse swings after a plant or a pull, around anyone's pole" {
  var race = race_from("f10", "h10")
  _ = race.play("ann", :plant(at("e12")))
  expect race.places() == ["g13", "g15"]
  _ = race.play("bob", :plant(at("f15")))
  expect race.places() == ["d14", "f16"]
  _ = race.play("ann", :pull(at("f15")))
  expect race.places() == ["c11", "a13"]
  _ = race.play("bob", :pull(at("e12")))
  expect race.places() == ["c11", "a13"] and race.turn_number == 5
}

test "each bad move is refused with its reason" {
  var race = Race(Field { hedges: Set.of([at("a9")]), ponds: Set.of([at("b9")]) }, ["ann", "bob"])
  expect race.play("bob", :plant(at("a1"))) fails :not_your_turn("ann")
  expect race.play("cat", :plant(at("a1"))) fails :not_racing
  expect race.play("ann", :plant(at("a9"))) fails :not_open(:hedge)
  expect race.play("ann", :plant(at("b9"))) fails :not_open(:pond)
  expect race.play("ann", :plant(at("a34"))) fails :not_open(:hills)
  expect race.play("ann", :plant(at("l3"))) fails :horse_there
  expect race.play("ann", :pull(at("a1"))) fails :no_pole_there
  _ = race.play("ann", :plant(at("a1")))
  expect race.play("bob", :plant(at("a1"))) fails :pole_there
}

test "a rival's pole can win the race for you, and then nothing moves" {
  var race = race_from("h3", "h30")
  _ = race.play("ann", :plant(at("f32")))
  expect race.winners().map(horse => horse.rider) == ["bob"]
  expect race.play("bob", :pull(at("f32"))) fails :race_over
  expect race.retire("bob") fails :race_over
}

test "horses that reach the hills in the same turn share the win" {
  var race = race_from("h30", "h31")
  _ = race.play("ann", :plant(at("f32")))
  expect race.places() == ["h34", "g34"] and race.winners().size == 2
}

test "the turn goes on in order as riders retire" {
  var race = Race(Field {}, ["ann", "bob", "cat", "dan"])
  _ = race.play("ann", :plant(at("a1")))
  race.retire("ann")
  expect race.rider_to_move() == "bob"
  race.retire("bob")
  expect race.rider_to_move() == "cat"
  _ = race.play("cat", :pull(at("a1")))
  race.retire("dan")
  expect race.rider_to_move() == "cat" and race.winners().is_empty()
  race.retire("cat")
  expect race.is_over()
}
