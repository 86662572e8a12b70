import ./commentary
import ./computer { Style, choose_move }
import ./helpers { at, move_on }
import ./picture

fn Race.places(self) -> List<Text> { @horses.map(horse => field.square_name(horse.square)) }

// A race on an empty field, with the horses of ann, bob and so on standing on these squares. Only
// this module can place horses, so the tests of how unusual places are shown, and of what a
// computer rider does in them, are here too.
fn race_from(places: [Str]) -> Race {
  riders = ["ann", "bob", "cat", "dan", "eve", "fay"]
  horses = List.filled_by(places.size, i => Horse {
    number: i + 1,
    rider: riders[i],
    square: at(places[i]),
  })

  Race { land: Field {}, horses, starter_count: horses.size }
}

expect Race(Field {}, ["a"]).places() == ["h3"]
expect Race(Field {}, ["a", "b"]).places() == ["d3", "l3"]

expect Race(Field {}, ["a", "b", "c", "d"]).places() == ["b3", "f3", "j3", "n3"]
expect Race(Field {}, ["a", "b", "c", "d", "e"]).places() == ["b3", "e3", "h3", "k3", "n3"]

expect Race(Field {}, ["a", "b", "c", "d", "e", "f"]).places()
  == ["b3", "d3", "g3", "i3", "l3", "n3"]

test "every horse swings after a plant or a pull, around anyone's pole" {
  var race = race_from(["f10", "h10"])
  _ = race.play("ann", :plant(at("e12")))
  expect race.places() == ["g13", "g15"]
  _ = race.play("bob", :plant(at("f15")))
  expect race.places() == ["d14", "f16"]
  _ = race.play("ann", :pull(at("f15")))
  expect race.places() == ["c11", "a13"]
  _ = race.play("bob", :pull(at("e12")))
  expect race.places() == ["c11", "a13"] and race.turn_number == 5
}

test "each bad move is refused with its reason" {
  var race = Race(Field { hedges: Set.of([at("a9")]), ponds: Set.of([at("b9")]) }, ["ann", "bob"])
  expect race.play("bob", :plant(at("a1"))) fails :not_your_turn("ann")
  expect race.play("cat", :plant(at("a1"))) fails :not_racing
  expect race.play("ann", :plant(at("a9"))) fails :not_open(:hedge)
  expect race.play("ann", :plant(at("b9"))) fails :not_open(:pond)
  expect race.play("ann", :plant(at("a34"))) fails :not_open(:hills)
  expect race.play("ann", :plant(at("l3"))) fails :horse_there
  expect race.play("ann", :pull(at("a1"))) fails :no_pole_there
  _ = race.play("ann", :plant(at("a1")))
  expect race.play("bob", :plant(at("a1"))) fails :pole_there
}

test "a rival's pole can win the race for you, and then nothing moves" {
  var race = race_from(["h3", "h30"])
  _ = race.play("ann", :plant(at("f32")))
  expect race.winners().map(horse => horse.rider) == ["bob"]
  expect race.play("bob", :pull(at("f32"))) fails :race_over
  expect race.retire("bob") fails :race_over
}

test "horses that reach the hills in the same turn share the win" {
  var race = race_from(["h30", "h31"])
  _ = race.play("ann", :plant(at("f32")))
  expect race.places() == ["h34", "g34"] and race.winners().size == 2
}

test "the turn goes on in order as riders retire" {
  var race = Race(Field {}, ["ann", "bob", "cat", "dan"])
  _ = race.play("ann", :plant(at("a1")))
  race.retire("ann")
  expect race.rider_to_move() == "bob"
  race.retire("bob")
  expect race.rider_to_move() == "cat"
  _ = race.play("cat", :pull(at("a1")))
  race.retire("dan")
  expect race.rider_to_move() == "cat" and race.winners().is_empty()
  race.retire("cat")
  expect race.is_over()
}

test "an arc that only passes over the hills doesn't win" {
  var race = race_from(["h3", "k33"])
  strides = race.play("ann", :plant(at("h30")))
  expect strides[1].swing == :completed(at("h30"), at("e33"))
  expect geometry.arc(at("k33"), at("h30")).has(at("h34"))
  expect not race.is_over()
}

test "just the horses in the hills are announced, wherever they come in the order" {
  (places, ending) = each(
    (["h3", "h30", "j3", "k3"], "bob's horse reaches the hills after 1 turn. bob wins!"),
    (["h3", "i3", "j3", "h30"], "dan's horse reaches the hills after 1 turn. dan wins!"),
    (
      ["h30", "i3", "h31", "h32"],
      "A dead heat after 1 turn! ann and cat and dan reach the hills together.",
    ),
  )
  var race = race_from(places)
  _ = race.play("ann", :plant(at("f32")))
  expect commentary.status(race) == "{ending}\nType start for a new race.\n"
}

// Plants and pulls up a pole so far away that the fence blocks every horse in these tests.
fn Race.mark_time(edit self, turn_count: Int) {
  for _ in 0..turn_count {
    rider = @rider_to_move() else panic("the race ended early")
    _ = @play(rider, move_on(at("o33"), @poles))
  }
}

test "at nightfall the highest column wins, whatever the row, and ties are named in order" {
  (places, ending) = each(
    (["a4", "o3", "h3"], "ann's horse is nearest the hills. ann wins!"),
    (["h3", "a9", "o10"], "cat's horse is nearest the hills. cat wins!"),
    (["h5", "h5"], "A dead heat! ann and bob are nearest the hills."),
    (["o5", "h4", "h5", "a5"], "A dead heat! ann and cat and dan are nearest the hills."),
  )
  var race = race_from(places)
  race.mark_time(59)
  expect race.winners().is_empty() and not race.is_over()
  race.mark_time(1)
  expect commentary.status(race)
    == "Night falls after 60 turns. {ending}\nType start for a new race.\n"
  expect race.play("ann", :plant(at("a1"))) fails :race_over
  expect race.retire("ann") fails :race_over
}

test "the swings of the 60th turn count at nightfall" {
  var race = race_from(["h3", "a5"])
  race.mark_time(58)
  _ = race.play("ann", :plant(at("o33")))
  _ = race.play("bob", :plant(at("f5")))
  expect race.places() == ["h7", "a5"]
  expect race.winners().map(horse => horse.rider) == ["ann"]
}

test "horses that land in the hills in the 60th turn share the win, whatever their columns" {
  var race = race_from(["h30", "i30"])
  race.mark_time(59)
  _ = race.play("bob", :plant(at("f32")))
  expect race.places() == ["h34", "h35"]
  expect commentary.status(race).starts_with("A dead heat after 60 turns! ann and bob reach")
}

test "horses that share a square are drawn in its two characters" {
  var race = race_from(["a1", "a2", "a2", "a2", "a3", "a3"])
  expect picture.draw(race).lines()[2].starts_with("a @12+56 . .")
  race.poles = [at("a1"), at("a3"), at("a4")]
  expect picture.draw(race).lines()[2].starts_with("a |12+|+ | .")
}

// Whether ann, whose turn it is, can plant a pole anywhere that takes her horse off its square.
fn Race.can_swing_away(self) -> Bool {
  for row in 0..field.height {
    for column in 0..field.width {
      (after, _) = @after_move("ann", :plant(Square { column, row })) catch _ { continue }
      if after.places() != @places() { return true }
    }
  }

  false
}

test "a horse that lands between a pond and the northern fence can swing away" {
  var race = Race(field.generate(10), ["ann"])
  for name in ["a10", "f12"] { _ = race.play("ann", :plant(at(name))) }
  expect race.places() == ["a14"]
  expect race.can_swing_away()
}

test "a horse in the corner by the hills can swing away" {
  expect Race { ..race_from(["a33"]), land: field.generate(4) }.can_swing_away()
}

fn Race.choice(self, style: Style, must_go_on: Bool = false) -> Move {
  choose_move(self, style, must_go_on)
}

fn Race.after_choice(self, style: Style, must_go_on: Bool = false) -> Race {
  move = @choice(style, must_go_on)
  (after, _) = @after_move(@rider_to_move() else panic("it's over"), move)
  after
}

fn Race.winning_riders(self) -> List<Text> { @winners().map(horse => horse.rider) }

test "a computer rider wins alone if it can, and shares a win if it can't" {
  style = each(Style.all)
  expect race_from(["h32", "g32"]).after_choice(style).winning_riders() == ["ann"]
  expect race_from(["h32", "h32"]).after_choice(style).winning_riders() == ["ann", "bob"]
}

test "a computer rider passes up a win while the race must go on" {
  race = race_from(each(["h32", "g32"], ["h32", "h32"]))
  expect not race.after_choice(each(Style.all), must_go_on: true).is_over()
}

test "if every move that it considers ends the race, a computer rider chooses as ever" {
  style = each(Style.all)
  race = Race { ..race_from(["h32", "g32"]), turn_number: 60 }
  expect race.choice(style, must_go_on: true) == race.choice(style)

  // No pole near ann's horse is near enough to keep bob's out of the hills.
  lost = Race { ..race_from(["h12", "h33"]), poles: [at("f33")] }
  expect lost.after_choice(:gentle, must_go_on: true).winning_riders() == ["bob"]
}

test "a computer rider gives up its stride to stop a rival from winning, if it sees how" {
  race = Race { ..race_from(["h12", "h33"]), poles: [at("f33")] }
  expect not race.after_choice(each(Style.steady, Style.sly)).is_over()
  expect race.after_choice(:gentle).winning_riders() == ["bob"]
}

// A pole that swings both of these horses leaves bob's one column further east.
test "in the 60th turn a computer rider would rather lead than go far" {
  race = race_from(["h3", "i3"])
  by_day = Race { ..race, turn_number: 59 }.after_choice(:steady)
  by_night = Race { ..race, turn_number: 60 }.after_choice(:steady)
  expect by_night.winning_riders() == ["ann"]
  expect by_night.horses[0].square.column < by_day.horses[0].square.column
}

test "a sly rider with no rival left rides as a steady one does" {
  race = Race { ..race_from(["h3"]), land: field.generate(7), starter_count: 2 }
  expect race.choice(:sly) == race.choice(:steady)
}

test "of equal moves a computer rider takes the oldest pull, or else the first square" {
  // Ponds on all four sides block every swing.
  ponds = Set.of(["g10", "i10", "h9", "h11", "g9", "g11", "i9", "i11"].map(at))
  race = Race { ..race_from(["h10"]), land: Field { ponds } }
  expect race.choice(:steady) == :plant(at("a1"))
  expect race.choice(:gentle) == :plant(at("f8"))

  planted = Race { ..race, poles: ["j13", "k12", "j12", "f8"].map(at) }
  expect planted.choice(:steady) == :pull(at("j13"))
  expect planted.choice(:gentle) == :pull(at("j12"))
}

test "a gentle rider with no move near its horse considers them all" {
  ponds = Set.of(["m31", "m32", "n31", "n32", "o31", "o32"].map(at))
  race = Race { ..race_from(["o33", "n33", "m33"]), land: Field { ponds } }
  expect race.choice(:gentle) == race.choice(:steady)
}
