// One race: whose turn it is, what a turn does, and who has won.
import ./field { Field }
import ./geometry { Square }
import ./refusal { Refusal }
import ./swing { Swing }

// Night falls after this many turns, which one to six riders can share equally.
pub const turn_limit = 60

pub data Horse { number: Int, rider: Text, square: Square }
pub type Move = plant(Square) | pull(Square)

// What one horse did in a turn. `horse` is as it stood before the swing.
pub type Stride { pub readonly horse: Horse, pub readonly swing: Swing }
  // Every stride can be drawn and put into words.
  claim field.is_inside(@horse.square) and match @swing {
    :no_pole => true
    :completed(pole, landing) => field.is_inside(pole) and field.is_inside(landing)
    :blocked(pole, obstacle) =>
      field.is_inside(pole) and geometry.is_on_arc(obstacle, @horse.square, pole)
  }

pub type Race {
  pub readonly land: Field,
  pub readonly horses: List<Horse>,       // in the order that their riders take turns
  pub readonly poles: List<Square> = [],  // oldest first
  pub readonly turn_number: Int = 1,
  starter_count: Size,          // how many riders began the race
  pub readonly next: Size = 0,  // the index of the horse whose rider moves next
}
  claim 0 <= @turn_number - 1 <= 60  // No race goes past its 60th turn.
  claim @horses.is_empty() or @next < @horses.size
  claim every horse in @horses { not field.is_obstacle(@land.terrain(horse.square)) }
  claim every pole in @poles { @land.terrain(pole) == :open }
  claim every pole in @poles { @poles.count_of(pole) == 1 }

  // The start line is open, and has more squares than there are horses, so there's always a move.
  claim @horses.size < field.height and every row in 0..field.height {
    @land.terrain(Square { column: field.start_column, row }) == :open
  }

  // Nobody has two horses, and so two turns.
  claim every later in 0..@horses.size {
    every earlier in 0..later { @horses[earlier].rider != @horses[later].rider }
  }

// Spreads the riders' horses evenly along the start line. The first rider moves first.
pub fn Race.new(take land: Field, riders: [Text]) -> Race {
  require riders.size < field.height
  require every row in 0..field.height {
    land.terrain(Square { column: field.start_column, row }) == :open
  }

  proved require every later in 0..riders.size {
    every earlier in 0..later { riders[earlier] != riders[later] }
  }

  claim identical(result.land, land) and result.poles.is_empty() and result.turn_number == 1
  claim result.horses.size == riders.size and every index, horse in result.horses {
    horse.rider == riders[index] and horse.square.column == field.start_column
  }

  claim result.rider_to_move() == riders.first() and result.starter_count == riders.size

  var horses = List<Horse>()
  for index, rider in riders {
    invariant horses.size == index and every at, horse in horses {
      horse.rider == riders[at] and horse.square.column == field.start_column
    }

    row = (2 * index + 1) * field.height / (2 * riders.size)
    horses.push(Horse {
      number: index + 1,
      rider,
      square: Square { column: field.start_column, row },
    })
  }

  Race { land, horses, starter_count: riders.size }
}

spec fn Race.has_horse_in_hills(self) -> Bool {
  any horse in @horses { @land.terrain(horse.square) == :hills }
}

fn Race.horses_in_hills(self) -> List<Horse> {
  @horses.filter(horse => @land.terrain(horse.square) == :hills)
}

// A race that's won in the hills on its last turn ends in daylight.
pub fn Race.has_night_fallen(self) -> Bool {
  claim result == (@turn_number - 1 == 60 and not @has_horse_in_hills())

  @turn_number > turn_limit and @horses_in_hills().is_empty()
}

// The horses that have won, in riding order. Several are a dead heat, since all swing at once.
pub fn Race.winners(self) -> List<Horse> {
  claim every horse: Horse {
    result.has(horse)
      == (@horses.has(horse)
        and if @has_horse_in_hills() {
          @land.terrain(horse.square) == :hills
        } else {
          @has_night_fallen()
            and @starter_count >= 2
            and every rival in @horses { rival.square.column <= horse.square.column }
        })
  }

  if not @has_night_fallen() { return @horses_in_hills() }
  if @starter_count < 2 { return [] }  // A rider who started alone has nobody to beat.
  @horses.filter(horse => @horses.all(rival => rival.square.column <= horse.square.column))
}

pub fn Race.is_over(self) -> Bool {
  claim result == (@horses.is_empty() or @has_horse_in_hills() or @turn_number - 1 == 60)

  @horses.is_empty() or not @horses_in_hills().is_empty() or @has_night_fallen()
}

// Whose turn it is, or none once the race is over.
pub fn Race.rider_to_move(self) -> Text? {
  claim if result is some(rider) {
    not @is_over() and rider == @horses[@next].rider
  } else {
    @is_over()
  }

  if @is_over() { none } else { @horses[@next].rider }
}

pub fn Race.has_rider(self, rider: Str) -> Bool { @horses.any(horse => horse.rider == rider) }

pub spec fn Race.allows(self, move: Move) -> Bool {
  match move {
    :plant(square) => @land.terrain(square) == :open
      and not @poles.has(square)
      and every horse in @horses { horse.square != square }
    :pull(square) => @poles.has(square)
  }
}

pub proof fn has_a_move(race: Race) {
  claim any move: Move { race.allows(move) }

  spec taken_rows = race.horses.map(horse => Int(horse.square.row))
  if every row in 0..field.height { taken_rows.has(row) } {
    pigeonhole(range_list(0, field.height), row => row, taken_rows)
  }

  prove every row in 0..field.height {
    square = Square { column: field.start_column, row }
    taken_rows.has(row) or race.allows(:plant(square)) or race.allows(:pull(square))
  }
}

fn Race.refusal(self, rider: Str, move: Move) -> Refusal? {
  to_move = @rider_to_move() else return :race_over
  if rider != to_move {
    return if @has_rider(rider) { :not_your_turn(to_move) } else { :not_racing }
  }

  @move_refusal(move)
}

// What's wrong with a move, whoever makes it.
pub fn Race.move_refusal(self, move: Move) -> Refusal? {
  claim (result is none) == @allows(move)

  match move {
    :plant(square) if @land.terrain(square) != :open => :not_open(@land.terrain(square))
    :plant(square) if @poles.has(square) => :pole_there
    :plant(square) if @horses.any(horse => horse.square == square) => :horse_there
    :pull(square) if not @poles.has(square) => :no_pole_there
    :plant(_) | :pull(_) => none
  }
}

// Plays one turn, and returns what each horse did.
pub fn Race.play(edit self, rider: Str, move: Move) -> List<Stride> fails Refusal {
  claim never panics
  claim succeeds == ((old self).rider_to_move() == rider and (old self).allows(move))
  claim if fails { identical(self, old self) }
  claim identical(@land, old @land) and @horses.size == (old @horses).size
  claim @starter_count == old @starter_count

  // Exactly one pole comes or goes, and the others keep their order of age.
  claim if succeeds {
    match move {
      :plant(square) => @poles == old @poles + [square]
      :pull(square) => @poles == (old @poles).filter(pole => pole != square)
    }
  }

  // Then every horse follows the rule, whoever planted its pole, and the report of it is true.
  claim if succeeds {
    result.size == @horses.size and every index, before in old @horses {
      after = @horses[index]
      swing.follows_rule(@land, @poles, before.square, after.square)
        and after == Horse { ..before, square: result[index].swing.end(before.square) }
        and result[index].horse == before
        and swing.is_true_report(@land, @poles, before.square, result[index].swing)
    }
  }

  // The turn passes to the next rider.
  claim if succeeds { @next == (old @next + 1) % @horses.size }
  claim if succeeds { @turn_number == old @turn_number + 1 }

  // Once a horse has won, nobody can overtake it or swing it back. Nor does anyone ride by night.
  claim if not (old self).winners().is_empty() { identical(self, old self) }
  claim if (old self).is_over() { identical(self, old self) }

  if @refusal(rider, move) is some(reason) { fail reason }
  before = @horses
  @advance(move)
  before.map(horse => Stride { horse, swing: swing.swing(@land, @poles, horse.square) })
}

fn Race.advance(edit self, move: Move) {
  proved require not @is_over() and @allows(move)

  match move {
    :plant(square) => @poles.push(square)
    :pull(square) => @poles.retain(pole => pole != square)
  }

  for edit horse in @horses {
    horse.square = swing.destination(@land, @poles, horse.square)
  }

  @next = (@next + 1) % @horses.size
  @turn_number += 1
}

// What `play` would make of this race, and what it would return.
pub fn Race.after_move(self, rider: Str, move: Move) -> (Race, List<Stride>) fails Refusal {
  var race = copy self
  strides = race.play(rider, move)
  (race, strides)
}

// The race after a legal move by the rider whose turn it is, without the cost of a report.
pub fn Race.position_after(self, move: Move) -> Race {
  proved require not @is_over() and @allows(move)
  claim never panics
  claim identical(result, @after_move(@horses[@next].rider, move).0)
  claim result.turn_number == @turn_number + 1

  var race = copy self
  race.advance(move)
  race
}

// Takes a rider's horse off the field. The others still have to ride on to win.
pub fn Race.retire(edit self, rider: Str) fails Refusal {
  claim succeeds == (not (old self).is_over() and (old self).has_rider(rider))
  claim if fails { identical(self, old self) }
  claim identical(@land, old @land) and @poles == old @poles
  claim @turn_number == old @turn_number and @starter_count == old @starter_count
  claim if succeeds {
    any index, horse in old @horses {
      horse.rider == rider and @horses == (old @horses).without(index)
    }
  }

  // Nobody loses their turn because someone else has left.
  claim if (old self).rider_to_move() != rider { @rider_to_move() == (old self).rider_to_move() }

  // If it was this rider's turn, it passes to the next, as it would have after a move.
  claim if (old self).rider_to_move() == rider and not @horses.is_empty() {
    @rider_to_move() == (old @horses)[(old @next + 1) % (old @horses).size].rider
  }

  // The rider is out, everyone else is still in, and nobody wins by being left alone.
  claim if succeeds {
    @winners().is_empty() and every anyone: Text {
      @has_rider(anyone) == ((old self).has_rider(anyone) and anyone != rider)
    }
  }

  if @is_over() { fail Refusal.race_over }
  index = @horses.find_where(horse => horse.rider == rider) else fail Refusal.not_racing
  _ = @horses.remove(index)
  if index < @next { @next -= 1 }
  if @next == @horses.size { @next = 0 }
}

// What `retire` would make of this race.
pub fn Race.after_retiring(self, rider: Str) -> Race fails Refusal {
  var race = copy self
  race.retire(rider)
  race
}
