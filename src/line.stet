// A meadow's players wait in one line, which decides who rides in the next race, and in what order.
import ./command { Name }
import ./computer { Style }
import ./refusal { Refusal }

const max_people = 6
const max_computers = 5
const max_horses = 6

// A person has no style, and a computer rider has one.
pub data Player { name: Name, style: Style? = none }

pub fn Player.is_person(self) -> Bool { @style is none }

pub type Line { pub readonly players: List<Player> = [] }
  claim @players.count(player => player.is_person()) <= max_people
  claim @players.count(player => not player.is_person()) <= max_computers
  claim every later in 0..@players.size {
    every earlier in 0..later { @players[earlier].name != @players[later].name }
  }

pub fn Line.new() -> Line { Line {} }

pub fn Line.has_player(self, name: Str) -> Bool { @players.any(player => player.name == name) }

pub spec fn Line.has_person(self, name: Name) -> Bool { @players.has(Player { name }) }

pub fn Line.people(self) -> List<Name> {
  claim every name: Name { result.has(name) == @has_person(name) }
  claim every later in 0..result.size {
    every earlier in 0..later { result[earlier] != result[later] }
  }

  @players.filter(player => player.is_person()).map(player => player.name)
}

pub fn Line.person_count(self) -> Int { @players.count(player => player.is_person()) }

pub fn Line.computer_count(self) -> Int { @players.count(player => not player.is_person()) }

// Returns none unless a computer rider has this name.
pub fn Line.style_of(self, name: Str) -> Style? {
  claim if result is some(style) {
    any player in @players { player.name == name and player.style == style }
  }

  (try @players.first_where(player => player.name == name)).style
}

pub fn Line.add_person(edit self, name: Name) fails Refusal {
  if @has_player(name) { fail Refusal.name_taken }
  if @person_count() >= max_people { fail Refusal.meadow_full }
  @players.push(Player { name })
}

pub fn Line.add_computer(edit self, name: Name, style: Style) fails Refusal {
  if @has_player(name) { fail Refusal.name_taken }
  if @computer_count() >= max_computers { fail Refusal.too_many_computers }
  @players.push(Player { name, style })
}

pub fn Line.remove(edit self, name: Name) { @players.retain(player => player.name != name) }

pub fn Line.send_to_back(edit self, name: Name) {
  place = @players.find_where(player => player.name == name) else panic("nobody has that name")
  player = @players.remove(place)
  @players.push(player)
}

// A computer rider rides if those ahead of it in the line leave it one of the spare horses.
spec fn riders_among(line: [Player], spare_horses: Int) -> [Name] {
  last = line.last() else return []
  ahead = line[..line.size - 1]
  rides = last.is_person() or ahead.count(player => not player.is_person()) < spare_horses
  riders_among(ahead, spare_horses) + if rides { [last.name] } else { [] }
}

// All the people, and as many computer riders as fit, in the line's order.
pub fn Line.next_riders(self) -> List<Name> {
  claim result == riders_among(@players, 6 - @person_count())

  // Computer riders cost no person a ride, and leave no horse unused.
  claim every name: Name {
    if @has_person(name) { result.has(name) }
  }

  claim result.size == min(@players.size, 6)
  claim every rider in result { @has_player(rider) }
  claim every later in 0..result.size {
    every earlier in 0..later { result[earlier] != result[later] }
  }

  var riders = List<Name>(), spare_horses = max_horses - @person_count()
  for place, player in @players {
    invariant spare_horses
      == max(6 - @person_count() - @players[..place].count(other => not other.is_person()), 0)
    invariant riders.size + spare_horses
      == 6 - @person_count() + @players[..place].count(other => other.is_person())

    // Only computer riders are ever passed over.
    invariant every other in @players[..place] {
      if other.is_person() { riders.has(other.name) }
    }

    invariant every rider in riders {
      any other in @players[..place] { other.name == rider }
    }

    if not player.is_person() {
      if spare_horses == 0 { continue }
      spare_horses -= 1
    }

    riders.push(player.name)
  }

  riders
}
