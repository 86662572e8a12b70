// A meadow is where a few players meet to race. This file has its state and what's true of every
// command, and each part has one subject.
part meadow/company, meadow/racing, meadow/timeout, meadow/undo, meadow/computer_turns

import ./command { Action, Name }
import ./computer { Choice, Style, Turn }
import ./field { FieldNumber }
import ./line { Line, Player }
import ./news
import ./race { Move, Race }
import ./refusal { Refusal }

pub type Meadow {
  pub readonly line: Line = Line(),
  race: Race? = none,  // the latest race, which may be over
  turn_began: MonotonicTime,

  // The race just before a person's latest move, until that's taken back or a rider goes out.
  moved_from: Race? = none,
  undo_users: List<Name> = [],  // those here who have used their undo in the latest race
  movers: List<Name> = [],  // the person who made each of its moves, even one that was taken back
}
  // A race never waits for someone who has gone.
  claim if @race_under_way() is some(race) {
    every horse in race.horses { @line.players.any(player => player.name == horse.rider) }
  }

  // An undo would give the turn to a person, and neither bring a horse back nor take one out.
  claim if @race_under_way() is some(race) and @moved_from is some(before) {
    (any player in @line.players { before.rider_to_move() == player.name and player.is_person() })
      and every anyone: Text { before.has_rider(anyone) == race.has_rider(anyone) }
  }

pub fn Meadow.new(now: MonotonicTime) -> Meadow { Meadow { turn_began: now } }

fn Meadow.race_under_way(self) -> read Race? {
  // Other claims ask this function whether there's a race, so it mustn't hide one or revive one.
  claim match @race {
    some(race) if not race.is_over() => result is some(found) and identical(found, race)
    else => result is none
  }

  race = try @race
  if race.is_over() { none } else { race }
}

fn Meadow.is_racing(self) -> Bool { @race_under_way() is not none }

pub type Reply = to_player(Text) | to_everyone(Text)

// Whether an action goes ahead. A try or a look never does anything.
spec fn Meadow.accepts(self, name: Name, action: Action, now: MonotonicTime) -> Bool {
  match action {
    :invite(guest, _) =>
      not @is_racing() and not @line.has_player(guest) and @line.computer_count() < 5
    :dismiss(guest) => not @is_racing()
      and any player in @line.players { player.name == guest and not player.is_person() }
    :start(_) => not @is_racing()
    :play(move) => @race is some(race) and race.rider_to_move() == name and race.allows(move)
    :preview(_) | :look => false
    :undo => @is_racing()
      and not @undo_users.has(name)
      and @moved_from is some(before)
      and before.rider_to_move() == name
    :retire => @race_under_way() is some(race) and race.has_rider(name)
    :timeout => @race_under_way() is some(race)
      and now - @turn_began >= if race.has_rider(name) or race.horses.size == 1 { 3m } else { 15m }
  }
}

// `fresh_field` is for a race that's started without a field's number.
pub fn Meadow.act(
  edit self,
  name: Name,
  action: Action,
  fresh_field: FieldNumber,
  now: MonotonicTime,
) -> Reply {
  proved require not @is_mid_run()

  // Everyone is told of an action that goes ahead. Any other is answered privately, and changes
  // nothing, not even the clock.
  claim (result is :to_everyone(_)) == (old self).accepts(name, action, now)
  claim if result is :to_player(_) { identical(self, old self) }

  // Each part says what its own actions do, to every field.
  claim if result is :to_everyone(text) {
    match action {
      :invite(guest, style) => @has_invited(old self, guest, style)
      :dismiss(guest) => @has_dismissed(old self, guest)
      :start(number) => {
        race = Race(field.generate(number else fresh_field), (old @line).next_riders())
        @has_started(old self, race, now)
      }
      :play(move) => @has_played(old self, name, move, now, text)
      :preview(_) | :look => false
      :undo => @has_undone(old self, name, now)
      :retire => @has_retired(old self, name, now)
      :timeout => @has_timed_out(old self, now)
    }
  }

  // No command costs a person their seat, or gives one to anyone else.
  claim every anyone: Name { @line.has_person(anyone) == (old @line).has_person(anyone) }

  // Short of a new race, nothing changes a result, or gives a horse to someone who has none.
  claim if action is not :start(_) and old @race is some(before) {
    @race is some(race)
      and if before.is_over() {
        identical(race, before)
      } else {
        every anyone: Text { before.has_rider(anyone) or not race.has_rider(anyone) }
      }
  }

  // For a turn's first 15 minutes, nothing that a watcher types can disturb a race between rivals.
  claim if (old self).race_under_way() is some(before) and before.horses.size >= 2 {
    if now - old @turn_began < 15m and every horse in before.horses { horse.rider != name } {
      identical(self, old self)
    }
  }

  match action {
    :invite(guest, style) => :to_everyone(@invite(name, guest, style))
    :dismiss(guest) => :to_everyone(@dismiss(name, guest))
    :start(number) => :to_everyone(@start(name, number else fresh_field, now))
    :play(move) => :to_everyone(@play(name, move, now))
    :preview(move) => :to_player(@preview(move))
    :undo => :to_everyone(@undo(name, now))
    :look => :to_player(@look())
    :retire => :to_everyone(@retire(name, now))
    :timeout => :to_everyone(@call_timeout(name, now))
  } catch reason {
    :to_player(reason.words())
  }
}
