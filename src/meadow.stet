// A meadow is where a few players meet to race. This file has its state and what's true of every
// command, and each part has one subject.
part meadow/company, meadow/racing, meadow/timeout, meadow/undo, meadow/computer_turns

import ./command { Action, Name }
import ./computer { Choice, Style, Turn }
import ./field { FieldNumber }
import ./line { Line, Player }
import ./news
import ./race { Move, Race }
import ./refusal { Refusal }

pub type Meadow {
  pub readonly line: Line = Line(),
  race: Race? = none,  // the latest race, which may be over
  turn_began: MonotonicTime,

  // The race just before a person's latest move, until that's taken back or a rider goes out.
  moved_from: Race? = none,
  undo_users: List<Name> = [],  // those here who have used their undo in the latest race
  movers: List<Name> = [],  // the person who made each of its moves, even one that was taken back
}
  // A race never waits for someone who has gone.
  claim if @race_under_way() is some(race) {
    every horse in race.horses { @line.players.any(player => player.name == horse.rider) }
  }

  // An undo would give the turn to a person, and neither bring a horse back nor take one out.
  claim if @race_under_way() is some(race) and @moved_from is some(before) {
    (any player in @line.players { before.rider_to_move() == player.name and player.is_person() })
      and every anyone: Text { before.has_rider(anyone) == race.has_rider(anyone) }
  }

pub fn Meadow.new(now: MonotonicTime) -> Meadow { Meadow { turn_began: now } }

fn Meadow.race_under_way(self) -> read Race? {
  // Other claims ask this function whether there's a race, so it mustn't hide one or revive one.
  claim match @race {
    some(race) if not race.is_over() => result is some(found) and identical(found, race)
    else => result is none
  }

  race = try @race
  if race.is_over() { none } else { race }
}

fn Meadow.is_racing(self) -> Bool { @race_under_way() is not none }

pub type Reply = to_player(Text) | to_everyone(Text)

// Whether an action goes ahead. A try or a look never does anything.
spec fn Meadow.accepts(self, name: Name, action: Action, now: MonotonicTime) -> Bool {
  match action {
    :invite(guest, _) =>
      not @is_racing() and not @line.has_player(guest) and @line.computer_count() < 5
    :dismiss(guest) => not @is_racing()
      and any player in @line.players { player.name == guest and not player.is_person() }
    :start(_) => not @is_racing()
    :play(move) => @race is some(race) and race.rider_to_move() == name and race.allows(move)
    :preview(_) | :look => false
    :undo => @is_racing()
      and not @undo_users.has(name)
      and @moved_from is some(before)
      and before.rider_to_move() == name
    :retire => @race_under_way() is some(race) and race.has_rider(name)
    :timeout => @race_under_way() is some(race)
      and now - @turn_began >= if race.has_rider(name) or race.horses.size == 1 { 3m } else { 15m }
  }
}

// `fresh_field` is for a race that's started without a field's number.
pub fn Meadow.act(
  edit self,
  name: Name,
  action: Action,
  fresh_field: FieldNumber,
  now: MonotonicTime,
) -> Reply {
  proved require not @is_mid_run()

  // Everyone is told of an action that goes ahead. Any other is answered privately, and changes
  // nothing, not even the clock.
  spec is_accepted = (old self).accepts(name, action, now)
  claim (result is :to_everyone(_)) == is_accepted
  claim if not is_accepted { identical(self, old self) }

  // No command costs a person their seat, or gives one to anyone else.
  claim every anyone: Name { @line.has_person(anyone) == (old @line).has_person(anyone) }

  // A race begins on the field that was asked for, with a fresh clock. Its first rider goes to the
  // back of the line for the next.
  claim if is_accepted and action is :start(number) {
    riders = (old @line).next_riders()
    @race is some(race)
      and identical(race, Race(field.generate(number else fresh_field), riders))
      and @turn_began == now
      and any place, first in old @line.players {
        first.name == riders[0] and @line.players == (old @line.players).without(place) + [first]
      }
  }

  // A computer rider joins the back of the line or leaves it, and the last race stays as it was.
  claim if is_accepted and action is :invite(guest, style) {
    identical(self, Meadow { ..old self, line: @line })
      and @line.players == old @line.players + [Player { name: guest, style }]
  }

  claim if is_accepted and action is :dismiss(guest) {
    identical(self, Meadow { ..old self, line: @line })
      and @line.players == (old @line.players).filter(player => player.name != guest)
  }

  claim if action is :play(_) | :undo | :retire | :timeout { @line.players == old @line.players }

  // A move is one turn of the race, and restarts the clock. The news is of that very turn.
  claim if is_accepted and action is :play(move) and old @race is some(before) {
    (after, strides) = before.after_move(name, move)
    @race is some(race)
      and identical(race, after)
      and @turn_began == now
      and result is :to_everyone(text)
      and text == news.full_turn(name, move, after, strides)
  }

  // What an undo can go back to is the position that the latest move was made from, and a new race
  // has none.
  claim if is_accepted and action is :play(_) { identical(@moved_from, old @race) }
  claim if is_accepted and action is :start(_) { @moved_from is none }

  // An undo goes back to that position, and no further, with a fresh clock.
  claim if is_accepted and action is :undo {
    identical(@race, old @moved_from)
      and @moved_from is none
      and @turn_began == now
      and @race is some(race)
      and race.rider_to_move() == name
  }

  // Only an undo that goes ahead uses one up, and only a new race gives it back.
  claim @undo_users == match action {
    :undo if is_accepted => old @undo_users + [name]
    :start(_) if is_accepted => []
    else => old @undo_users
  }

  // Only a move of their own, in this race, counts as a person's having moved.
  claim @movers == match action {
    :play(_) if is_accepted => old @movers + [name]
    :start(_) if is_accepted => []
    else => old @movers
  }

  // Short of a new race, nothing changes a result, or gives a horse to someone who has none.
  claim if action is not :start(_) and old @race is some(before) {
    @race is some(race)
      and if before.is_over() {
        identical(race, before)
      } else {
        every anyone: Text { before.has_rider(anyone) or not race.has_rider(anyone) }
      }
  }

  // A player can retire only their own horse, and a timeout only that of the rider to move.
  claim if is_accepted and action is :retire { @has_retired(old self, name, now) }
  claim if is_accepted and action is :timeout and old @race is some(before) {
    before.rider_to_move() is some(rider) and @has_retired(old self, rider, now)
  }

  // For a turn's first 15 minutes, nothing that a watcher types can disturb a race between rivals.
  claim if (old self).race_under_way() is some(before) and before.horses.size >= 2 {
    if now - old @turn_began < 15m and every horse in before.horses { horse.rider != name } {
      identical(self, old self)
    }
  }

  match action {
    :invite(guest, style) => :to_everyone(@invite(name, guest, style))
    :dismiss(guest) => :to_everyone(@dismiss(name, guest))
    :start(number) => :to_everyone(@start(name, number else fresh_field, now))
    :play(move) => :to_everyone(@play(name, move, now))
    :preview(move) => :to_player(@preview(move))
    :undo => :to_everyone(@undo(name, now))
    :look => :to_player(@look())
    :retire => :to_everyone(@retire(name, now))
    :timeout => :to_everyone(@call_timeout(name, now))
  } catch reason {
    :to_player(reason.words())
  }
}
