// A meadow is where a few players meet to race.
import ./command { Action, Name }
import ./computer { Choice, Style, Turn }
import ./field { FieldNumber }
import ./line { Line, Player }
import ./news
import ./race { Move, Race }
import ./refusal { Refusal }

// After this long, another player may call a timeout. Nothing happens unless one does, so friends
// can take as long as they like.
const thinking_time = 3m

// A watcher waits longer, so that a stranger can't walk in on friends who have paused and soon end
// their race.
const watcher_wait = 15m

pub type Meadow {
  pub readonly line: Line = Line(),
  race: Race? = none,  // the latest race, which may be over
  turn_began: MonotonicTime,

  // The race just before a person's latest move, until that's taken back or a rider goes out.
  moved_from: Race? = none,
  undo_users: List<Name> = [],  // those here who have used their undo in the latest race
  movers: List<Name> = [],  // the person who made each of its moves, even one that was taken back
}
  // A race never waits for someone who has gone.
  claim if @race is some(race) and not race.is_over() {
    every horse in race.horses { @line.players.any(player => player.name == horse.rider) }
  }

  // An undo would give the turn to a person, and neither bring a horse back nor take one out.
  claim if @race is some(race) and not race.is_over() and @moved_from is some(before) {
    (any player in @line.players { before.rider_to_move() == player.name and player.is_person() })
      and every anyone: Text { before.has_rider(anyone) == race.has_rider(anyone) }
  }

pub fn Meadow.new(now: MonotonicTime) -> Meadow { Meadow { turn_began: now } }

fn Meadow.is_racing(self) -> Bool { @race is some(race) and not race.is_over() }

// A run of computer turns is under way. Until `ride` has ended it, nobody may come, go or act.
pub fn Meadow.is_mid_run(self) -> Bool {
  // Otherwise a race that's under way has a person to move.
  claim result
    == (@race is some(race)
      and race.rider_to_move() is some(rider)
      and not any player in @line.players { player.name == rider and player.is_person() })

  @style_to_move() is not none
}

// Returns the news for everyone in the meadow.
pub fn Meadow.join(edit self, name: Name) -> Text fails Refusal {
  proved require not @is_mid_run()
  claim succeeds == (not (old @line).has_player(name) and (old @line).person_count() < 6)
  claim @line.players
    == if succeeds { old @line.players + [Player { name }] } else { old @line.players }

  // A newcomer neither disturbs a race, buys its rider any time nor costs anyone an undo.
  claim identical(self, Meadow { ..old self, line: @line })

  @line.add_person(name)
  news.arrival(name, @line)
}

// What a player who has just joined should see.
pub fn Meadow.welcome(self) -> Text {
  if @race is some(race) and not race.is_over() { return news.welcome_to_watch(race) }

  news.welcome_between_races(@line)
}

// Returns the news for those who remain.
pub fn Meadow.leave(edit self, name: Name, now: MonotonicTime) -> Text {
  proved require not @is_mid_run()

  // This runs as a connection ends, where a panic would leave the seat taken for good.
  claim never panics
  claim @line.players == (old @line.players).filter(player => player.name != name)

  // Leaving is retiring. It can't undo a win, and a watcher's going makes no difference.
  claim if (old self).accepts(name, :retire, now) {
    @has_retired(old self, name, now)
  } else {
    identical(@race, old @race)
      and @turn_began == old @turn_began
      and identical(@moved_from, old @moved_from)
  }

  claim @undo_users == (old @undo_users).filter(user => user != name)
  claim @movers == old @movers

  var text = news.departure(name)
  if @race is some(race) and not race.is_over() and race.has_rider(name) {
    text += @retire(name, now) catch _ {
      panic("a rider can always retire from a race that's under way")
    }
  }

  @line.remove(name)
  @undo_users.retain(user => user != name)  // Whoever takes the name next is someone else.
  text
}

pub type Reply = to_player(Text) | to_everyone(Text)

// Whether an action goes ahead. A try or a look never does anything.
spec fn Meadow.accepts(self, name: Name, action: Action, now: MonotonicTime) -> Bool {
  match action {
    :invite(guest, _) =>
      not @is_racing() and not @line.has_player(guest) and @line.computer_count() < 5
    :dismiss(guest) => not @is_racing()
      and any player in @line.players { player.name == guest and not player.is_person() }
    :start(_) => not @is_racing()
    :play(move) => @race is some(race) and race.rider_to_move() == name and race.allows(move)
    :preview(_) | :look => false
    :undo => @is_racing()
      and not @undo_users.has(name)
      and @moved_from is some(before)
      and before.rider_to_move() == name
    :retire => @race is some(race) and not race.is_over() and race.has_rider(name)
    :timeout => @race is some(race)
      and not race.is_over()
      and now - @turn_began >= if race.has_rider(name) or race.horses.size == 1 { 3m } else { 15m }
  }
}

// `fresh_field` is for a race that's started without a field's number.
pub fn Meadow.act(
  edit self,
  name: Name,
  action: Action,
  fresh_field: FieldNumber,
  now: MonotonicTime,
) -> Reply {
  proved require not @is_mid_run()

  // Everyone is told of an action that goes ahead. Any other is answered privately, and changes
  // nothing, not even the clock.
  spec is_accepted = (old self).accepts(name, action, now)
  claim (result is :to_everyone(_)) == is_accepted
  claim if not is_accepted { identical(self, old self) }

  // No command costs a person their seat, or gives one to anyone else.
  claim every anyone: Name { @line.has_person(anyone) == (old @line).has_person(anyone) }

  // A race begins on the field that was asked for, with a fresh clock. Its first rider goes to the
  // back of the line for the next.
  claim if is_accepted and action is :start(number) {
    riders = (old @line).next_riders()
    @race is some(race)
      and identical(race, Race(field.generate(number else fresh_field), riders))
      and @turn_began == now
      and any place, first in old @line.players {
        first.name == riders[0] and @line.players == (old @line.players).without(place) + [first]
      }
  }

  // A computer rider joins the back of the line or leaves it, and the last race stays as it was.
  claim if is_accepted and action is :invite(guest, style) {
    identical(self, Meadow { ..old self, line: @line })
      and @line.players == old @line.players + [Player { name: guest, style }]
  }

  claim if is_accepted and action is :dismiss(guest) {
    identical(self, Meadow { ..old self, line: @line })
      and @line.players == (old @line.players).filter(player => player.name != guest)
  }

  claim if action is :play(_) | :undo | :retire | :timeout { @line.players == old @line.players }

  // A move is one turn of the race, and restarts the clock. The news is of that very turn.
  claim if is_accepted and action is :play(move) and old @race is some(before) {
    (after, strides) = before.after_move(name, move)
    @race is some(race)
      and identical(race, after)
      and @turn_began == now
      and result is :to_everyone(text)
      and text == news.full_turn(name, move, after, strides)
  }

  // What an undo can go back to is the position that the latest move was made from, and a new race
  // has none.
  claim if is_accepted and action is :play(_) { identical(@moved_from, old @race) }
  claim if is_accepted and action is :start(_) { @moved_from is none }

  // An undo goes back to that position, and no further, with a fresh clock.
  claim if is_accepted and action is :undo {
    identical(@race, old @moved_from)
      and @moved_from is none
      and @turn_began == now
      and @race is some(race)
      and race.rider_to_move() == name
  }

  // Only an undo that goes ahead uses one up, and only a new race gives it back.
  claim @undo_users == match action {
    :undo if is_accepted => old @undo_users + [name]
    :start(_) if is_accepted => []
    else => old @undo_users
  }

  // Only a move of their own, in this race, counts as a person's having moved.
  claim @movers == match action {
    :play(_) if is_accepted => old @movers + [name]
    :start(_) if is_accepted => []
    else => old @movers
  }

  // Short of a new race, nothing changes a result, or gives a horse to someone who has none.
  claim if action is not :start(_) and old @race is some(before) {
    @race is some(race)
      and if before.is_over() {
        identical(race, before)
      } else {
        every anyone: Text { before.has_rider(anyone) or not race.has_rider(anyone) }
      }
  }

  // A player can retire only their own horse, and a timeout only that of the rider to move.
  claim if is_accepted and action is :retire { @has_retired(old self, name, now) }
  claim if is_accepted and action is :timeout and old @race is some(before) {
    before.rider_to_move() is some(rider) and @has_retired(old self, rider, now)
  }

  // For a turn's first 15 minutes, nothing that a watcher types can disturb a race between rivals.
  claim if old @race is some(before) and not before.is_over() and before.horses.size >= 2 {
    if now - old @turn_began < 15m and every horse in before.horses { horse.rider != name } {
      identical(self, old self)
    }
  }

  match action {
    :invite(guest, style) => :to_everyone(@invite(name, guest, style))
    :dismiss(guest) => :to_everyone(@dismiss(name, guest))
    :start(number) => :to_everyone(@start(name, number else fresh_field, now))
    :play(move) => :to_everyone(@play(name, move, now))
    :preview(move) => :to_player(@preview(move))
    :undo => :to_everyone(@undo(name, now))
    :look => :to_player(@look())
    :retire => :to_everyone(@retire(name, now))
    :timeout => :to_everyone(@call_timeout(name, now))
  } catch reason {
    :to_player(reason.words())
  }
}

fn Meadow.invite(edit self, host: Name, guest: Name, style: Style) -> Text fails Refusal {
  if @is_racing() { fail Refusal.race_under_way }
  @line.add_computer(guest, style)
  news.invitation(host, guest, @line)
}

fn Meadow.dismiss(edit self, host: Name, guest: Name) -> Text fails Refusal {
  if @is_racing() { fail Refusal.race_under_way }
  if @line.style_of(guest) is none { fail Refusal.no_such_computer }
  @line.remove(guest)
  news.dismissal(host, guest, @line)
}

fn Meadow.start(edit self, name: Name, number: FieldNumber, now: MonotonicTime) -> Text
    fails Refusal {
  // Nobody can escape a losing race by starting another.
  claim if old @race is some(before) and not before.is_over() { identical(self, old self) }

  if @is_racing() { fail Refusal.race_under_way }

  riders = @line.next_riders()
  race = Race(field.generate(number), riders)
  text = news.start(name, number, race)
  @race = race
  @turn_began = now
  @moved_from = none
  @undo_users.clear()
  @movers.clear()

  // Moving first is an advantage, so it goes to each rider in turn.
  @line.send_to_back(riders[0])
  text
}

fn Meadow.play(edit self, name: Name, move: Move, now: MonotonicTime) -> Text fails Refusal {
  proved require not @is_mid_run()

  edit race = @race else fail Refusal.no_race_yet
  before = copy race
  strides = race.play(name, move)
  @moved_from = before
  @movers.push(name)
  @turn_began = now
  news.full_turn(name, move, race, strides)
}

fn Meadow.undo(edit self, name: Name, now: MonotonicTime) -> Text fails Refusal {
  race = @race else fail Refusal.no_move_to_undo
  if race.has_rider(name) and @undo_users.has(name) { fail Refusal.undo_used }

  // A result is final, even if a slip brought it about.
  if race.is_over() { fail Refusal.no_move_to_undo }
  before = @moved_from else fail Refusal.no_move_to_undo
  if before.rider_to_move() != name { fail Refusal.no_move_to_undo }

  prove every horse in before.horses { race.has_rider(horse.rider) }
  @race = before
  @turn_began = now
  @moved_from = none
  @undo_users.push(name)
  news.undo(name, before)
}

// Straight after my move, nobody else can take it back. If I do, the race is just as it was.
pub proof fn undo_reverses_a_move(
  meadow: Meadow,
  mover: Name,
  move: Move,
  caller: Name,
  now: MonotonicTime,
  later: MonotonicTime,
) {
  require not meadow.is_mid_run() and meadow.accepts(mover, :play(move), now)

  claim if meadow.after(mover, :play(move), now) returns moved {
    moved.accepts(caller, :undo, later)
        == (caller == mover and moved.is_racing() and not meadow.undo_users.has(mover))
      and if not moved.is_mid_run()
          and moved.accepts(caller, :undo, later)
          and moved.after(caller, :undo, later) returns undone {
            identical(undone.race, meadow.race)
          }
  }
}

// What `act` would make of this meadow.
fn Meadow.after(self, name: Name, action: Action, now: MonotonicTime) -> Meadow {
  proved require not @is_mid_run()

  var meadow = copy self
  _ = meadow.act(name, action, 0, now)
  meadow
}

// Arcs are hard to judge by eye, so anyone may try a move at any time, on a copy of the race.
fn Meadow.preview(self, move: Move) -> Text fails Refusal {
  race = @race else fail Refusal.no_race_yet
  (trial, strides) = race.after_move(race.rider_to_move() else fail Refusal.race_over, move)
  news.preview(trial, strides)
}

fn Meadow.look(self) -> Text fails Refusal { news.overview(@race else fail Refusal.no_race_yet) }

// The rider's horse has left the race, no earlier move can be taken back, and the clock has
// restarted only if it was their turn.
spec fn Meadow.has_retired(self, before: Meadow, rider: Str, now: MonotonicTime) -> Bool {
  race = before.race else return false
  race.after_retiring(rider) returns after
    and @race is some(latest)
    and identical(latest, after)
    and @moved_from is none
    and @turn_began == if race.rider_to_move() == rider { now } else { before.turn_began }
}

fn Meadow.retire(edit self, name: Str, now: MonotonicTime) -> Text fails Refusal {
  edit race = @race else fail Refusal.no_race_yet
  was_to_move = race.rider_to_move() == name
  race.retire(name)
  @moved_from = none
  if was_to_move { @turn_began = now }
  news.retirement(name, race)
}

// Returns none unless it's a computer rider's turn.
fn Meadow.style_to_move(self) -> Style? { @line.style_of(try (try @race).rider_to_move()) }

// Some person who is still racing has yet to make a move.
spec fn Meadow.owes_a_first_move(self) -> Bool {
  @race is some(race) and any name: Name {
    @line.has_person(name) and race.has_rider(name) and not @movers.has(name)
  }
}

// What the computer rider that's to move has to think about.
pub fn Meadow.computer_turn(self) -> Turn? {
  claim (result is not none) == @is_mid_run()
  claim if result is some(turn) {
    identical(@race, some(turn.race)) and any player in @line.players {
      turn.race.rider_to_move() == player.name and player.style == turn.style
    }
  }

  claim if result is some(turn) { turn.must_go_on == @owes_a_first_move() }

  race = try @race
  style = try @style_to_move()
  must_go_on = @line.people().any(name => race.has_rider(name) and not @movers.has(name))
  Turn { race, style, must_go_on }
}

// Plays one computer turn, and returns the news. Only the last turn of a run is reported in full,
// so that the rest doesn't scroll away or fill an outbox.
pub fn Meadow.ride(edit self, choice: Choice, now: MonotonicTime) -> Text {
  proved require @computer_turn() == choice.turn
  claim never panics

  // It's a turn like a person's, and brings nightfall nearer, so a run has to end.
  claim @race is some(race)
    and identical(race, choice.turn.race.position_after(choice.move))
    and race.turn_number == choice.turn.race.turn_number + 1
    and every anyone: Text { race.has_rider(anyone) == choice.turn.race.has_rider(anyone) }

  // No computer rider ends a race before my first move, if it considers any move that wouldn't.
  claim if (old self).owes_a_first_move()
      and computer.can_go_on(choice.turn.race, choice.turn.style) {
    @is_racing()
  }

  // However long computer riders took, the next rider has a full clock. An undo still goes back to
  // the latest move that a person made.
  claim identical(self, Meadow { ..old self, race: @race, turn_began: now })

  rider = choice.turn.race.rider_to_move() else panic("a turn is of a race that's under way")
  (race, strides) = choice.turn.race.after_move(rider, choice.move) catch _ {
    panic("a computer rider's move is always legal")
  }

  @race = race
  @turn_began = now
  if not @is_mid_run() { return news.full_turn(rider, choice.move, race, strides) }
  news.brief_turn(rider, choice.move, race, strides)
}

// How long a turn has to last before this player may call a timeout.
fn timeout_wait(race: Race, caller: Name) -> Duration {
  if race.horses.size >= 2 and not race.has_rider(caller) { watcher_wait } else { thinking_time }
}

fn Meadow.call_timeout(edit self, caller: Name, now: MonotonicTime) -> Text fails Refusal {
  // No rider is put out before their time is up.
  claim if now - old @turn_began < thinking_time { identical(self, old self) }

  race = @race else fail Refusal.no_race_yet
  rider = race.rider_to_move() else fail Refusal.race_over
  time_left = timeout_wait(race, caller) - (now - @turn_began)
  if time_left > 0s { fail Refusal.time_left(rider, time_left) }
  news.timeout(caller, rider) + @retire(rider, now)
}
