// A meadow as the server runs it. Computer turns take time, and are played between the commands of
// other meadows. A venue makes a run of them seem instant: nothing else happens until it has ended,
// and then all of its news goes out together. It also makes a flood of news wait.
import ./command { Action, Name }
import ./computer { Choice, Turn }
import ./field { FieldNumber }
import ./meadow { Meadow }
import ./pace { Pace }
import ./refusal { Refusal }

// Together these come to 96 KB a second, where a player who reads at 1 Mbit/s takes 122. At worst
// she is behind by their head starts, which are 24 KB, and a move with the rest of a race of
// computer turns, which is under 32 KB. That fits in an outbox.
const command_rate = 64 << 10
const visit_rate = 32 << 10

// Newcomers who have to wait try again one by one, or thousands of them could swamp the server.
const retry_gap = 5ms  // about what the news of one visit takes
const max_join_wait = 3s

// All that's put off until a run of computer turns has ended.
type Run {
  news: Text,                // of its turns so far, and of whatever led to them
  leavers: List<Name> = [],  // those whose connections have ended meanwhile
  is_own: Bool = false,      // It was begun by a command of the only person here.
}

pub type Venue {
  meadow: Meadow,
  run: Run? = none,

  // Coming and going has a pace of its own, so that it never holds up a move.
  commands: Pace,
  visits: Pace,
  next_retry: MonotonicTime,  // the earliest that hasn't been given to a newcomer
}
  // No news is kept back, and no seat kept taken, once a run has ended.
  claim (@run is not none) == @meadow.is_mid_run()

// What's to be sent after a command, a departure or a computer turn.
pub type Delivery =
  | to_player(Name, Text)
  | to_everyone(Text)
  | held_for_run  // A run is under way, and the turn that ends it will deliver all of its news.

// Nothing has changed, and the caller should ask again once the run has ended or the time has
// passed.
pub type NotYet = mid_run | too_soon(Duration)

pub fn Venue.new(now: MonotonicTime) -> Venue {
  Venue {
    meadow: Meadow(now),
    commands: Pace(command_rate, now),
    visits: Pace(visit_rate, now),
    next_retry: now,
  }
}

pub fn Venue.is_mid_run(self) -> Bool { @run is not none }

fn Venue.has_hung_up(self, name: Name) -> Bool { @run is some(run) and run.leavers.has(name) }

pub fn Venue.computer_turn(self) -> Turn? { @meadow.computer_turn() }

pub spec fn Venue.has_person(self, name: Name) -> Bool {
  opaque
  @meadow.line.has_person(name) and not @has_hung_up(name)
}

// Those who are still connected.
pub fn Venue.people(self) -> List<Name> {
  claim every name: Name { result.has(name) == @has_person(name) }
  claim every later in 0..result.size {
    every earlier in 0..later { result[earlier] != result[later] }
  }

  @meadow.line.people().filter(name => not @has_hung_up(name))
}

// Returns the news for everyone in the meadow.
pub fn Venue.join(edit self, name: Name, now: MonotonicTime) -> Text {
  claim if (old self).is_mid_run() or (old @visits).delay(now) is not none {
    fails and identical(self, old self)
  }

  claim @commands == old @commands
  claim if succeeds { not (old self).has_person(name) and not @is_mid_run() }
  claim every anyone: Name {
    @has_person(anyone) == ((old self).has_person(anyone) or (succeeds and anyone == name))
  }

  if @is_mid_run() { fail NotYet.mid_run }
  if @visits.delay(now) is some(delay) { fail NotYet.too_soon(delay) }
  news = @meadow.join(name)
  @visits.count(news, now)
  news
}

// Returns how long a newcomer who came too soon should wait, behind those who are waiting already.
pub fn Venue.book_retry(edit self, delay: Duration, now: MonotonicTime) -> Duration {
  claim identical(self, Venue { ..old self, next_retry: @next_retry })

  wait = max(delay, @next_retry - now)
  if wait > max_join_wait { fail Refusal.crowded }
  @next_retry = now + wait + retry_gap
  wait
}

pub fn Venue.welcome(self) -> Text { @meadow.welcome() }

spec fn Venue.held_news(self) -> Str {
  if @run is some(run) { run.news } else { "" }
}

// What everyone is told, whether that's now or when the run ends.
spec fn Venue.news_for_everyone(self, delivery: Delivery) -> Str? {
  match delivery {
    :to_player(_, _) => none
    :to_everyone(news) => news
    :held_for_run => @held_news()
  }
}

pub fn Venue.act(
  edit self,
  name: Name,
  action: Action,
  fresh_field: FieldNumber,
  now: MonotonicTime,
) -> Delivery {
  // A command waits only for a run, or for the news of other commands if anyone else is here.
  claim fails
    == ((old self).is_mid_run()
      or ((old self).people().size > 1 and (old @commands).delay(now) is not none))
  claim if fails { identical(self, old self) }
  claim every anyone: Name { @has_person(anyone) == (old self).has_person(anyone) }

  // The meadow's reply is passed on as it is, unless it's held for the end of a run.
  claim if succeeds {
    Meadow.act.calls.size == 1 and (result is :held_for_run) == @is_mid_run()
  }

  claim every Meadow.act(_, who, done, _, at) returned reply {
    succeeds and (who, done, at) == (name, action, now) and match reply {
      :to_player(text) => result == :to_player(name, text)
      :to_everyone(news) => @news_for_everyone(result) == news
    }
  }

  if @is_mid_run() { fail NotYet.mid_run }

  // Someone who is alone can flood only themselves.
  is_alone = @people().size <= 1
  if not is_alone and @commands.delay(now) is some(delay) { fail NotYet.too_soon(delay) }

  match @meadow.act(name, action, fresh_field, now) {
    :to_player(text) => :to_player(name, text)
    :to_everyone(news) if @meadow.is_mid_run() => {
      @run = Run { news, is_own: is_alone }
      :held_for_run
    }
    :to_everyone(news) => {
      if not is_alone { @commands.count(news, now) }
      :to_everyone(news)
    }
  }
}

// A departure can't wait for its pace, but the next arrival does.
pub fn Venue.leave(edit self, name: Name, now: MonotonicTime) -> Delivery {
  claim (result is :held_for_run) == @is_mid_run()
  claim every anyone: Name {
    @has_person(anyone) == (anyone != name and (old self).has_person(anyone))
  }

  claim @commands == old @commands

  // A departure waits for the end of a run. At any other time it takes effect at once.
  claim if old @run is some(run) {
    identical(self, Venue { ..old self, run: Run { ..run, leavers: run.leavers + [name] } })
  } else {
    any Meadow.leave(_, who, _) returned news { who == name and @news_for_everyone(result) == news }
  }

  if edit @run is some(run) {
    run.leavers.push(name)
    return :held_for_run
  }

  news = @meadow.leave(name, now)
  if @meadow.is_mid_run() {
    @run = Run { news }
    return :held_for_run
  }

  @visits.count(news, now)
  :to_everyone(news)
}

// Plays one computer turn.
pub fn Venue.ride(edit self, choice: Choice, now: MonotonicTime) -> Delivery {
  proved require @computer_turn() == choice.turn
  claim (result is :held_for_run) == @is_mid_run()
  claim every anyone: Name { @has_person(anyone) == (old self).has_person(anyone) }

  // Nothing that was held is lost, and this turn's news comes next.
  claim any Meadow.ride(_, _, at) returned news {
    at == now
      and @news_for_everyone(result) is some(all)
      and all.starts_with((old self).held_news() + news)
  }

  var run = @run.take() else panic("a computer rider moves only in a run")
  run.news += @meadow.ride(choice, now)

  // Each leaver's going may give a computer rider the move again.
  while not @meadow.is_mid_run() {
    if run.leavers.is_empty() {
      if not run.is_own { @commands.count(run.news, now) }
      return :to_everyone(run.news)
    }

    run.news += @meadow.leave(run.leavers.remove(0), now)
  }

  @run = run
  :held_for_run
}
