// A meadow as the server runs it. Computer turns take time, and are played between the commands of
// other meadows. A venue makes a run of them seem instant: nothing else happens until it has ended,
// and then all of its news goes out together.
import ./command { Action, Name }
import ./computer { Choice, Turn }
import ./field { FieldNumber }
import ./meadow { Meadow, Reply }

pub type Venue {
  meadow: Meadow,
  held_news: Text = "",      // of the run that's under way, and of whatever led to it
  leavers: List<Name> = [],  // those whose connections have ended during that run
}
  // No news is kept back, and no seat kept taken, once a run has ended.
  claim @meadow.is_mid_run() or (@held_news.is_empty() and @leavers.is_empty())

// Nothing has changed, and the caller should ask again once the run has ended.
pub data NotYet {}

pub fn Venue.new(now: MonotonicTime) -> Venue { Venue { meadow: Meadow(now) } }

pub fn Venue.is_mid_run(self) -> Bool { @meadow.is_mid_run() }

pub fn Venue.computer_turn(self) -> Turn? { @meadow.computer_turn() }

pub spec fn Venue.has_person(self, name: Name) -> Bool {
  @meadow.has_person(name) and not @leavers.has(name)
}

// Those who are still connected.
pub fn Venue.people(self) -> List<Name> {
  claim every name: Name { result.has(name) == @has_person(name) }
  claim every later in 0..result.size {
    every earlier in 0..later { result[earlier] != result[later] }
  }

  @meadow.people().filter(name => not @leavers.has(name))
}

// Returns the news for everyone in the meadow.
pub fn Venue.join(edit self, name: Name) -> Text {
  claim not @is_mid_run() or (fails and identical(self, old self))

  if @is_mid_run() { fail NotYet {} }
  @meadow.join(name)
}

pub fn Venue.welcome(self) -> Text { @meadow.welcome() }

// Returns none if the action began a run.
pub fn Venue.act(
  edit self,
  name: Name,
  action: Action,
  fresh_field: FieldNumber,
  now: MonotonicTime,
) -> Reply? {
  claim fails == (old self).is_mid_run()
  claim if fails { identical(self, old self) }
  claim every anyone: Name { @has_person(anyone) == (old self).has_person(anyone) }

  // The meadow's reply is passed on as it is, unless it's held for the end of a run.
  claim if succeeds {
    Meadow.act.calls.size == 1 and (result is none) == @is_mid_run()
  }

  claim every Meadow.act(_, who, done, _, at) returned reply {
    succeeds
      and (who, done, at) == (name, action, now)
      and reply == (result else :to_everyone(@held_news))
  }

  if @is_mid_run() { fail NotYet {} }
  reply = @meadow.act(name, action, fresh_field, now)
  if reply is :to_everyone(news) and @meadow.is_mid_run() {
    @held_news = news
    return none
  }

  reply
}

// Returns the news for those who remain, or none if there's a run to finish first.
pub fn Venue.leave(edit self, name: Name, now: MonotonicTime) -> Text? {
  claim (result is none) == @is_mid_run()
  claim every anyone: Name {
    @has_person(anyone) == (anyone != name and (old self).has_person(anyone))
  }

  // A departure waits for the end of a run. At any other time it takes effect at once.
  claim if (old self).is_mid_run() {
    identical(self, Venue { ..old self, leavers: old @leavers + [name] })
  } else {
    any Meadow.leave(_, who, _) returned news { who == name and news == (result else @held_news) }
  }

  if @is_mid_run() {
    @leavers.push(name)
    return none
  }

  news = @meadow.leave(name, now)
  if not @meadow.is_mid_run() { return news }
  @held_news = news
  none
}

// Plays one computer turn. Returns the news of the whole run, or none if it goes on.
pub fn Venue.ride(edit self, choice: Choice, now: MonotonicTime) -> Text? {
  proved require @computer_turn() == choice.turn
  claim (result is none) == @is_mid_run()
  claim every anyone: Name { @has_person(anyone) == (old self).has_person(anyone) }

  // Nothing that was held is lost, and this turn's news comes next.
  claim any Meadow.ride(_, _, at) returned news {
    at == now and (result else @held_news).starts_with(old @held_news + news)
  }

  @held_news += @meadow.ride(choice, now)

  // Each leaver's going may begin another run.
  while not @meadow.is_mid_run() {
    if @leavers.is_empty() { return replace(edit @held_news, "") }
    @held_news += @meadow.leave(@leavers.remove(0), now)
  }

  none
}
