import ./helpers { Who, at, numbered_move }

// Anyone may try any of these, even out of turn.
type Deed = come | go | start | retire | undo | timeout | plant(u8)

// Someone does something, or a computer rider takes this many minutes over its turn.
type Happening = person(Who, Deed) | computer(u8)
type Happenings = List<Happening> where it.size <= 30

fn action_of(deed: Deed) -> Action {
  match deed {
    :start => :start(7)
    :retire => :retire
    :undo => :undo
    :timeout => :timeout
    :plant(number) => :play(numbered_move(number, column_count: 17))
    :come | :go => :look
  }
}

// A meadow in which computer riders take no time, and all that it has announced.
type Model { meadow: Meadow, news: Text = "" }

fn Model.announce(edit self, news: Str, now: MonotonicTime) {
  @news += news
  while @meadow.computer_turn() is some(turn) { @news += @meadow.ride(turn.choose(), now) }
}

// What everyone is told at once.
fn Delivery.news(self) -> Text {
  if self is :to_everyone(news) { news } else { "" }
}

test "however slow computer riders are, players are told just what instant ones would tell" (
  happenings: Happenings,
) {
  set_time_limit(120s)
  var now = Clock.monotonic(), told: Text = ""
  var venue = Venue(now), model = Model { meadow: Meadow(now) }

  // The model's clock stands still during a run.
  var model_now = now
  opening: List<Happening> = [:person(:ann, :come), :person(:bob, :come), :person(:ann, :start)]
  for guest in ["dobbin", "fox"] {
    _ = venue.act("ann", :invite(Name(guest), :gentle), 0, now)
    _ = model.meadow.act("ann", :invite(Name(guest), :gentle), 0, now)
  }

  for happening in opening + happenings {
    match happening {
      :computer(minutes) => {
        now = now + 1m * Int(minutes)
        if venue.computer_turn() is some(turn) {
          told += venue.ride(turn.choose(), now).news()
        } else {
          model_now = model_now + 1m * Int(minutes)
        }
      }
      :person(who, deed) => {
        // People take a second over each deed, so they never have to wait for the pace.
        now = now + 1s
        model_now = model_now + if venue.is_mid_run() { 0s } else { 1s }
        name = Name(who.name)
        if venue.people().has(name) == (deed is :come) { continue }
        if deed is :go {
          if venue.people().size == 1 { continue }
          told += venue.leave(name, now).news()
          model.announce(model.meadow.leave(name, model_now), model_now)
        } else if venue.is_mid_run() {
          expect venue.join(name, now) fails NotYet.mid_run
          expect venue.act(name, action_of(deed), 0, now) fails NotYet.mid_run
        } else if deed is :come {
          told += venue.join(name, now)
          model.announce(model.meadow.join(name), model_now)
        } else {
          delivery = venue.act(name, action_of(deed), 0, now)
          expected = model.meadow.act(name, action_of(deed), 0, model_now)
          if expected is :to_everyone(news) { model.announce(news, model_now) }
          match delivery {
            :to_player(listener, text) => expect listener == name and expected == :to_player(text)
            :to_everyone(news) => expect expected == :to_everyone(news)
            :held_for_run => {}
          }

          told += delivery.news()
        }
      }
    }

    expect if venue.is_mid_run() { model.news.starts_with(told) } else { told == model.news }
  }

  while venue.computer_turn() is some(turn) { told += venue.ride(turn.choose(), now).news() }
  expect told == model.news and venue.people() == model.meadow.line.people()
}

test "a rider has a full clock after a slow run, in which a rival hung up" {
  began = Clock.monotonic()
  var venue = Venue(began)
  _ = venue.join("ann", began)
  _ = venue.act("ann", :invite("dobbin", :sly), 0, began)
  for name in ["bob", "cat"] { _ = venue.join(Name(name), began) }
  _ = venue.act("ann", :start(7), 0, began)
  expect venue.act("ann", :play(:plant(at("a1"))), 0, began) is :held_for_run
  expect venue.leave("cat", began + 1m) is :held_for_run

  turn = venue.computer_turn() else panic("it's dobbin's turn")
  :to_everyone(news) = venue.ride(turn.choose(), began + 20m) else panic("the run is over")
  expect news.starts_with("ann plants a pole at a1.\n")
    and news.ends_with(
      "bob to move.\ncat has left.\ncat's horse retires from the race.\nTurn 3 of 60: bob to move.\n"
    )
  expect venue.act("ann", :timeout, 0, began + 20m)
    == :to_player("ann", "bob still has 180 seconds.\n")
}

// Has strangers come and go until one has to wait.
fn Venue.flood_with_visits(edit self, now: MonotonicTime) -> Duration {
  loop {
    _ = @join("stranger", now) catch NotYet.too_soon(delay) { return delay }
    _ = @leave("stranger", now)
  }
}

test "a flood of visits holds up no move, and its newcomers book retries until there are too many" {
  now = Clock.monotonic()
  var venue = Venue(now)
  for name in ["ann", "bob"] { _ = venue.join(Name(name), now) }
  _ = venue.act("ann", :start(7), 0, now)
  delay = venue.flood_with_visits(now)
  expect 0s < delay < 5ms
  expect venue.act("ann", :play(:plant(at("a1"))), 0, now) is :to_everyone(_)

  for place in 0..600 { expect venue.book_retry(delay, now) == delay + 5ms * place }
  expect venue.book_retry(delay, now) fails Refusal.crowded
  expect venue.join("cy", now + delay).starts_with("cy has joined.")
}

test "someone who is alone never waits, and leaves no wait behind for a newcomer" {
  now = Clock.monotonic()
  var venue = Venue(now)
  _ = venue.join("ann", now)
  _ = venue.act("ann", :invite("dobbin", :steady), 0, now)
  for _ in 0..20 {
    for action in [Action.start(7), :retire] {
      _ = venue.act("ann", action, 0, now)
      while venue.computer_turn() is some(turn) { _ = venue.ride(turn.choose(), now) }
    }
  }

  _ = venue.join("bob", now)
  expect venue.act("bob", :dismiss("dobbin"), 0, now) is :to_everyone(_)
}
