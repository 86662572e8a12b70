// A limit on how fast news is made. Its size is only known once it has been made, so a piece always
// goes out whole, and it's the next that waits.

// News may get this far ahead of its pace, so that a burst doesn't have to wait.
const head_start = 250ms

type Rate = Int where it > 0  // in bytes a second

// `caught_up` is when someone who reads at this rate would finish all of the news so far.
pub type Pace { pub readonly rate: Rate, pub readonly caught_up: MonotonicTime }

pub fn Pace.new(rate: Rate, now: MonotonicTime) -> Pace { Pace { rate, caught_up: now } }

// How long it is until more news may be made, or none if it may be now.
pub fn Pace.delay(self, now: MonotonicTime) -> Duration? {
  claim (result is none) == (@caught_up - now <= 250ms)

  excess = @caught_up - now - head_start
  if excess > 0s { excess } else { none }
}

pub fn Pace.count(edit self, news: Str, now: MonotonicTime) {
  @caught_up = max(@caught_up, now) + 1s * news.size / @rate
}

test "a quarter of a second's news goes at once, however long the quiet before it" {
  began = Clock.monotonic()
  var pace = Pace(1000, began)
  now = began + each(0s, 1h)
  pace.count("x".repeat(250), now)
  expect pace.delay(now) is none
  pace.count("x".repeat(100), now)
  expect pace.delay(now) == 100ms and pace.delay(now + 100ms) is none
}
