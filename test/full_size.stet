// Checks the built server at full size: many full meadows at once, a pole on every square, the
// latest undo, and the longest runs of computer turns.
import net
import tasks
import ./clients { host_computers, is_turn, join, longest_field, read_turn, read_until }

const meadow_count = 50
const rider_count = 6
const turn_limit = 60

fn start_race(riders: [net.Conn]) {
  riders[0].add("start 7\n".bytes)
  for rider in riders { _ = read_turn(rider) }
}

// Fills a meadow and tries to plant on each square of the first columns, with a new race after each
// nightfall. Returns how many poles went in, having checked that every rider saw the same thing.
fn plant_columns(port: net.Port, meadow: Int, column_count: Int) -> Int {
  riders = List.filled_by(rider_count, seat => join(port, "p{seat}", "m{meadow}"))
  start_race(riders)

  var planted = 0
  for column in 1..=column_count {
    for row in "abcdefghijklmno".chars {
      seat = (planted + planted / turn_limit) % rider_count  // Each race has a new first rider.
      riders[seat].add("plant {row}{column}\n".bytes)
      news = read_until(riders[seat], text => is_turn(text) or is_refusal(text))
      if is_refusal(news) { continue }
      planted += 1
      for other, rider in riders {
        if other != seat and read_turn(rider) != news { panic("riders saw different turns") }
      }

      if planted % turn_limit == turn_limit - 1 { check_undo(riders, seat, "{row}{column}", news) }
      is_night = news.contains("Night falls after 60 turns. ")
      if is_night != (planted % turn_limit == 0) { panic("after {planted} poles: {news}") }
      if is_night { start_race(riders) }
    }
  }

  planted
}

// The rider in this seat takes back the pole that they just planted, and plants it again.
fn check_undo(riders: [net.Conn], seat: Int, square: Str, news: Str) {
  riders[seat].add("undo\n".bytes)
  for rider in riders {
    view = read_turn(rider)
    if not view.contains(" takes back a move.\n") { panic("an undo got: {view}") }
  }

  riders[seat].add("plant {square}\n".bytes)
  for rider in riders {
    if read_turn(rider) != news { panic("the same move went differently after an undo") }
  }
}

fn is_refusal(text: Str) -> Bool {
  text.ends_with("\n") and (text.starts_with("A pole goes") or text.starts_with("There's a horse"))
}

fn check_longest_run(port: net.Port) {
  host = host_computers(port, "longest")
  watchers = List.filled_by(5, seat => join(port, "w{seat}", "longest"))
  began = Clock.monotonic()
  host.add("quit\n".bytes)
  for watcher in watchers {
    news = read_until(watcher, text => text.ends_with("a new race.\n"))
    if news.count("\n@") < 60 * 5 or not news.contains("Night falls") { panic("got: {news}") }
  }

  took = Clock.monotonic() - began
  if took > 1s { panic("the longest run took {took}") }
}

// Together these runs have several times as much news as an outbox holds.
fn check_many_runs(port: net.Port) {
  host = host_computers(port, "many")
  host.add("retire\nstart {longest_field}\n".repeat(30).bytes)
  host.add("quit\n".bytes)
  news = read_until(host, text => text.ends_with("Goodbye.\n"))
  if news.count(" starts a race ") != 30 or news.contains("too far behind") { panic("got: {news}") }
}

fn check_full_meadows(port: net.Port) {
  // Meadow 0 goes all the way to the hills. Its field has 447 open squares, and each is tried once,
  // when a horse may be standing on it.
  counts = tasks.map_index(meadow_count, i => plant_columns(port, i, if i == 0 { 33 } else { 4 }))
  if counts[0] < 430 { panic("only {counts[0]} poles were planted") }
  if counts[1..].any(count => count != counts[1]) { panic("the same race went differently") }
}

fn main() {
  clients.with_server(port => {
    check_full_meadows(port)
    check_longest_run(port)
    check_many_runs(port)
  })
}
