// Checks the built server while computer riders are busy in hundreds of meadows.
import error
import net
import tasks
import ./clients { host_computers, host_many, join, read_patiently, read_turn, send_all }

fn within_a_second<R, E>(what: Str, ask: fn() -> R fails E) -> R {
  began = Clock.monotonic()
  answer = ask()
  took = Clock.monotonic() - began
  if took > 1s { panic("{what} took {took}") }
  answer
}

fn play_promptly(rider: net.Conn, line: Str) {
  within_a_second(line, () => {
    rider.add("{line}\n".bytes)
    _ = read_turn(rider)
  })
}

// ann has a race under way, and bob comes along later. Neither has any computer riders.
fn check_quiet_meadows(port: net.Port, prefix: Str, make_busy: fn() fails error.Error) {
  ann = join(port, "ann", "{prefix}ann")
  play_promptly(ann, "start 7")
  make_busy()
  for line in ["look", "plant b13"] { play_promptly(ann, line) }

  // A server that has been busy for a while mustn't keep newcomers waiting either.
  for visit in 0..10 {
    play_promptly(within_a_second("join", () => join(port, "bob", "{prefix}bob{visit}")), "start 7")
    _ = tasks.sleep(200ms)
  }
}

fn read_race(client: net.Conn) -> Text {
  read_patiently(client, text => text.ends_with("a new race.\n"))
}

// Leaving with a reset spares the server the rest of these people's races.
fn abandon(people: [net.Conn]) {
  for person in people { net.reset(person) }
}

fn check_retirements(port: net.Port, busy_count: Size, finish_count: Size) {
  first_host = host_computers(port, "first")
  first_host.add("retire\n".bytes)
  quiet_race = read_race(first_host)

  hosts = host_many(port, "retire", busy_count)
  check_quiet_meadows(port, "retire", () => send_all(hosts, "retire\n"))
  abandon(hosts[finish_count..])
  for host in hosts[..finish_count] {
    if read_race(host) != quiet_race { panic("a race went differently on a busy server") }
  }
}

fn check_hang_ups(port: net.Port, busy_count: Size, finish_count: Size) {
  hosts = host_many(port, "hangup", busy_count)
  watchers = List.filled_by(busy_count, index => join(port, "watcher", "hangup{index}"))
  check_quiet_meadows(port, "hangup", () => {
    for host in hosts { Net.close(host) }
  })

  abandon(watchers[finish_count..])
  races = watchers[..finish_count].map(watcher => read_race(watcher))
  if not races[0].starts_with("host has left.\n") or not races[0].contains("Night falls") {
    panic("a watcher got: {races[0]}")
  }

  if races.any(race => race != races[0]) { panic("the same race went differently") }
}

// A timeout is judged by when it was sent, as the seconds in its refusal show.
fn check_early_timeout(port: net.Port, busy_count: Size) {
  hosts = host_many(port, "early", busy_count)
  ann = join(port, "ann", "early")
  bob = join(port, "bob", "early")
  ann.add("invite dobbin sly\nstart 7\n".bytes)
  _ = read_turn(bob)
  send_all(hosts, "retire\n")
  bob.add("timeout\n".bytes)

  answer = read_patiently(bob, text => text.ends_with("\n"))
  seconds = answer.trim_prefix("ann still has ").trim_suffix(" seconds.\n").to_int()
  if seconds is not some(178..=180) { panic("as the turn began, a timeout got: {answer}") }
  abandon(hosts)
}

// Of the busy meadows, the first `finish_count` see their races out.
pub fn check(busy_count: Size, finish_count: Size) {
  clients.with_server(port => {
    check_early_timeout(port, busy_count)
    check_retirements(port, busy_count, finish_count)
    check_hang_ups(port, busy_count, finish_count)
  })
}

fn main() { check(busy_count: 300, finish_count: 20) }
