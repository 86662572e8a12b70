// Checks that a player who reads at 1 Mbit/s outlasts floods of news on the built server.
import net
import tasks
import ./clients { join, read_to_end, read_turn, read_until }

const flood_time = 5s

// Takes 6,250 bytes every 50 ms, until `last` comes.
fn read_slowly(client: net.Conn, last: Str) -> Text {
  var bytes = List<u8>()
  began = Clock.monotonic()
  while not bytes.last_items(8000).contains(last) {
    if tasks.limit_waits(30s, () => Net.read(client, edit bytes, 6250)) is not :ok(_) {
      panic("ann was dropped")
    }

    if Clock.monotonic() - began > flood_time + 15s { panic("ann is still far behind") }
    _ = tasks.sleep(50ms)
  }

  bytes.utf8_lossy()
}

// Reads at full speed, until `last` comes.
fn read_through(client: net.Conn, last: Str) -> Text {
  read_until(client, text => text.last_bytes(70_000).contains(last))
}

fn come_and_go(port: net.Port, name: Str, meadow: Str) {
  began = Clock.monotonic()
  while Clock.monotonic() - began < flood_time {
    stranger = net.connect("127.0.0.1", port)
    stranger.add("join {name} {meadow}\nquit\n".bytes)
    _ = read_to_end(stranger)
    Net.close(stranger)
  }
}

fn check_strangers(port: net.Port, stranger_count: Int) {
  meadow = "strangers{stranger_count}"
  ann = join(port, "ann", meadow)
  bob = join(port, "bob", meadow)
  ann.add("start 7\n".bytes)
  for rider in [ann.id(), bob.id()] { _ = read_turn(rider) }

  last = "bob plants a pole at a1.\n"
  (ann_heard, bob_heard, _) = tasks.all(
    () => read_slowly(ann, last),
    () => {
      _ = tasks.sleep(3s)
      sent = Clock.monotonic()
      ann.add("plant b13\n".bytes)
      news = read_through(bob, "ann plants a pole at b13.\n")
      took = Clock.monotonic() - sent
      if took > 1s { panic("a move took {took}") }
      news + read_through(bob, last)
    },
    () => {
      tasks.each_index(stranger_count, i => come_and_go(port, "{i}".pad_start(16, 'c'), meadow))
      bob.add("plant a1\n".bytes)
    },
  )

  if bob_heard.contains("ann has left.") { panic("ann was put out") }
  if bob_heard.count(" has left.") < 50 { panic("the strangers were kept out") }
  if ann_heard.cut_text(last).0 != bob_heard.cut_text(last).0 { panic("ann's news wasn't bob's") }
}

fn check_invitations(port: net.Port) {
  ann = join(port, "ann", "invitations")
  cy = join(port, "cy", "invitations")
  _ = read_through(ann, "Players: ann, cy.\n")

  last = "cy invites last."
  (ann_heard, cy_heard) = tasks.all(
    () => read_slowly(ann, last),
    () => {
      var news: Text = ""
      began = Clock.monotonic()
      while Clock.monotonic() - began < flood_time {
        cy.add("invite x\ndismiss x\n".repeat(200).bytes)
        news += read_until(
          cy,
          text => text.count("cy dismisses x.") == 200 and text.ends_with("\n"),
        )
      }

      cy.add("invite last\n".bytes)
      news + read_through(cy, last)
    },
  )

  if ann_heard.cut_text(last).0 != cy_heard.cut_text(last).0 { panic("ann's news wasn't cy's") }
}

// So many visitors want ann's meadow at once that some are turned away. They stay connected, and
// the `join` that each has sent next gets them into a meadow of their own.
fn check_crowd(port: net.Port) {
  ann = join(port, "ann", "crowd")
  names = List.filled_by(1500, index => index.zero_pad(16))
  visitors = names.map(_ => net.connect("127.0.0.1", port))
  for visitor in visitors {
    _ = read_until(visitor, text => text.ends_with("the rules.\n"))
  }

  (_, replies) = tasks.all(
    () => read_through(ann, "last has joined."),
    () => {
      for index, name in names {
        visitors[index].add("join {name} crowd\njoin {name} {name}\nquit\n".bytes)
      }

      heard = visitors.map(visitor => read_to_end(visitor))
      _ = join(port, "last", "crowd")
      heard
    },
  )

  crowded = "Too many people are trying to join that meadow. Try again later.\n"
  if not replies.any(reply => reply.starts_with(crowded)) { panic("nobody was turned away") }
  for index, name in names {
    rest = replies[index].strip_prefix(crowded) else continue
    is_alone = rest.starts_with("{name} has joined. Players: {name}.\n")
    if not is_alone or not rest.ends_with("Goodbye.\n") { panic("{name} then got: {rest}") }
  }
}

fn main() {
  clients.with_server(port => {
    for stranger_count in [1, 50] { check_strangers(port, stranger_count) }
    check_invitations(port)
    check_crowd(port)
  })
}
