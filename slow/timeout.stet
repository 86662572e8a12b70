// Checks timeouts at the end of a real three-minute turn, while computer riders are busy in 1,000
// meadows. To run it: stet build && PROGRAM=tmp/main PORT=9000 stet run slow/timeout.stet
import net
import tasks
import /test/clients { host_many, join, read_patiently, read_turn, send_all }

// Returns ann and bob, with ann to move.
fn start_race(port: net.Port, meadow: Str, invitation: Str) -> (net.Conn, net.Conn) {
  ann = join(port, "ann", meadow)
  bob = join(port, "bob", meadow)
  ann.add("{invitation}start 7\n".bytes)
  _ = read_turn(bob)
  (ann, bob)
}

fn main() {
  clients.with_server(port => {
    hosts = host_many(port, "busy", 1000)
    races = [start_race(port, "people", ""), start_race(port, "mixed", "invite dobbin sly\n")]
    _ = tasks.sleep(174s)
    send_all(hosts, "retire\n")
    for (_, bob) in races { bob.add("timeout\n".bytes) }
    _ = tasks.sleep(1s)
    for (ann, _) in races { ann.add("plant b13\n".bytes) }

    for (_, bob) in races {
      news = read_patiently(bob, text => text.ends_with(" to move.\n"))
      if not news.starts_with("ann still has ") or not news.contains("ann plants a pole at b13.") {
        panic("bob got: {news}")
      }
    }
  })
}
