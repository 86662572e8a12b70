// What the scripts share: the built server, and players who reach it on real sockets.
// A script is run with the program's path in PROGRAM and a free port in PORT.
import exec
import net
import settings
import tasks

pub fn server_command(arguments: [Text]) -> Command {
  program = Env.get("PROGRAM") else panic("PROGRAM isn't set")
  exec.any_program(program, arguments)
}

pub fn with_server<E>(check: fn(net.Port) fails E) {
  port = settings.port("PORT") else panic("PORT isn't set")
  command = server_command(["--listen", "127.0.0.1:{port}"])
  :started(server) = exec.start(command, exec.Start { output: :pipe, error: :inherit })
    else panic("the server didn't start")
  if Exec.stream(server, :output)?.next() is none { panic("the server didn't start") }

  check(port)
  if exec.stop(server, :term, 10s) is not :exited(0) { panic("the server didn't stop cleanly") }
}

pub fn read_until(client: net.Conn, is_complete: fn(Str) -> Bool) -> Text {
  var text: Text = ""
  while not is_complete(text) {
    bytes = tasks.limit_waits(30s, () => client.next())
    text.add((bytes else panic("the server hung up after: {text}")).utf8_lossy())
  }

  text
}

// For a server that's busy with computer riders. A run sends nothing until it has ended, which
// among hundreds of others can take longer than `read_until` waits. And if the server has stalled,
// a script should fail on the answer that the stall led to.
pub fn read_patiently(client: net.Conn, is_complete: fn(Str) -> Bool) -> Text {
  _ = tasks.limit_waits(5m, () => Net.wait_for_any([client.id()], []))
  read_until(client, is_complete)
}

// Reads until the server hangs up.
pub fn read_to_end(client: net.Conn) -> Text {
  var text: Text = ""
  while tasks.limit_waits(30s, () => client.next()) is some(bytes) { text.add(bytes.utf8_lossy()) }
  text
}

pub fn is_turn(text: Str) -> Bool {
  text.ends_with(" to move.\n") or text.ends_with("a new race.\n")
}

pub fn read_turn(client: net.Conn) -> Text { read_until(client, is_turn) }

fn is_welcome(text: Str) -> Bool {
  text.contains(" has joined.")
    and (text.contains("Type start when") or text.contains("will ride in the next."))
    and text.ends_with(".\n")
}

pub fn join(port: net.Port, name: Str, meadow: Str) -> net.Conn {
  client = net.connect("127.0.0.1", port)
  client.add("join {name} {meadow}\n".bytes)
  _ = read_until(client, is_welcome)
  client
}

// Five sly riders with the longest names take all 60 turns on this field, if the host rides first.
pub const longest_field = 203

pub fn host_computers(port: net.Port, meadow: Str) -> net.Conn {
  host = join(port, "host", meadow)
  for letter in ["a", "b", "c", "d", "e"] { host.add("invite {letter.repeat(16)} sly\n".bytes) }

  host.add("start {longest_field}\n".bytes)
  _ = read_turn(host)
  host
}

// Each of these hosts has a race under way, which five sly riders will finish if the host goes out.
pub fn host_many(port: net.Port, prefix: Str, count: Size) -> List<net.Conn> {
  List.filled_by(count, index => host_computers(port, "{prefix}{index}"))
}

pub fn send_all(clients: [net.Conn], line: Str) {
  for client in clients { client.add(line.bytes) }
}
