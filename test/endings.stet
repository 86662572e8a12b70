// Checks two endings that only the built server shows: a client that closes its sending side
// early, and a server that can't start.
import exec
import net
import ./clients { read_to_end, server_command }

fn check_half_close(port: net.Port) {
  client = net.connect("127.0.0.1", port)
  client.add("join ann dell\ninvite dobbin steady\nstart 7\nretire\n".bytes)
  Net.shutdown(client)
  news = read_to_end(client)
  ending =
    "dobbin's horse reaches the hills after 3 turns. dobbin wins!\nType start for a new race.\n"
  if news.count("dobbin plants a pole") != 3 or not news.ends_with(ending) { panic("got: {news}") }
}

fn check_failed_start(arguments: [Text], code: Int, reason: Str) {
  outcome = exec.run(server_command(arguments), timeout: 30s)
  complaint = outcome.error.utf8_lossy()
  if outcome.status != :exited(code) { panic("it exited with {outcome.code()}: {complaint}") }
  if not complaint.contains(reason) { panic("it gave this reason: {complaint}") }
  if not outcome.unchecked_output.is_empty() { panic("it printed on standard output") }
}

fn main() {
  clients.with_server(port => {
    check_half_close(port)
    check_failed_start([], 2, "--listen")
    check_failed_start(["--listen", "127.0.0.1:{port}"], 1, "in use")
  })
}
