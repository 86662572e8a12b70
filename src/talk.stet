// Handles one connection: it reads the player's lines, and sends replies and the meadow's news.
import net
import shared_state
import tasks
import server/config
import server/listener
import ./command { Action, Command, Name, Seat }
import ./computer
import ./refusal { Refusal }
import ./state { Shared }
import ./venue { NotYet }

const max_line_size = 256

pub const options: listener.Options = listener.Options {
  idle_timeout: 1h,  // A player may think, or watch others race, for a long time.
  shutdown_timeout: 4s,
  files_per_connection: 0,
  memory_per_connection: 2 * state.max_outbox_size,  // one outbox being sent, and one filling
  limits: tasks.Limits { cpu: :per_slice(10s), memory: 4 << 20 },
}

const greeting = "HORSES THAT ONLY CIRCLE\nType join NAME to play, or help for the rules.\n"
const farewell = "Goodbye.\n"
const server_full = "The server is full. Try again later.\n"

// The player has been sent the last of their outbox, which ends with a goodbye.
type TooFarBehind {}

// Dropping this frees the seat, however the connection ends.
unique type Player { seat: Seat } cleanup leave(seat)

fn leave(seat: Seat) {
  shared_state.change(Shared, (all, tx) => all.leave(edit tx, seat))
}

pub fn handle_connection(edit connection: listener.Connection) {
  // All connections share one core, and a timeout is judged when it's read. So nothing that a
  // player does, even hanging up, may keep the others waiting while a computer rider thinks.
  claim never uses computer.choose_move

  connection.send(greeting)
  player = admit(edit connection) else return
  serve_player(edit connection, player.seat) catch TooFarBehind(_) {}
}

// Talks to a visitor until they've joined a meadow. Returns none if the connection should end.
fn admit(edit connection: listener.Connection) -> Player? {
  loop {
    connection.mark_idle()
    line = connection.read_line(max_line_size)
    match understand(edit connection, line) else continue {
      :join(seat) => {
        if not config.has_memory_for_growth() {
          connection.send(server_full)
          return none
        }

        join(edit connection, seat) catch Refusal(reason) {
          connection.send(reason.words())
          continue
        }

        return Player { seat }
      }
      :act(_) => connection.send(Refusal.not_joined.words())
      :help => connection.send(command.help)
      :quit => {
        connection.send(farewell)
        return none
      }
    }
  }
}

fn join(edit connection: listener.Connection, seat: Seat) {
  loop {
    shared_state.change(Shared, (all, tx) => all.join(edit tx, seat)) catch NotYet(reason) {
      wait_to_join(edit connection, seat.meadow, reason)
      continue
    }

    return
  }
}

fn wait_to_join(edit connection: listener.Connection, meadow: Name, reason: NotYet) {
  connection.mark_idle()
  match reason {
    :mid_run => {
      connection.flush()
      _ = connection.wait_for(
        state.run_end_signal(meadow),
        forever,
        () => not shared_state.read(Shared, all => all.is_mid_run(meadow)),
      )
    }
    :too_soon(delay) => {
      wait = shared_state.change(Shared, (all, _) => all.book_retry(meadow, delay))
      connection.flush()
      if tasks.sleep(wait) is not :woke { fail listener.EndReason.draining }
    }
  }
}

fn serve_player(edit connection: listener.Connection, seat: Seat) {
  loop {
    line = next_line(edit connection, seat)
    match understand(edit connection, line) else continue {
      :join(_) => connection.send(Refusal.already_joined.words())
      :act(action) => act(edit connection, seat, action)
      :help => connection.send(command.help)
      :quit => return connection.send(farewell)
    }
  }
}

// Sends news as it comes, until the player has typed a line.
fn next_line(edit connection: listener.Connection, seat: Seat) -> List<u8> {
  loop {
    catch_up(edit connection, seat)
    line = connection.read_line_or(max_line_size, state.output_signal(seat), () => has_news(seat))
      else continue

    // Even `help` and `quit` are answered after any news, or any run, that came before them.
    catch_up(edit connection, seat)
    return line
  }
}

// Tries the action until the meadow is ready for it. Its reply comes through the outbox.
fn act(edit connection: listener.Connection, seat: Seat, action: Action) {
  loop {
    shared_state.change(Shared, (all, tx) => all.act(edit tx, seat, action)) catch NotYet(reason) {
      if reason is :too_soon(delay) { wait_for_news(edit connection, seat, delay) }
      catch_up(edit connection, seat)
      continue
    }

    return
  }
}

// Sends the player's news. If a run is under way, this waits for it to end and sends its news too.
fn catch_up(edit connection: listener.Connection, seat: Seat) {
  loop {
    (outbox, is_mid_run) =
      shared_state.change(Shared, (all, _) => (all.take_output(seat), all.is_mid_run(seat.meadow)))
    connection.send(outbox.text)
    if outbox.is_last { fail TooFarBehind {} }
    connection.mark_idle()
    if not is_mid_run { return }
    wait_for_news(edit connection, seat, forever)
  }
}

fn has_news(seat: Seat) -> Bool { shared_state.read(Shared, all => all.has_output(seat)) }

fn wait_for_news(edit connection: listener.Connection, seat: Seat, limit: Duration) {
  connection.flush()
  _ = connection.wait_for(state.output_signal(seat), limit, () => has_news(seat))
}

// Returns the line's command. People make typos, so a bad line gets advice and the connection stays
// open. The listener itself turns away browsers.
fn understand(edit connection: listener.Connection, line: [u8]) -> Command? {
  text = line.utf8_lossy()
  if text.is_blank() { return none }
  command.parse(text) catch mistake {
    connection.send("{mistake.advice}\n")
    return none
  }
}

// The listener calls this whenever a connection ends, unless handle_connection returned normally.
pub fn send_goodbye(socket: net.Conn, reason: listener.EndReason) {
  message = match reason {
    :full => server_full
    :draining => "The server is shutting down. Goodbye.\n"
    :idle => "You have been silent for too long. Goodbye.\n"
    :too_long => "That line is too long. Goodbye.\n"
    :stopped(_) | :closed | :aborted => return
  }

  _ = Net.write(socket, message)
}
