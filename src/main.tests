// These tests run the real main on a simulated network and clock, so a wait takes no time and a
// race can be repeated.
import tasks
import server/scenarios { checkpoint, close, send_sigterm, wait, write_bytes }

fn with_server(scenario: fn()) {
  scenarios.run(main, settings: ["--listen", "127.0.0.1:8090"], scenario)
}

// Sends text on the named connection, which stays open, and returns what arrives within a second.
fn send(connection: Str, text: Str) -> Text {
  write_bytes(connection, text, 1s).bytes().utf8_lossy()
}

fn receive(connection: Str) -> Text { send(connection, "") }

// Has each player join the common meadow on a connection of the same name, and reads all the news.
fn gather(names: [Str]) {
  for name in names {
    expect send(name, "join {name}\n").contains("{name} has joined.")
  }

  for name in names { _ = receive(name) }
}

test "players hear who comes and goes, but only in their own meadow" with scenarios {
  with_server(() => {
    expect receive("ann").starts_with("HORSES THAT ONLY CIRCLE\n")
    gather(["ann"])
    expect send("other", "join ann glen\r\n").contains("ann has joined. Players: ann.\n")
    _ = send("bob", "join bob\n")
    expect receive("ann") == "bob has joined. Players: ann, bob.\n"

    close("bob")
    expect receive("ann") == "bob has left.\n"
    expect receive("other") == ""
    gather(["bob"])
  })
}

test "a typo gets advice, and only quit or an overlong line ends the connection" with scenarios {
  with_server(() => {
    gather(["ann", "bob"])
    expect send("ann", "\ngallop\n") == "That isn't a command. Type help for the list.\n"
    expect write_bytes("ann", [0xff, 0, '\n'], 1s).bytes().starts_with("That isn't a command.")
    expect send("ann", "join cat\n") == "You have already joined.\n"
    expect send("ann", "help\n").contains("Commands:")

    overlong = write_bytes("bob", "x".repeat(300), 1s)
    expect overlong.bytes() == "That line is too long. Goodbye.\n" and overlong.is_closed()
    expect receive("ann") == "bob has left.\n"

    quit = write_bytes("ann", "quit\n", 1s)
    expect quit.bytes() == "Goodbye.\n" and quit.is_closed()
  })
}

test "of visitors who ask for one name at once, one gets it" with scenarios {
  with_server(() => {
    replies = simulate(only: [], () => tasks.map_index(3, i => send("c{i}", "join ann\n")))
    expect replies.count(reply => reply.contains("ann has joined.")) == 1
    expect replies.count(reply => reply.contains("has that name")) == 2
  })
}

test "a seventh player has to open another meadow" with scenarios {
  with_server(() => {
    gather(["a", "b", "c", "d", "e", "f"])
    expect send("g", "join g\n").contains("That meadow is full.")
    expect send("g", "join g glen\n").contains("g has joined.")
  })
}

test "a player who is silent for an hour gives up their seat" with scenarios {
  with_server(() => {
    gather(["ann"])
    wait(59m)
    expect receive("ann") == ""
    wait(2m)
    expect receive("ann") == "You have been silent for too long. Goodbye.\n"
    expect send("new", "join ann\n").contains("ann has joined.")
  })
}

test "a shutdown doesn't wait for an idle player" with scenarios {
  with_server(() => {
    gather(["ann"])
    since = checkpoint()
    send_sigterm()
    expect since.exit_codes() == [0]
    elapsed_ms = checkpoint().at - since.at
    expect elapsed_ms < 1000
    expect receive("ann") == "The server is shutting down. Goodbye.\n"
  })
}
