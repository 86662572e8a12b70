// A connection's life: the greeting, help, typos, long lines, silence and a shutdown.
import server/scenarios { checkpoint, send_sigterm, wait, write_bytes }
import ../main { gather, receive, send, with_server }

test "a typo gets advice, and only quit or an overlong line ends the connection" with scenarios {
  with_server(() => {
    gather(["ann", "bob"])
    expect send("ann", "\ngallop\n") == "That isn't a command. Type help for the list.\n"
    expect write_bytes("ann", [0xff, 0, '\n'], 1s).bytes().starts_with("That isn't a command.")
    expect send("ann", "join cat\n") == "You have already joined.\n"
    expect send("ann", "help\n").contains("Commands:")

    overlong = write_bytes("bob", "x".repeat(300), 1s)
    expect overlong.bytes() == "That line is too long. Goodbye.\n" and overlong.is_closed()
    expect receive("ann") == "bob has left.\n"

    quit = write_bytes("ann", "quit\n", 1s)
    expect quit.bytes() == "Goodbye.\n" and quit.is_closed()
  })
}

test "a visitor can make a typo, read the rules and quit without joining" with scenarios {
  with_server(() => {
    expect send("visitor", "\njoin\n").ends_with("Type help for the list.\n")
    expect send("visitor", "help\n").contains("Commands:")
    quit = write_bytes("visitor", "quit\n", 1s)
    expect quit.bytes() == "Goodbye.\n" and quit.is_closed()
  })
}

test "help tells of nightfall, both waits, the silent hour, computer riders and undo"
    with scenarios {
  with_server(() => {
    help = send("visitor", "help\n")
    for words in [
      "Night falls after 60 turns",
      "3 minutes",
      "15 minutes",
      "an hour",
      "invite NAME [STYLE]",
      "dismiss NAME",
      "gentle",
      "steady",
      "sly",
      "take back your latest move, once in a race\n",
    ] {
      expect help.contains(words)
    }
  })
}

test "a line can have 256 bytes and no more, before joining and after" with scenarios {
  with_server(() => {
    if each(false, true) { gather(["ann"]) }
    expect send("ann", "{"help".pad_end(256)}\n").contains("Commands:")
    overlong = write_bytes("ann", "{"help".pad_end(257)}\n", 1s)
    expect overlong.bytes() == "That line is too long. Goodbye.\n" and overlong.is_closed()
  })
}

test "news doesn't disturb a line that's half typed, however long the pause" with scenarios {
  with_server(() => {
    gather(["ann"])
    expect send("ann", "sta") == ""
    wait(30m)
    gather(["bob"])
    expect receive("ann") == "bob has joined. Players: ann, bob.\n"
    expect send("ann", "rt 7\n").starts_with("ann starts a race on field 7.\n")
  })
}

test "a player who is silent for an hour gives up their seat" with scenarios {
  with_server(() => {
    gather(["ann"])
    wait(59m)
    expect receive("ann") == ""
    wait(2m)
    expect receive("ann") == "You have been silent for too long. Goodbye.\n"
    expect send("new", "join ann\n").contains("ann has joined.")
  })
}

test "a watcher who is silent for an hour is dropped, even while news is coming" with scenarios {
  with_server(() => {
    gather(["ann"])
    _ = send("ann", "start 7\n")
    gather(["cy"])
    wait(59m)
    _ = receive("ann")
    expect send("ann", "plant a1\n") == receive("cy")
    wait(2m)
    expect receive("cy") == "You have been silent for too long. Goodbye.\n"
    expect receive("ann") == "cy has left.\n"
  })
}

test "a shutdown doesn't wait for an idle player" with scenarios {
  with_server(() => {
    gather(["ann"])
    since = checkpoint()
    send_sigterm()
    expect since.exit_codes() == [0]
    elapsed_ms = checkpoint().at - since.at
    expect elapsed_ms < 1000
    expect receive("ann") == "The server is shutting down. Goodbye.\n"
  })
}
