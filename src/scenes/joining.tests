// Joining a meadow, and leaving it.
import tasks
import server/scenarios { close }
import ../main { ends_race, gather, receive, send, start_race, watching, with_server }

test "players hear who comes and goes, but only in their own meadow" with scenarios {
  with_server(() => {
    expect receive("ann").starts_with("HORSES THAT ONLY CIRCLE\n")
    gather(["ann"])
    expect send("other", "join ann glen\r\n").contains("ann has joined. Players: ann.\n")
    _ = send("bob", "join bob\n")
    expect receive("ann") == "bob has joined. Players: ann, bob.\n"

    close("bob")
    expect receive("ann") == "bob has left.\n"
    expect receive("other") == ""
    gather(["bob"])
  })
}

test "of visitors who ask for one name at once, one gets it" with scenarios {
  with_server(() => {
    replies = simulate(only: [], () => tasks.map_index(3, i => send("c{i}", "join ann\n")))
    expect replies.count(reply => reply.contains("ann has joined.")) == 1
    expect replies.count(reply => reply.contains("has that name")) == 2
  })
}

test "a seventh player has to open another meadow" with scenarios {
  with_server(() => {
    gather(["a", "b", "c", "d", "e", "f"])
    expect send("g", "join g\n").contains("That meadow is full.")
    expect send("g", "join g glen\n").contains("g has joined.")
  })
}

test "a meadow and its race last only as long as its last player" with scenarios {
  with_server(() => {
    start_race()
    close("ann")
    _ = receive("bob")
    expect send("bob", "look\n").ends_with("@2 bob is on l3.\nTurn 1 of 60: bob to move.\n")

    close("bob")
    gather(["cat"])
    expect send("cat", "look\n") == "No race is under way. Type start to begin one.\n"
  })
}

test "a player who joins as the last one quits has a working meadow" with scenarios {
  with_server(() => {
    gather(["ann"])
    _ = send("ann", "start 7\n")
    (farewell, welcome) = simulate(
      only: [],
      () => tasks.all(() => send("ann", "quit\n"), () => send("bob", "join bob\n")),
    )
    expect farewell.ends_with("Goodbye.\n") and welcome.contains("bob has joined.")
    expect send("bob", "start 7\n").ends_with("@1 bob is on h3.\nTurn 1 of 60: bob to move.\n")
  })
}

test "a rider who disconnects is out, and whoever takes the name only watches" with scenarios {
  with_server(() => {
    start_race()
    close("ann")
    expect receive("bob")
      == "ann has left.\nann's horse retires from the race.\nTurn 1 of 60: bob to move.\n"
    gather(["ann"])
    expect send("ann", "plant a1\n") == watching
    expect ends_race(send("bob", "retire\n"), "Every horse has retired, and nobody wins.")
  })
}
