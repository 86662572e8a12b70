// Calling a timeout on a rider who takes too long.
import server/scenarios { close, wait }
import ../main { gather, receive, send, send_at_once, start_race, with_server }

test "a rider who stalls can be timed out, and each turn has a fresh clock" with scenarios {
  with_server(() => {
    start_race()
    wait(10m)
    _ = send("ann", "plant a1\n")
    wait(170s)
    expect send("ann", "timeout\n").starts_with("bob still has ")

    // Trying moves doesn't buy time.
    _ = send("bob", "try plant a2\n")
    wait(10s)
    expect send("ann", "timeout\n")
      == "ann calls a timeout on bob.\nbob's horse retires from the race.\nTurn 2 of 60: ann to move.\n"
    expect send("bob", "timeout\n").contains("ann still has ")
  })
}

test "a watcher's timeout is refused privately for 15 minutes of each turn" with scenarios {
  with_server(() => {
    gather(["ann", "bob", "cat"])
    _ = send("ann", "start 7\n")
    gather(["dan"])
    for rider in ["ann", "bob"] {
      _ = receive("cat")
      wait(890s)
      expect send("dan", "timeout\n").starts_with("{rider} still has ") and receive("cat") == ""
      wait(10s)
      news = send("dan", "timeout\n")
      expect news.starts_with("dan calls a timeout on {rider}.\n") and receive("cat") == news
    }
  })
}

test "the first rider has three minutes, however long the wait before the race" with scenarios {
  with_server(() => {
    gather(["ann", "bob"])
    for (first, second) in [("ann", "bob"), ("bob", "ann")] {
      wait(10m)
      _ = send(first, "start 7\n")
      wait(170s)
      _ = receive(second)
      expect send(second, "timeout\n").starts_with("{first} still has ")
      wait(10s)
      expect send(second, "timeout\n").starts_with("{second} calls a timeout on {first}.\n")
      _ = send(second, "retire\n")
    }
  })
}

test "a rider whose turn comes because another disconnects has three minutes" with scenarios {
  with_server(() => {
    start_race()
    wait(10m)
    close("ann")
    expect receive("bob").ends_with("Turn 1 of 60: bob to move.\n")
    wait(170s)
    expect send("bob", "timeout\n").starts_with("bob still has ")
    wait(10s)
    expect send("bob", "timeout\n").starts_with("bob calls a timeout on bob.\n")
  })
}

test "two timeouts and a late move at once cost at most the rider who stalled" with scenarios {
  with_server(() => {
    gather(["ann", "bob", "cat"])
    _ = send("ann", "start 7\n")
    wait(4m)
    heard = send_at_once([("ann", "plant a1\n"), ("bob", "timeout\n"), ("cat", "timeout\n")])

    has_moved = heard[0].contains("ann plants a pole")
    for text in heard {
      expect text.count("ann plants a pole") == Int(has_moved)
      expect text.count("calls a timeout on ann.") == Int(not has_moved)
      expect text.count("retires from the race") == Int(not has_moved)
    }

    expect send("cat", "look\n").ends_with("bob to move.\n")
  })
}
