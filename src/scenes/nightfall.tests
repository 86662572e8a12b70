// How a race ends at its 60th turn.
import server/scenarios { wait }
import ../main {
  ends_race, gather, last_report, mark_time, put_bob_ahead, receive, send, send_at_once, start_race,
  with_server,
}

test "the horse furthest east wins at nightfall, and the result outlasts its rider" with scenarios {
  with_server(() => {
    put_bob_ahead()
    expect mark_time(["ann", "bob"], 57).ends_with("Turn 60 of 60: bob to move.\n")

    // Neither a try nor a refused move is a turn.
    before = send("ann", "look\n")
    tried = send("bob", "try pull o33\n")
    expect tried.ends_with("Nothing has moved.\n") and not tried.contains("Night")
    expect send("bob", "pull a1\n") == "There's no pole there to pull up.\n"
    expect send("ann", "look\n") == before

    ending = "Night falls after 60 turns. bob's horse is nearest the hills. bob wins!"
    news = send("bob", "pull o33\n")
    expect news.starts_with("bob pulls up the pole at o33.\n")
    expect news.contains("@2 bob stays on l7, with no pole to circle.\n")
    expect ends_race(news, ending) and receive("ann") == news

    wait(20m)
    for line in ["plant o33\n", "try plant o33\n", "retire\n", "timeout\n"] {
      expect send("ann", line) == "No race is under way. Type start to begin one.\n"
    }

    expect send("bob", "quit\n") == "Goodbye.\n" and receive("ann") == "bob has left.\n"
    view = send("ann", "look\n")
    expect view.contains("@1 ann is on d3.\n@2 bob is on l7.\n") and ends_race(view, ending)
    expect send("cy", "join cy\n").ends_with("or to practice alone.\n")
  })
}

test "the last horse left wins at nightfall, and the next race has 60 turns again" with scenarios {
  with_server(() => {
    put_bob_ahead()
    _ = mark_time(["ann", "bob"], 56)
    expect send("bob", "retire\n").ends_with("Turn 59 of 60: ann to move.\n")
    news = mark_time(["ann"], 2)
    expect ends_race(
      news,
      "Night falls after 60 turns. ann's horse is nearest the hills. ann wins!",
    )
    expect receive("bob").ends_with(news)
    expect send("ann", "start 7\n").ends_with("Turn 1 of 60: bob to move.\n")
  })
}

test "horses in one column share the win at nightfall" with scenarios {
  with_server(() => {
    start_race()
    news = mark_time(["ann", "bob"], 60)
    expect ends_race(
      news,
      "Night falls after 60 turns. A dead heat! ann and bob are nearest the hills.",
    )
  })
}

test "a rider who started alone doesn't win at nightfall, and the watcher rides" with scenarios {
  with_server(() => {
    gather(["ann"])
    _ = send("ann", "start 7\n")
    gather(["cy"])
    _ = mark_time(["ann"], 30) + receive("cy")
    news = mark_time(["ann"], 30)
    expect ends_race(news, "Night falls after 60 turns, and nobody wins.")
    expect receive("cy").ends_with(news)
    expect send("cy", "start\n").contains("@1 ann is on d3.\n@2 cy is on l3.\n")
  })
}

test "a horse that reaches the hills in the 60th turn wins before nightfall" with scenarios {
  with_server(() => {
    gather(["ann"])
    _ = send("ann", "start 7\n")
    _ = mark_time(["ann"], 56)
    news = send("ann", "plant b13\nplant d17\nplant d32\nplant e28\n")
    expect news.contains(" to c34.\n") and not news.contains("Night")
    expect ends_race(last_report(news), "ann's horse reaches the hills after 60 turns. ann wins!")
  })
}

test "a 60th move and a rival's going, at once, give one result that stays" with scenarios {
  with_server(() => {
    start_race()
    _ = mark_time(["ann", "bob"], 59)
    heard = send_at_once([("bob", "pull o33\nplant o33\n"), ("ann", "quit\n")])
    ending = if heard[0].contains("ann's horse retires") {
      "Night falls after 60 turns. bob's horse is nearest the hills. bob wins!"
    } else {
      "Night falls after 60 turns. A dead heat! ann and bob are nearest the hills."
    }

    expect heard[0].contains(ending) and heard[0].count("Night falls") == 1
    expect heard[0].contains("No race is under way.") and ends_race(send("bob", "look\n"), ending)
  })
}
