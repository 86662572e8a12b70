// Taking back a move.
import server/scenarios { wait, write_bytes }
import ../main {
  ends_race, gather, last_report, mark_time, moves_in, no_move, put_bob_ahead, race_against,
  receive, send, send_at_once, start_race, with_server,
}

const undo_used = "You have already taken back a move in this race.\n"

test "an undo takes back a slip, which then costs no turn" with scenarios {
  with_server(() => {
    expect send("ann", "undo\n").ends_with("Type join NAME first.\n")
    gather(["ann"])
    expect send("ann", "undo\n") == no_move
    _ = send("ann", "start 7\n")
    expect send("ann", "undo\n") == no_move

    view = send("ann", "look\n")
    _ = send("ann", "plant b1\n")
    expect send("ann", "undo\n") == "ann takes back a move.\n{view}"
    expect view.ends_with("@1 ann is on h3.\nTurn 1 of 60: ann to move.\n")
    news = send("ann", "plant b13\nplant d17\nplant d32\nplant e28\n")
    expect ends_race(last_report(news), "ann's horse reaches the hills after 4 turns. ann wins!")
  })
}

test "an undo gives a pulled pole its age back, and comes once in each race" with scenarios {
  with_server(() => {
    gather(["ann"])
    _ = send("ann", "start 7\nplant b13\nplant d17\npull b13\n")
    expect send("ann", "undo\n")
      .ends_with("@1 ann is on b25.\nPoles, oldest first: b13 d17\nTurn 3 of 60: ann to move.\n")
    expect send("ann", "undo\n") == undo_used
    expect send("ann", "plant a1\nundo\n").ends_with("Turn 4 of 60: ann to move.\n{undo_used}")
    expect send("ann", "retire\nundo\n").ends_with(no_move)
    _ = send("ann", "start 7\nplant b1\n")
    expect send("ann", "undo\n").starts_with("ann takes back a move.\n")
  })
}

test "an undo takes back a computer rider's answer too" with scenarios {
  with_server(() => {
    _ = race_against(["dobbin sly"], 7)
    news = send("ann", "plant a6\n")
    expect moves_in(news) == ["ann plants a pole at a6.", "dobbin plants a pole at e6."]
    expect send("ann", "look\n").contains("@1 ann is on b5.\n@2 dobbin is on h13.\n")
    expect send("ann", "undo\n")
      .ends_with("@1 ann is on d3.\n@2 dobbin is on l3.\nTurn 1 of 60: ann to move.\n")
    expect send("ann", "plant a6\n") == news
  })
}

test "another person's move ends the chance to undo, even if it's taken back" with scenarios {
  with_server(() => {
    start_race()
    _ = send("ann", "plant o33\n") + receive("bob")
    expect send("bob", "undo\n") == no_move and receive("ann") == ""
    expect send("bob", "plant j5\n").contains("@2 bob swings around j5 from l3 to l7.\n")
    _ = receive("ann")
    expect send("ann", "undo\n") == no_move

    news = send("bob", "undo\n")
    expect news.starts_with("bob takes back a move.\n") and receive("ann") == news
    expect news.ends_with("bob is on l3.\nPoles, oldest first: o33\nTurn 2 of 60: bob to move.\n")
    expect send("ann", "undo\n") == no_move

    // ann still has an undo of her own.
    _ = send("bob", "plant j5\n") + send("ann", "pull j5\n")
    expect send("ann", "undo\n").starts_with("ann takes back a move.\n")
  })
}

test "tries, looks, refusals and watchers don't stop an undo, which has a fresh clock"
    with scenarios {
  with_server(() => {
    start_race()
    _ = send("ann", "plant o33\n") + send("bob", "try plant j5\nlook\npull a1\n")
    gather(["cy"])
    expect send("cy", "undo\nquit\n") == "{no_move}Goodbye.\n"
    wait(2m)
    _ = receive("ann") + receive("bob")

    // Unlike `send`, this lets no time pass.
    _ = write_bytes("ann", "undo\n", 0s)
    heard = send("bob", "timeout\n")
    expect heard.starts_with("ann takes back a move.\n")
    expect heard.ends_with("Turn 1 of 60: ann to move.\nann still has 180 seconds.\n")
  })
}

test "a rider's going out ends the chance to undo, but not for a later move" with scenarios {
  with_server(() => {
    gather(["ann", "bob", "cy"])
    _ = send("ann", "start 7\nplant o33\n")
    _ = send("cy", each("retire\n", "quit\n")) + receive("ann")
    expect send("ann", "undo\n") == no_move
    expect send("ann", "look\n").ends_with("Turn 2 of 60: bob to move.\n")

    _ = send("bob", "pull o33\n") + send("ann", "plant o33\n")
    expect send("ann", "undo\n")
      .ends_with("here\n@1 ann is on c3.\n@2 bob is on h3.\nTurn 3 of 60: ann to move.\n")
  })
}

test "a move that won the race can't be taken back, then or in the next race" with scenarios {
  with_server(() => {
    gather(["ann"])
    _ = send("ann", "start 7\nplant b13\nplant d17\nplant d32\nplant e28\n")
    expect send("ann", "undo\n") == no_move
    expect ends_race(
      send("ann", "look\n"),
      "ann's horse reaches the hills after 4 turns. ann wins!",
    )
    expect send("ann", "start 7\nundo\n").ends_with("Turn 1 of 60: ann to move.\n{no_move}")
  })
}

test "a slip that let a computer rider win can't be taken back" with scenarios {
  with_server(() => {
    _ = race_against(["dobbin steady"], 7)
    for row in ["o", "n", "m", "l", "k", "j", "i", "h"] { _ = send("ann", "plant {row}33\n") }
    view = send("ann", "look\n")
    expect view.contains("dobbin wins!")
    expect send("ann", "undo\n") == no_move and send("ann", "look\n") == view
  })
}

test "the 60th move can't be taken back" with scenarios {
  with_server(() => {
    put_bob_ahead()
    _ = mark_time(["ann", "bob"], 58)
    expect send("bob", "undo\n") == no_move and send("ann", "look\n").contains("bob wins!")
  })
}

test "of an undo and a rival's move at once, just one goes ahead" with scenarios {
  with_server(() => {
    start_race()
    _ = send("ann", "plant o33\n") + receive("bob")
    heard = send_at_once([("ann", "undo\n"), ("bob", "plant j5\n")])
    view = send("ann", "look\n")
    if heard[0] == "ann takes back a move.\n{view}" {
      expect heard[1] == "{heard[0]}It's ann's turn.\n"
      expect view.ends_with("@2 bob is on l3.\nTurn 1 of 60: ann to move.\n")
    } else {
      expect heard[0] == heard[1] + no_move
      expect view.ends_with("Poles, oldest first: o33 j5\nTurn 3 of 60: ann to move.\n")
    }
  })
}

test "an undo as a rival quits never brings that horse back" with scenarios {
  with_server(() => {
    start_race()
    _ = send("ann", "plant o33\n") + receive("bob")
    heard = send_at_once([("ann", "undo\n"), ("bob", "quit\n")])
    rest = if heard[0].ends_with(no_move) { "Poles, oldest first: o33\nTurn 2" } else { "Turn 1" }
    expect send("ann", "look\n").ends_with("here\n@1 ann is on d3.\n{rest} of 60: ann to move.\n")
  })
}

test "after a race a used undo is still used, but not by a newcomer of that name" with scenarios {
  with_server(() => {
    gather(["ann"])
    _ = send("ann", "start 7\n")
    gather(["cy"])
    _ = send("ann", "plant b1\nundo\nplant b13\nplant d17\nplant d32\nplant e28\n")
    expect send("ann", "undo\nquit\n") == "{undo_used}Goodbye.\n"
    expect send("new", "join ann\nundo\n").ends_with(no_move)
  })
}
