// How computer riders move, and how a run of their turns is reported.
import server/scenarios { close, wait }
import ../main {
  ends_race, gather, last_report, moves_in, no_move, race_against, receive, send, send_at_once,
  with_server,
}

const steady_five = ["s1 steady", "s2 steady", "s3 steady", "s4 steady", "s5 steady"]

// The plants of s1, s2 and so on, on these squares.
fn steady_plants(squares: [Str]) -> List<Text> {
  List.filled_by(squares.size, index => "s{index + 1} plants a pole at {squares[index]}.")
}

fn picture_count(news: Str) -> Int { news.lines().count(line => line.starts_with("   1 2 3 ")) }

fn is_dobbins_win(news: Str) -> Bool {
  moves_in(news) == ["a5", "a24", "b29"].map(square => "dobbin plants a pole at {square}.")
    and picture_count(news) == 1
    and ends_race(news, "dobbin's horse reaches the hills after 3 turns. dobbin wins!")
}

test "a computer rider answers a move at once, in its own style" with scenarios {
  with_server(() => {
    (guest, pole, stride) = each(
      ("dobbin", "j5", "@2 dobbin swings around j5 from l3 to l7.\n"),
      ("dobbin steady", "a5", "@2 dobbin swings around a5 from l3 to c16.\n"),
      ("dobbin sly", "e6", " from d9 to b5.\n@2 dobbin swings around e6 from l3 to h13.\n"),
    )
    expect race_against([guest], 7).ends_with("Turn 1 of 60: ann to move.\n")
    tried = send("ann", "try plant a6\n")
    expect picture_count(tried) == 1 and moves_in(tried).is_empty()

    news = send("ann", "plant a6\n")
    expect news.contains("@1 ann swings around a6 from d3 to d9.\n@2 dobbin stays on l3")
    expect news.contains("Turn 2 of 60: dobbin to move.\ndobbin plants a pole at {pole}.\n")
    expect news.contains(stride) and news.ends_with("Turn 3 of 60: ann to move.\n")
  })
}

test "only the last computer turn of a run is reported in full" with scenarios {
  with_server(() => {
    _ = race_against(["dobbin", "Fox SLY"], 7)
    news = send("ann", "plant o33\n")
    expect picture_count(news) == 2 and news.count("Poles, oldest first: ") == 2
    expect news.ends_with("Poles, oldest first: o33 f5 a13\nTurn 4 of 60: ann to move.\n")

    run = (news.cut_text("Turn 2 of 60: dobbin to move.\n").1 else panic("no status")).lines()
    expect run[0] == "dobbin plants a pole at f5." and run[4] == "fox plants a pole at a13."
    expect run[1].starts_with("@1 ann ") and run[2].starts_with("@2 dobbin ")
    expect run[3].starts_with("@3 fox ")
    expect send("ann", "look\n")
      .contains("@1 ann is on i7.\n@2 dobbin is on d7.\n@3 fox is on b20.")
  })
}

test "a computer rider finishes the race alone, and rides first in the next" with scenarios {
  with_server(() => {
    _ = race_against(["dobbin steady"], 7)
    run = send("ann", "retire\n")
      .strip_prefix("ann's horse retires from the race.\nTurn 1 of 60: dobbin to move.\n")
    expect is_dobbins_win(run else "")

    news = send("ann", "start 7\n")
    expect news.contains("Turn 1 of 60: dobbin to move.\ndobbin plants a pole at a17.\n")
    expect news.contains("@1 dobbin swings around a17 from d3 to o20.\n")
    expect news.ends_with("Turn 2 of 60: ann to move.\n")
  })
}

test "a computer rider wins at nightfall, and the result outlasts it" with scenarios {
  with_server(() => {
    _ = race_against(["dobbin"], 4)
    news = send("ann", "retire\n")
    ending = "Night falls after 60 turns. dobbin's horse is nearest the hills. dobbin wins!"
    expect moves_in(news).size == 60 and ends_race(last_report(news), ending)
    expect send("ann", "dismiss dobbin\n") == "ann dismisses dobbin. Players: ann.\n"
    expect ends_race(send("ann", "look\n"), ending)
  })
}

test "every turn of five sly riders is told" with scenarios {
  with_server(() => {
    _ = race_against(["a sly", "b sly", "c sly", "d sly", "e sly"], 7)
    news = send("ann", "retire\n")
    expect moves_in(news).size == 38 and news.count("\n@") == 38 * 5 and picture_count(news) == 1
    ending = "A dead heat after 38 turns! b and c reach the hills together."
    expect ends_race(last_report(news), ending)
  })
}

test "a computer rider moves when the rider before it disconnects or is timed out" with scenarios {
  with_server(() => {
    _ = race_against(["dobbin steady"], 7)
    gather(["cy"])
    news = if each(false, true) {
      close("ann")
      receive("cy")
    } else {
      wait(15m)
      send("cy", "timeout\n")
    }

    expect is_dobbins_win(news.cut_text("Turn 1 of 60: dobbin to move.\n").1 else "")
    close("cy")
    if not news.starts_with("ann has left.") { close("ann") }
    expect send("new", "join dobbin\n").contains("\ndobbin has joined. Players: dobbin.\n")
  })
}

test "a move and a rival's going, at once, leave a person to move" with scenarios {
  with_server(() => {
    gather(["ann", "bob"])
    _ = send("ann", "invite dobbin\nstart 7\n") + receive("bob")
    heard = send_at_once([("ann", "plant a6\n"), ("bob", "quit\n")])
    expect moves_in(heard[0]).size == 2 and heard[0].ends_with("Turn 3 of 60: ann to move.\n")
  })
}

test "whatever is typed as a run begins is answered before it or after it" with scenarios {
  with_server(() => {
    _ = race_against(["dobbin steady"], 7)
    gather(["cy", "di"])
    heard = send_at_once([
      ("ann", "retire\nquit\n"),
      ("cy", "look\n".repeat(5)),
      ("di", "quit\n"),
      ("ed", "join ed\n"),
    ])
    opening = "ann's horse retires from the race.\nTurn 1 of 60: dobbin to move.\n"
    for text in heard[..2] {
      after = text.cut_text(opening).1 else panic("ann didn't retire")
      (run, _) = after.cut_text("Type start for a new race.\n")
      expect is_dobbins_win("{run}Type start for a new race.\n")
      expect not run.contains(" has ") and text.count("dobbin to move.") == 1
    }

    expect heard[0].cut_text("Goodbye.\n").0.contains("dobbin wins!")
    expect heard[3].contains("ed has joined.")
    expect (heard[1] + receive("cy")).count("di has left.\n") == 1
  })
}

test "a newcomer gets in between the runs of someone who keeps starting them" with scenarios {
  with_server(() => {
    _ = race_against(["dobbin steady"], 7)
    heard = send_at_once([("ann", "retire\nstart 7\n".repeat(20)), ("cy", "join cy\n")])
    (before, after) = heard[0].cut_text("cy has joined.")
    expect after is not none and before.count(" starts a race ") < 20
  })
}

test "computer riders don't end a race until its last person has moved or gone out" with scenarios {
  with_server(() => {
    _ = race_against(steady_five, 7) + send("ann", "retire\n")
    opening = send("ann", "start 1\n")
    expect moves_in(opening) == steady_plants(["a16", "a20", "a15", "a14", "a10"])
    expect opening.ends_with("Turn 6 of 60: ann to move.\n")
    expect send("ann", "look\n").contains("@2 s2 is on b33.\n")

    (line, turns) = each(("plant o1\n", 8), ("retire\n", 7))
    news = send("ann", line)
    expect moves_in(news).filter(move => move.starts_with("s")) == steady_plants(["b21", "a33"])
    ending = "A dead heat after {turns} turns! s2 and s3 reach the hills together."
    expect ends_race(last_report(news), ending)
  })
}

test "one person's move doesn't let computer riders end the race before another's" with scenarios {
  with_server(() => {
    gather(["ann"])
    for guest in steady_five[..4] { _ = send("ann", "invite {guest}\n") }
    gather(["bob"])
    news = send("ann", "start 1\nplant a16\n")
    expect moves_in(news)[1..] == steady_plants(["a20", "a15", "a14", "a10"])
    expect news.ends_with("Turn 6 of 60: bob to move.\n")
  })
}

test "once every person has moved, a computer rider takes a win at once" with scenarios {
  with_server(() => {
    _ = race_against(steady_five, 1)
    news = send("ann", "plant a16\n")
    expect moves_in(news)[1..] == steady_plants(["a21"])
    expect ends_race(last_report(news), "s1's horse reaches the hills after 2 turns. s1 wins!")
    expect send("ann", "undo\n") == no_move
  })
}
