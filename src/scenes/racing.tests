// Starting a race, moving, trying a move and retiring.
import tasks
import server/scenarios { close }
import ../main { ends_race, gather, receive, send, send_at_once, start_race, watching, with_server }

test "the first move goes to each of three players in turn" with scenarios {
  with_server(() => {
    gather(["ann", "bob", "cat"])
    for [first, second, third] in [
      ["ann", "bob", "cat"],
      ["bob", "cat", "ann"],
      ["cat", "ann", "bob"],
      ["ann", "bob", "cat"],
    ] {
      places = "@1 {first} is on c3.\n@2 {second} is on h3.\n@3 {third} is on m3.\n"
      expect send("bob", "start 7\n").ends_with("{places}Turn 1 of 60: {first} to move.\n")
      for rider in [first, second, third] { _ = send(rider, "retire\n") }
    }
  })
}

test "start draws a new field each time, whose number brings it back" with scenarios {
  with_server(() => {
    gather(["ann"])
    var pictures = Set<Text>()
    for _ in 0..5 {
      opening = send("ann", "start\n")
      (heading, picture) = opening.cut('\n')
      expect pictures.add(picture else "")
      _ = send("ann", "retire\n")

      number = heading.trim_prefix("ann starts a race on field ").trim_suffix(".")
      expect send("ann", "start {number}\n") == opening
      _ = send("ann", "retire\n")
    }
  })
}

test "start draws its fields from the whole range of numbers" with scenarios {
  with_server(() => {
    gather(["ann"])
    var numbers = Set<Int>()
    for _ in 0..60 {
      (heading, _) = send("ann", "start\nretire\n").cut('.')
      number = heading.trim_prefix("ann starts a race on field ").to_int() else panic("no number")
      numbers.add(number)
    }

    // A fair draw has a repeat now and then, but all but never has three, or misses a quarter.
    expect numbers.size >= 58
    expect Set.of(numbers.map(number => number / 250_000)) == Set.of([0, 1, 2, 3])
  })
}

test "players who start a race at once get one race" with scenarios {
  with_server(() => {
    gather(["ann", "bob"])
    heard = send_at_once([("ann", "start 7\n"), ("bob", "start 8\n")])
    expect heard.all(text => text.count(" starts a race ") == 1)
    expect heard.count(text => text.contains("A race is under way.\n")) == 1
    expect heard[0].lines()[0] == heard[1].lines()[0]
  })
}

test "everyone sees each turn and the winner, and then the other rider goes first" with scenarios {
  with_server(() => {
    start_race()
    expect send("cat", "join cat\n").ends_with("will ride in the next.\n")
    _ = receive("ann") + receive("bob")

    turns = [
      ("ann", "plant a17\n", "@1 ann swings around a17 from d3 to o20.\n"),
      ("bob", "plant h21\n", "@1 ann swings around h21 from o20 to i28.\n"),
      ("ann", "plant c30\n", "ann's horse reaches the hills after 3 turns. ann wins!\n"),
    ]
    for (rider, line, expected) in turns {
      news = send(rider, line)
      expect news.contains(expected) and news.contains("l  . .@2")
      for other in ["ann", "bob", "cat"] {
        if other != rider { expect receive(other) == news }
      }
    }

    expect send("bob", "pull c30\n") == "No race is under way. Type start to begin one.\n"
    close("ann")
    expect send("bob", "look\n").contains("ann wins!")
    expect send("cat", "start\n").ends_with("Turn 1 of 60: bob to move.\n")
  })
}

test "riders who move at once are taken in turn, and hear the same story" with scenarios {
  with_server(() => {
    start_race()
    riders = ["ann", "bob"]
    heard = simulate(only: [], () => tasks.map_index(2, i => {
      send(riders[i], "plant a{i + 1}\nplant b{i + 1}\n") + receive(riders[i])
    }))

    stories = heard.map(text => text.lines().filter(line => line.contains(" plants ")))
    expect stories[0] == stories[1] and not stories[0].is_empty()
    for turn, line in stories[0] { expect line.starts_with(riders[turn % 2]) }
  })
}

test "a refusal goes only to the player who earned it, and costs no turn" with scenarios {
  with_server(() => {
    start_race()
    before = send("ann", "look\n")
    expect send("bob", "plant a1\n") == "It's ann's turn.\n"
    expect send("bob", "start\n") == "A race is under way.\n"
    expect send("ann", "plant a9\n") == "A pole goes in open country, not in a hedge.\n"
    expect send("ann", "plant l3\n") == "There's a horse standing there.\n"
    expect send("ann", "pull a1\n") == "There's no pole there to pull up.\n"
    expect send("visitor", "plant a1\n").ends_with("Type join NAME first.\n")
    expect send("bob", "look\n") == before
  })
}

test "a bad square is refused first, then the wrong player, and last the ground" with scenarios {
  with_server(() => {
    gather(["ann", "bob"])
    expect send("ann", "start 007\n").starts_with("ann starts a race on field 7.\n")
    gather(["cy"])
    _ = receive("ann") + receive("bob")

    expect send("bob", "plant a9\n") == "It's ann's turn.\n"
    expect send("bob", "plant p1\n")
      == "A square is a row from a to o and a column from 1 to 36, as in f12.\n"
    for line in ["plant a9\n", "retire\n"] { expect send("cy", line) == watching }
    expect send("cy", "try plant k12\n") == "A pole goes in open country, not in a pond.\n"
    for name in ["ann", "bob", "cy"] { expect receive(name) == "" }
  })
}

test "a try shows privately what the move then does, and changes nothing" with scenarios {
  with_server(() => {
    start_race()
    before = send("ann", "look\n")
    tried = send("bob", "try plant a17\n").lines().map(line => "{line}")
    expect send("bob", "try pull a17\n") == "There's no pole there to pull up.\n"
    expect send("ann", "look\n") == before

    played = send("ann", "plant a17\n").lines().map(line => "{line}")
    expect played.any(line => line.starts_with("d  . . *"))  // ann's arc begins on d3.
    expect tried[1..tried.size - 1] == played[1..played.size - 1]
  })
}

test "a try of a winning move names no winner" with scenarios {
  with_server(() => {
    gather(["ann"])
    _ = send("ann", "start 7\nplant b13\nplant d17\nplant d32\n")
    tried = send("ann", "try plant e28\n")
    expect tried.contains("@1 ann swings around e28 from k30 to c34.\n")
    expect not tried.contains("wins")
      and tried.ends_with("That was only a try. Nothing has moved.\n")

    view = send("ann", "look\n")
    expect view.contains("@1 ann is on k30.\n") and view.ends_with("Turn 4 of 60: ann to move.\n")
  })
}

test "poles outlast the riders who retire, and the watcher rides in the next race" with scenarios {
  with_server(() => {
    start_race()
    gather(["cy"])
    _ = receive("ann") + receive("bob")
    news = send("ann", "plant O033\n")
    expect news.starts_with("ann plants a pole at o33.\n")
    expect receive("bob") == news and receive("cy") == news

    _ = send("ann", "retire\n")
    expect send("ann", "retire\n") == watching
    _ = send("bob", "retire\n") + receive("cy")
    view = send("cy", "look\n")
    picture = view.cut_text("@1 horse").0
    expect picture.contains(" |/\\/\\/\\ o\n") and not picture.contains("@")
    expect ends_race(view, "Poles, oldest first: o33\nEvery horse has retired, and nobody wins.")

    expect send("cy", "start 7\n").ends_with(
      "@1 bob is on c3.\n@2 ann is on h3.\n@3 cy is on m3.\nTurn 1 of 60: bob to move.\n"
    )
  })
}
