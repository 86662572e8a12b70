// These tests run the real main on a simulated network and clock, so a wait takes no time and a
// race can be repeated.
import tasks
import server/scenarios { checkpoint, close, send_sigterm, wait, write_bytes }
import ./field

fn with_server(scenario: fn()) {
  scenarios.run(main, settings: ["--listen", "127.0.0.1:8090"], scenario)
}

// Sends text on the named connection, which stays open, and returns what arrives within a second.
fn send(connection: Str, text: Str) -> Text {
  write_bytes(connection, text, 1s).bytes().utf8_lossy()
}

fn receive(connection: Str) -> Text { send(connection, "") }

// Has each player join the common meadow on a connection of the same name, and reads all the news.
fn gather(names: [Str]) {
  for name in names {
    expect send(name, "join {name}\n").contains("{name} has joined.")
  }

  for name in names { _ = receive(name) }
}

test "players hear who comes and goes, but only in their own meadow" with scenarios {
  with_server(() => {
    expect receive("ann").starts_with("HORSES THAT ONLY CIRCLE\n")
    gather(["ann"])
    expect send("other", "join ann glen\r\n").contains("ann has joined. Players: ann.\n")
    _ = send("bob", "join bob\n")
    expect receive("ann") == "bob has joined. Players: ann, bob.\n"

    close("bob")
    expect receive("ann") == "bob has left.\n"
    expect receive("other") == ""
    gather(["bob"])
  })
}

test "a typo gets advice, and only quit or an overlong line ends the connection" with scenarios {
  with_server(() => {
    gather(["ann", "bob"])
    expect send("ann", "\ngallop\n") == "That isn't a command. Type help for the list.\n"
    expect write_bytes("ann", [0xff, 0, '\n'], 1s).bytes().starts_with("That isn't a command.")
    expect send("ann", "join cat\n") == "You have already joined.\n"
    expect send("ann", "help\n").contains("Commands:")

    overlong = write_bytes("bob", "x".repeat(300), 1s)
    expect overlong.bytes() == "That line is too long. Goodbye.\n" and overlong.is_closed()
    expect receive("ann") == "bob has left.\n"

    quit = write_bytes("ann", "quit\n", 1s)
    expect quit.bytes() == "Goodbye.\n" and quit.is_closed()
  })
}

test "a visitor can make a typo, read the rules and quit without joining" with scenarios {
  with_server(() => {
    expect send("visitor", "\njoin\n").ends_with("Type help for the list.\n")
    expect send("visitor", "help\n").contains("Commands:")
    quit = write_bytes("visitor", "quit\n", 1s)
    expect quit.bytes() == "Goodbye.\n" and quit.is_closed()
  })
}

test "help tells of nightfall, both waits and the silent hour" with scenarios {
  with_server(() => {
    help = send("visitor", "help\n")
    for rule in ["Night falls after 60 turns", "3 minutes", "15 minutes", "an hour"] {
      expect help.contains(rule)
    }
  })
}

test "help tells of computer riders, as does the welcome to an empty meadow" with scenarios {
  with_server(() => {
    help = send("ann", "help\n")
    for words in ["invite NAME [STYLE]", "dismiss NAME", "gentle", "steady", "sly"] {
      expect help.contains(words)
    }

    expect send("ann", "join ann\n")
      == "ann has joined. Players: ann.\nTo invite a computer rival, type invite NAME.\n"
        + "Type start when everyone is here, or to practice alone.\n"
    expect not send("bob", "join bob\n").contains("invite")
  })
}

test "help tells of undo" with scenarios {
  with_server(() => {
    expect send("visitor", "help\n").contains("take back your latest move, once in a race\n")
  })
}

test "a line can have 256 bytes and no more, before joining and after" with scenarios {
  with_server(() => {
    if each(false, true) { gather(["ann"]) }
    expect send("ann", "{"help".pad_end(256)}\n").contains("Commands:")
    overlong = write_bytes("ann", "{"help".pad_end(257)}\n", 1s)
    expect overlong.bytes() == "That line is too long. Goodbye.\n" and overlong.is_closed()
  })
}

test "of visitors who ask for one name at once, one gets it" with scenarios {
  with_server(() => {
    replies = simulate(only: [], () => tasks.map_index(3, i => send("c{i}", "join ann\n")))
    expect replies.count(reply => reply.contains("ann has joined.")) == 1
    expect replies.count(reply => reply.contains("has that name")) == 2
  })
}

test "a seventh player has to open another meadow" with scenarios {
  with_server(() => {
    gather(["a", "b", "c", "d", "e", "f"])
    expect send("g", "join g\n").contains("That meadow is full.")
    expect send("g", "join g glen\n").contains("g has joined.")
  })
}

test "a player who is silent for an hour gives up their seat" with scenarios {
  with_server(() => {
    gather(["ann"])
    wait(59m)
    expect receive("ann") == ""
    wait(2m)
    expect receive("ann") == "You have been silent for too long. Goodbye.\n"
    expect send("new", "join ann\n").contains("ann has joined.")
  })
}

test "a watcher who is silent for an hour is dropped, even while news is coming" with scenarios {
  with_server(() => {
    gather(["ann"])
    _ = send("ann", "start 7\n")
    gather(["cy"])
    wait(59m)
    _ = receive("ann")
    expect send("ann", "plant a1\n") == receive("cy")
    wait(2m)
    expect receive("cy") == "You have been silent for too long. Goodbye.\n"
    expect receive("ann") == "cy has left.\n"
  })
}

test "news doesn't disturb a line that's half typed, however long the pause" with scenarios {
  with_server(() => {
    gather(["ann"])
    expect send("ann", "sta") == ""
    wait(30m)
    gather(["bob"])
    expect receive("ann") == "bob has joined. Players: ann, bob.\n"
    expect send("ann", "rt 7\n").starts_with("ann starts a race on field 7.\n")
  })
}

// Starts a race on field 7, where ann's horse is on d3 and bob's is on l3.
fn start_race() {
  gather(["ann", "bob"])
  opening = send("ann", "start 7\n")
  expect opening.ends_with("@1 ann is on d3.\n@2 bob is on l3.\nTurn 1 of 60: ann to move.\n")
  expect receive("bob") == opening
}

test "everyone sees each turn and the winner, and then the other rider goes first" with scenarios {
  with_server(() => {
    start_race()
    expect send("cat", "join cat\n").ends_with("will ride in the next.\n")
    _ = receive("ann") + receive("bob")

    turns = [
      ("ann", "plant a17\n", "@1 ann swings around a17 from d3 to o20.\n"),
      ("bob", "plant h21\n", "@1 ann swings around h21 from o20 to i28.\n"),
      ("ann", "plant c30\n", "ann's horse reaches the hills after 3 turns. ann wins!\n"),
    ]
    for (rider, line, expected) in turns {
      news = send(rider, line)
      expect news.contains(expected) and news.contains("l  . .@2")
      for other in ["ann", "bob", "cat"] {
        if other != rider { expect receive(other) == news }
      }
    }

    expect send("bob", "pull c30\n") == "No race is under way. Type start to begin one.\n"
    close("ann")
    expect send("bob", "look\n").contains("ann wins!")
    expect send("cat", "start\n").ends_with("Turn 1 of 60: bob to move.\n")
  })
}

// Has the riders take turns to plant and pull up a pole that moves no horse. Returns the last
// turn's news, having checked that the other riders heard the same.
fn mark_time(riders: [Str], turn_count: Int) -> Text {
  var news: Text = ""
  for turn in 0..turn_count {
    rider = riders[turn % riders.size]
    news = send(rider, if turn % 2 == 0 { "plant o33\n" } else { "pull o33\n" })
    for other in riders {
      if other != rider { expect receive(other) == news }
    }
  }

  news
}

// Starts a race whose first two turns take bob to l7 and leave ann on d3.
fn put_bob_ahead() {
  start_race()
  expect send("ann", "plant j5\n").contains("@2 bob swings around j5 from l3 to l7.\n")
  _ = send("bob", "pull j5\n") + receive("ann")
}

fn ends_race(news: Str, ending: Str) -> Bool {
  news.ends_with("\n{ending}\nType start for a new race.\n") and not news.contains(" to move.")
}

test "the horse furthest east wins at nightfall, and the result outlasts its rider" with scenarios {
  with_server(() => {
    put_bob_ahead()
    expect mark_time(["ann", "bob"], 57).ends_with("Turn 60 of 60: bob to move.\n")

    // Neither a try nor a refused move is a turn.
    before = send("ann", "look\n")
    tried = send("bob", "try pull o33\n")
    expect tried.ends_with("Nothing has moved.\n") and not tried.contains("Night")
    expect send("bob", "pull a1\n") == "There's no pole there to pull up.\n"
    expect send("ann", "look\n") == before

    ending = "Night falls after 60 turns. bob's horse is nearest the hills. bob wins!"
    news = send("bob", "pull o33\n")
    expect news.starts_with("bob pulls up the pole at o33.\n")
    expect news.contains("@2 bob stays on l7, with no pole to circle.\n")
    expect ends_race(news, ending) and receive("ann") == news

    wait(20m)
    for line in ["plant o33\n", "try plant o33\n", "retire\n", "timeout\n"] {
      expect send("ann", line) == "No race is under way. Type start to begin one.\n"
    }

    expect send("bob", "quit\n") == "Goodbye.\n" and receive("ann") == "bob has left.\n"
    view = send("ann", "look\n")
    expect view.contains("@1 ann is on d3.\n@2 bob is on l7.\n") and ends_race(view, ending)
    expect send("cy", "join cy\n").ends_with("or to practice alone.\n")
  })
}

test "the last horse left wins at nightfall, and the next race has 60 turns again" with scenarios {
  with_server(() => {
    put_bob_ahead()
    _ = mark_time(["ann", "bob"], 56)
    expect send("bob", "retire\n").ends_with("Turn 59 of 60: ann to move.\n")
    news = mark_time(["ann"], 2)
    expect ends_race(
      news,
      "Night falls after 60 turns. ann's horse is nearest the hills. ann wins!",
    )
    expect receive("bob").ends_with(news)
    expect send("ann", "start 7\n").ends_with("Turn 1 of 60: bob to move.\n")
  })
}

test "horses in one column share the win at nightfall" with scenarios {
  with_server(() => {
    start_race()
    news = mark_time(["ann", "bob"], 60)
    expect ends_race(
      news,
      "Night falls after 60 turns. A dead heat! ann and bob are nearest the hills.",
    )
  })
}

test "a rider who started alone doesn't win at nightfall, and the watcher rides" with scenarios {
  with_server(() => {
    gather(["ann"])
    _ = send("ann", "start 7\n")
    gather(["cy"])
    _ = mark_time(["ann"], 30) + receive("cy")
    news = mark_time(["ann"], 30)
    expect ends_race(news, "Night falls after 60 turns, and nobody wins.")
    expect receive("cy").ends_with(news)
    expect send("cy", "start\n").contains("@1 ann is on d3.\n@2 cy is on l3.\n")
  })
}

test "a horse that reaches the hills in the 60th turn wins before nightfall" with scenarios {
  with_server(() => {
    gather(["ann"])
    _ = send("ann", "start 7\n")
    _ = mark_time(["ann"], 56)
    news = send("ann", "plant b13\nplant d17\nplant d32\nplant e28\n")
    expect news.contains(" to c34.\n") and not news.contains("Night")
    expect news.ends_with(
      "ann's horse reaches the hills after 60 turns. ann wins!\nType start for a new race.\n"
    )
  })
}

test "a 60th move and a rival's going, at once, give one result that stays" with scenarios {
  with_server(() => {
    start_race()
    _ = mark_time(["ann", "bob"], 59)
    heard = send_at_once([("bob", "pull o33\nplant o33\n"), ("ann", "quit\n")])
    ending = if heard[0].contains("ann's horse retires") {
      "Night falls after 60 turns. bob's horse is nearest the hills. bob wins!"
    } else {
      "Night falls after 60 turns. A dead heat! ann and bob are nearest the hills."
    }

    expect heard[0].contains(ending) and heard[0].count("Night falls") == 1
    expect heard[0].contains("No race is under way.") and ends_race(send("bob", "look\n"), ending)
  })
}

test "the first move goes to each of three players in turn" with scenarios {
  with_server(() => {
    gather(["ann", "bob", "cat"])
    for [first, second, third] in [
      ["ann", "bob", "cat"],
      ["bob", "cat", "ann"],
      ["cat", "ann", "bob"],
      ["ann", "bob", "cat"],
    ] {
      places = "@1 {first} is on c3.\n@2 {second} is on h3.\n@3 {third} is on m3.\n"
      expect send("bob", "start 7\n").ends_with("{places}Turn 1 of 60: {first} to move.\n")
      for rider in [first, second, third] { _ = send(rider, "retire\n") }
    }
  })
}

test "start draws a new field each time, whose number brings it back" with scenarios {
  with_server(() => {
    gather(["ann"])
    var pictures = Set<Text>()
    for _ in 0..5 {
      opening = send("ann", "start\n")
      (heading, picture) = opening.cut('\n')
      expect pictures.add(picture else "")
      _ = send("ann", "retire\n")

      number = heading.trim_prefix("ann starts a race on field ").trim_suffix(".")
      expect send("ann", "start {number}\n") == opening
      _ = send("ann", "retire\n")
    }
  })
}

test "start draws its fields from the whole range of numbers" with scenarios {
  with_server(() => {
    gather(["ann"])
    var numbers = Set<Int>()
    for _ in 0..60 {
      (heading, _) = send("ann", "start\nretire\n").cut('.')
      number = heading.trim_prefix("ann starts a race on field ").to_int() else panic("no number")
      numbers.add(number)
    }

    // A fair draw has a repeat now and then, but all but never has three, or misses a quarter.
    expect numbers.size >= 58
    expect Set.of(numbers.map(number => number / 250_000)) == Set.of([0, 1, 2, 3])
  })
}

test "a meadow and its race last only as long as its last player" with scenarios {
  with_server(() => {
    start_race()
    close("ann")
    _ = receive("bob")
    expect send("bob", "look\n").ends_with("@2 bob is on l3.\nTurn 1 of 60: bob to move.\n")

    close("bob")
    gather(["cat"])
    expect send("cat", "look\n") == "No race is under way. Type start to begin one.\n"
  })
}

test "a refusal goes only to the player who earned it, and costs no turn" with scenarios {
  with_server(() => {
    start_race()
    before = send("ann", "look\n")
    expect send("bob", "plant a1\n") == "It's ann's turn.\n"
    expect send("bob", "start\n") == "A race is under way.\n"
    expect send("ann", "plant a9\n") == "A pole goes in open country, not in a hedge.\n"
    expect send("ann", "plant l3\n") == "There's a horse standing there.\n"
    expect send("ann", "pull a1\n") == "There's no pole there to pull up.\n"
    expect send("visitor", "plant a1\n").ends_with("Type join NAME first.\n")
    expect send("bob", "look\n") == before
  })
}

test "a try shows privately what the move then does, and changes nothing" with scenarios {
  with_server(() => {
    start_race()
    before = send("ann", "look\n")
    tried = send("bob", "try plant a17\n").lines().map(line => "{line}")
    expect send("bob", "try pull a17\n") == "There's no pole there to pull up.\n"
    expect send("ann", "look\n") == before

    played = send("ann", "plant a17\n").lines().map(line => "{line}")
    expect played.any(line => line.starts_with("d  . . *"))  // ann's arc begins on d3.
    expect tried[1..tried.size - 1] == played[1..played.size - 1]
  })
}

test "riders who move at once are taken in turn, and hear the same story" with scenarios {
  with_server(() => {
    start_race()
    riders = ["ann", "bob"]
    heard = simulate(only: [], () => tasks.map_index(2, i => {
      send(riders[i], "plant a{i + 1}\nplant b{i + 1}\n") + receive(riders[i])
    }))

    stories = heard.map(text => text.lines().filter(line => line.contains(" plants ")))
    expect stories[0] == stories[1] and not stories[0].is_empty()
    for turn, line in stories[0] { expect line.starts_with(riders[turn % 2]) }
  })
}

// Sends each connection its line at the same moment, in every order, and returns what each heard.
fn send_at_once(lines: [(Str, Str)]) -> List<Text> {
  simulate(only: [], () => tasks.map(lines, ((name, line)) => send(name, line) + receive(name)))
}

test "players who start a race at once get one race" with scenarios {
  with_server(() => {
    gather(["ann", "bob"])
    heard = send_at_once([("ann", "start 7\n"), ("bob", "start 8\n")])
    expect heard.all(text => text.count(" starts a race ") == 1)
    expect heard.count(text => text.contains("A race is under way.\n")) == 1
    expect heard[0].lines()[0] == heard[1].lines()[0]
  })
}

test "two timeouts and a late move at once cost at most the rider who stalled" with scenarios {
  with_server(() => {
    gather(["ann", "bob", "cat"])
    _ = send("ann", "start 7\n")
    wait(4m)
    heard = send_at_once([("ann", "plant a1\n"), ("bob", "timeout\n"), ("cat", "timeout\n")])

    has_moved = heard[0].contains("ann plants a pole")
    for text in heard {
      expect text.count("ann plants a pole") == Int(has_moved)
      expect text.count("calls a timeout on ann.") == Int(not has_moved)
      expect text.count("retires from the race") == Int(not has_moved)
    }

    expect send("cat", "look\n").ends_with("bob to move.\n")
  })
}

test "a player who joins as the last one quits has a working meadow" with scenarios {
  with_server(() => {
    gather(["ann"])
    _ = send("ann", "start 7\n")
    (farewell, welcome) = simulate(
      only: [],
      () => tasks.all(() => send("ann", "quit\n"), () => send("bob", "join bob\n")),
    )
    expect farewell.ends_with("Goodbye.\n") and welcome.contains("bob has joined.")
    expect send("bob", "start 7\n").ends_with("@1 bob is on h3.\nTurn 1 of 60: bob to move.\n")
  })
}

test "a rider who disconnects is out, and whoever takes the name only watches" with scenarios {
  with_server(() => {
    start_race()
    close("ann")
    expect receive("bob")
      == "ann has left.\nann's horse retires from the race.\nTurn 1 of 60: bob to move.\n"
    gather(["ann"])
    expect send("ann", "plant a1\n") == "You're watching this race, and will ride in the next.\n"
    expect send("bob", "retire\n").contains("Every horse has retired, and nobody wins.\n")
  })
}

test "a rider who stalls can be timed out, and each turn has a fresh clock" with scenarios {
  with_server(() => {
    start_race()
    wait(10m)
    _ = send("ann", "plant a1\n")
    wait(170s)
    expect send("ann", "timeout\n").starts_with("bob still has ")

    // Trying moves doesn't buy time.
    _ = send("bob", "try plant a2\n")
    wait(10s)
    expect send("ann", "timeout\n")
      == "ann calls a timeout on bob.\nbob's horse retires from the race.\nTurn 2 of 60: ann to move.\n"
    expect send("bob", "timeout\n").contains("ann still has ")
  })
}

test "a watcher's timeout is refused privately for 15 minutes of each turn" with scenarios {
  with_server(() => {
    gather(["ann", "bob", "cat"])
    _ = send("ann", "start 7\n")
    gather(["dan"])
    for rider in ["ann", "bob"] {
      _ = receive("cat")
      wait(890s)
      expect send("dan", "timeout\n").starts_with("{rider} still has ") and receive("cat") == ""
      wait(10s)
      news = send("dan", "timeout\n")
      expect news.starts_with("dan calls a timeout on {rider}.\n") and receive("cat") == news
    }
  })
}

test "the first rider has three minutes, however long the wait before the race" with scenarios {
  with_server(() => {
    gather(["ann", "bob"])
    for (first, second) in [("ann", "bob"), ("bob", "ann")] {
      wait(10m)
      _ = send(first, "start 7\n")
      wait(170s)
      _ = receive(second)
      expect send(second, "timeout\n").starts_with("{first} still has ")
      wait(10s)
      expect send(second, "timeout\n").starts_with("{second} calls a timeout on {first}.\n")
      _ = send(second, "retire\n")
    }
  })
}

test "a rider whose turn comes because another disconnects has three minutes" with scenarios {
  with_server(() => {
    start_race()
    wait(10m)
    close("ann")
    expect receive("bob").ends_with("Turn 1 of 60: bob to move.\n")
    wait(170s)
    expect send("bob", "timeout\n").starts_with("bob still has ")
    wait(10s)
    expect send("bob", "timeout\n").starts_with("bob calls a timeout on bob.\n")
  })
}

test "the longest news, of 60 poles and six long names, reaches the others unasked" with scenarios {
  with_server(() => {
    riders = ["a", "b", "c", "d", "e", "f"].map(letter => letter.repeat(16))
    gather(riders.map(rider => rider[..]))
    _ = send(riders[0], "start 7\n")

    // These poles are too far off to move a horse, so all six tie.
    var news: Text = ""
    for turn in 0..60 {
      for rider in riders { _ = receive(rider) }
      news =
        send(riders[turn % 6], "plant {field.row_letter(turn % 15)}{[25, 26, 28, 29][turn / 15]}\n")
    }

    expect news.contains("A dead heat! {riders.join(" and ")} are nearest the hills.\n")
    for rider in riders[..5] { expect receive(rider) == news }

    // No one piece of news comes near to filling an outbox, so only a backlog can end a connection.
    expect 2200 < news.size < 4096
  })
}

// Has ann race alone while bob watches, and returns all that bob is due to be sent. A turn's news
// is about 1.4 KB, so a race is too short to put him far behind unless he starts with 60 KB of
// looks.
fn race_past_bob(turn_count: Int) -> Text {
  gather(["ann"])
  _ = send("ann", "start 7\n")
  gather(["bob"])
  _ = receive("ann")
  expect write_bytes("bob", "look\n".repeat(43), 0s).bytes().is_empty()
  var news = send("ann", "look\n").repeat(43)
  for _ in 0..turn_count / 2 { news.add(send("ann", "plant a1\npull a1\n")) }
  news
}

test "a player who stops reading is dropped, and the race goes on" with scenarios {
  with_server(() => {
    news = race_past_bob(58)
    expect news.ends_with("Turn 59 of 60: ann to move.\n")

    wait(2m)
    expect receive("ann") == "bob has left.\n"
  })
}

// The simulated network holds 64 KB, and the rest of these 100 KB has to wait in the outbox.
test "a player who pauses for under a minute misses nothing" with scenarios {
  with_server(() => {
    news = race_past_bob(28)
    wait(55s)
    expect receive("bob") == news
    expect receive("ann") == ""
  })
}

test "a player who takes nothing for a minute is dropped" with scenarios {
  with_server(() => {
    _ = race_past_bob(28)
    wait(61s)
    expect receive("ann") == "bob has left.\n"
  })
}

test "a player who falls too far behind gets unbroken news, and then a goodbye" with scenarios {
  with_server(() => {
    news = race_past_bob(58)
    backlog = write_bytes("bob", "", 1s)
    text = backlog.bytes().utf8_lossy()
    taken = text.strip_suffix("You have fallen too far behind. Goodbye.\n") else panic("no goodbye")
    expect news.starts_with(taken) and taken.ends_with(" to move.\n") and backlog.is_closed()
    expect receive("ann") == "bob has left.\n"
  })
}

// Sends the text, and reads until what has come back ends with `last`.
fn send_until(connection: Str, text: Str, last: Str) -> Text {
  scenarios
    .write_bytes_until(connection, text, 1m, reply => reply.bytes().ends_with(last))
    .bytes()
    .utf8_lossy()
}

test "a flood of commands is slowed, loses no news, and lets others have their say" with scenarios {
  with_server(() => {
    gather(["ann", "cy"])
    last = "cy invites z. Players: ann, cy, z (gentle).\n"
    began = checkpoint().at
    (cy_heard, ann_heard) = tasks.all(
      () => send_until("cy", "invite x\ndismiss x\n".repeat(1500) + "invite z\n", last),
      () => {
        wait(500ms)
        send_until("ann", "look\n", last)
      },
    )
    (before, rest) = ann_heard.cut_text("No race is under way. Type start to begin one.\n")
    after = rest else panic("ann's look wasn't answered")
    expect "{before}{after}" == cy_heard and cy_heard.count("cy dismisses x.") == 1500
    expect before.size < 50 << 10

    // 16 KB goes at once, and the rest at 64 KB a second.
    due_ms = (cy_heard.size - (16 << 10)) * 1000 / (64 << 10)
    expect due_ms - 10 <= checkpoint().at - began <= due_ms + 300
  })
}

const name_taken = "Someone in that meadow has that name. Choose another.\n"

test "everyone hears who is invited and dismissed, and every list shows styles" with scenarios {
  with_server(() => {
    gather(["ann"])
    expect send("ann", "invite dobbin\n") == "ann invites dobbin. Players: ann, dobbin (gentle).\n"
    gather(["bob"])
    expect receive("ann") == "bob has joined. Players: ann, dobbin (gentle), bob.\n"

    news = send("ann", "invite Fox SLY\n")
    expect news == "ann invites fox. Players: ann, dobbin (gentle), bob, fox (sly).\n"
    expect receive("bob") == news
    expect send("bob", "dismiss DOBBIN\n")
      == "bob dismisses dobbin. Players: ann, bob, fox (sly).\n"
    expect receive("ann") == "bob dismisses dobbin. Players: ann, bob, fox (sly).\n"
    gather(["dobbin"])
  })
}

test "an invite or a dismissal is refused privately, for the first reason" with scenarios {
  with_server(() => {
    gather(["ann", "bob"])
    _ = send("ann", "invite a sly\ninvite b sly\ninvite c sly\ninvite d sly\ninvite dobbin\n")
    _ = receive("bob")
    expect send("new", "join dobbin\n").ends_with(name_taken)
    expect send("new", "invite f\n") == "Type join NAME first.\n"
    expect send("ann", "invite {each("ann", "dobbin")}\n") == name_taken
    expect send("ann", "invite f\n") == "This meadow has five computer riders already.\n"
    for name in ["ann", "bob", "f"] {
      expect send("ann", "dismiss {name}\n") == "There's no computer rider of that name.\n"
    }

    expect receive("bob") == ""
    _ = send("ann", "start 7\n") + receive("bob")
    expect send("ann", "invite f! wild\n") == "A name is 1 to 16 letters or digits.\n"
    expect send("ann", "invite fox wild\n") == "A style is gentle, steady or sly.\n"
    for line in ["invite fox\n", "invite bob\n", "dismiss dobbin\n", "dismiss fox\n"] {
      expect send("ann", line) == "A race is under way.\n"
    }

    expect receive("bob") == ""
  })
}

test "five computer riders take no person's seat, and go with the last person" with scenarios {
  with_server(() => {
    gather(["ann"])
    for name in ["a", "b", "c", "d", "e"] { _ = send("ann", "invite {name}\n") }
    gather(["bob", "cy", "di", "ed", "flo"])
    expect send("gus", "join gus\n").contains("That meadow is full.")
    for name in ["ann", "bob", "cy", "di", "ed", "flo"] { close(name) }
    expect send("gus", "join a\n").starts_with("a has joined. Players: a.\n")
  })
}

test "of a newcomer and two invitations that want one name at once, one gets it" with scenarios {
  with_server(() => {
    gather(["ann", "bob"])
    heard =
      send_at_once([("ann", "invite fox\n"), ("bob", "invite fox sly\n"), ("c", "join fox\n")])
    expect heard.count(text => text.contains(name_taken)) == 2
    expect heard[..2].all(text => text.count("Players: ann, bob, fox") == 1)
  })
}

// Has ann invite these computer riders, alone in a new meadow, and start a race on this field.
fn race_against(guests: [Str], field_number: Int) -> Text {
  gather(["ann"])
  for guest in guests {
    expect send("ann", "invite {guest}\n").starts_with("ann invites ")
  }

  send("ann", "start {field_number}\n")
}

fn moves_in(news: Str) -> List<Text> {
  news.lines()
    .filter(line => line.contains(" plants a pole at ") or line.contains(" pulls up the pole at "))
    .map(line => "{line}")
}

fn picture_count(news: Str) -> Int { news.lines().count(line => line.starts_with("   1 2 3 ")) }

test "a computer rider answers a move at once, in its own style" with scenarios {
  with_server(() => {
    (guest, pole, stride) = each(
      ("dobbin", "j5", "@2 dobbin swings around j5 from l3 to l7.\n"),
      ("dobbin steady", "a5", "@2 dobbin swings around a5 from l3 to c16.\n"),
      ("dobbin sly", "e6", " from d9 to b5.\n@2 dobbin swings around e6 from l3 to h13.\n"),
    )
    expect race_against([guest], 7).ends_with("Turn 1 of 60: ann to move.\n")
    tried = send("ann", "try plant a6\n")
    expect picture_count(tried) == 1 and moves_in(tried).is_empty()

    news = send("ann", "plant a6\n")
    expect news.contains("@1 ann swings around a6 from d3 to d9.\n@2 dobbin stays on l3")
    expect news.contains("Turn 2 of 60: dobbin to move.\ndobbin plants a pole at {pole}.\n")
    expect news.contains(stride) and news.ends_with("Turn 3 of 60: ann to move.\n")
  })
}

test "only the last computer turn of a run is reported in full" with scenarios {
  with_server(() => {
    _ = race_against(["dobbin", "Fox SLY"], 7)
    news = send("ann", "plant o33\n")
    expect picture_count(news) == 2 and news.count("Poles, oldest first: ") == 2
    expect news.ends_with("Poles, oldest first: o33 f5 a13\nTurn 4 of 60: ann to move.\n")

    run = (news.cut_text("Turn 2 of 60: dobbin to move.\n").1 else panic("no status")).lines()
    expect run[0] == "dobbin plants a pole at f5." and run[4] == "fox plants a pole at a13."
    expect run[1].starts_with("@1 ann ") and run[2].starts_with("@2 dobbin ")
    expect run[3].starts_with("@3 fox ")
    expect send("ann", "look\n")
      .contains("@1 ann is on i7.\n@2 dobbin is on d7.\n@3 fox is on b20.")
  })
}

fn is_dobbins_win(news: Str) -> Bool {
  moves_in(news) == ["a5", "a24", "b29"].map(square => "dobbin plants a pole at {square}.")
    and picture_count(news) == 1
    and ends_race(news, "dobbin's horse reaches the hills after 3 turns. dobbin wins!")
}

test "a computer rider finishes the race alone, and rides first in the next" with scenarios {
  with_server(() => {
    _ = race_against(["dobbin steady"], 7)
    run = send("ann", "retire\n")
      .strip_prefix("ann's horse retires from the race.\nTurn 1 of 60: dobbin to move.\n")
    expect is_dobbins_win(run else "")

    news = send("ann", "start 7\n")
    expect news.contains("Turn 1 of 60: dobbin to move.\ndobbin plants a pole at a17.\n")
    expect news.contains("@1 dobbin swings around a17 from d3 to o20.\n")
    expect news.ends_with("Turn 2 of 60: ann to move.\n")
  })
}

test "a computer rider wins at nightfall, and the result outlasts it" with scenarios {
  with_server(() => {
    _ = race_against(["dobbin"], 4)
    news = send("ann", "retire\n")
    ending = "Night falls after 60 turns. dobbin's horse is nearest the hills. dobbin wins!"
    expect moves_in(news).size == 60 and news.ends_with("{ending}\nType start for a new race.\n")
    expect send("ann", "dismiss dobbin\n") == "ann dismisses dobbin. Players: ann.\n"
    expect ends_race(send("ann", "look\n"), ending)
  })
}

test "every turn of five sly riders is told" with scenarios {
  with_server(() => {
    _ = race_against(["a sly", "b sly", "c sly", "d sly", "e sly"], 7)
    news = send("ann", "retire\n")
    expect moves_in(news).size == 38 and news.count("\n@") == 38 * 5 and picture_count(news) == 1
    expect news.ends_with(
      "A dead heat after 38 turns! b and c reach the hills together.\nType start for a new race.\n"
    )
  })
}

test "a computer rider moves when the rider before it disconnects or is timed out" with scenarios {
  with_server(() => {
    _ = race_against(["dobbin steady"], 7)
    gather(["cy"])
    news = if each(false, true) {
      close("ann")
      receive("cy")
    } else {
      wait(15m)
      send("cy", "timeout\n")
    }

    expect is_dobbins_win(news.cut_text("Turn 1 of 60: dobbin to move.\n").1 else "")
    close("cy")
    if not news.starts_with("ann has left.") { close("ann") }
    expect send("new", "join dobbin\n").contains("\ndobbin has joined. Players: dobbin.\n")
  })
}

test "a move and a rival's going, at once, leave a person to move" with scenarios {
  with_server(() => {
    gather(["ann", "bob"])
    _ = send("ann", "invite dobbin\nstart 7\n") + receive("bob")
    heard = send_at_once([("ann", "plant a6\n"), ("bob", "quit\n")])
    expect moves_in(heard[0]).size == 2 and heard[0].ends_with("Turn 3 of 60: ann to move.\n")
  })
}

test "whatever is typed as a run begins is answered before it or after it" with scenarios {
  with_server(() => {
    _ = race_against(["dobbin steady"], 7)
    gather(["cy", "di"])
    heard = send_at_once([
      ("ann", "retire\nquit\n"),
      ("cy", "look\n".repeat(5)),
      ("di", "quit\n"),
      ("ed", "join ed\n"),
    ])
    opening = "ann's horse retires from the race.\nTurn 1 of 60: dobbin to move.\n"
    for text in heard[..2] {
      after = text.cut_text(opening).1 else panic("ann didn't retire")
      (run, _) = after.cut_text("Type start for a new race.\n")
      expect is_dobbins_win("{run}Type start for a new race.\n")
      expect not run.contains(" has ") and text.count("dobbin to move.") == 1
    }

    expect heard[0].cut_text("Goodbye.\n").0.contains("dobbin wins!")
    expect heard[3].contains("ed has joined.")
    expect (heard[1] + receive("cy")).count("di has left.\n") == 1
  })
}

test "a newcomer gets in between the runs of someone who keeps starting them" with scenarios {
  with_server(() => {
    _ = race_against(["dobbin steady"], 7)
    heard = send_at_once([("ann", "retire\nstart 7\n".repeat(20)), ("cy", "join cy\n")])
    (before, after) = heard[0].cut_text("cy has joined.")
    expect after is not none and before.count(" starts a race ") < 20
  })
}

const steady_five = ["s1 steady", "s2 steady", "s3 steady", "s4 steady", "s5 steady"]

// The plants of s1, s2 and so on, on these squares.
fn steady_plants(squares: [Str]) -> List<Text> {
  List.filled_by(squares.size, index => "s{index + 1} plants a pole at {squares[index]}.")
}

test "computer riders don't end a race until its last person has moved or gone out" with scenarios {
  with_server(() => {
    _ = race_against(steady_five, 7) + send("ann", "retire\n")
    opening = send("ann", "start 1\n")
    expect moves_in(opening) == steady_plants(["a16", "a20", "a15", "a14", "a10"])
    expect opening.ends_with("Turn 6 of 60: ann to move.\n")
    expect send("ann", "look\n").contains("@2 s2 is on b33.\n")

    (line, turns) = each(("plant o1\n", 8), ("retire\n", 7))
    news = send("ann", line)
    expect moves_in(news).filter(move => move.starts_with("s")) == steady_plants(["b21", "a33"])
    expect news.ends_with(
      "A dead heat after {turns} turns! s2 and s3 reach the hills together.\n"
        + "Type start for a new race.\n"
    )
  })
}

test "one person's move doesn't let computer riders end the race before another's" with scenarios {
  with_server(() => {
    gather(["ann"])
    for guest in steady_five[..4] { _ = send("ann", "invite {guest}\n") }
    gather(["bob"])
    news = send("ann", "start 1\nplant a16\n")
    expect moves_in(news)[1..] == steady_plants(["a20", "a15", "a14", "a10"])
    expect news.ends_with("Turn 6 of 60: bob to move.\n")
  })
}

test "once every person has moved, a computer rider takes a win at once" with scenarios {
  with_server(() => {
    _ = race_against(steady_five, 1)
    news = send("ann", "plant a16\n")
    expect moves_in(news)[1..] == steady_plants(["a21"])
    expect news.contains("\ns1's horse reaches the hills after 2 turns. s1 wins!\n")
    expect send("ann", "undo\n") == no_move
  })
}

const no_move = "You have no move to take back.\n"
const undo_used = "You have already taken back a move in this race.\n"

test "an undo takes back a slip, which then costs no turn" with scenarios {
  with_server(() => {
    expect send("ann", "undo\n").ends_with("Type join NAME first.\n")
    gather(["ann"])
    expect send("ann", "undo\n") == no_move
    _ = send("ann", "start 7\n")
    expect send("ann", "undo\n") == no_move

    view = send("ann", "look\n")
    _ = send("ann", "plant b1\n")
    expect send("ann", "undo\n") == "ann takes back a move.\n{view}"
    expect view.ends_with("@1 ann is on h3.\nTurn 1 of 60: ann to move.\n")
    expect send("ann", "plant b13\nplant d17\nplant d32\nplant e28\n")
      .contains("\nann's horse reaches the hills after 4 turns. ann wins!\n")
  })
}

test "an undo gives a pulled pole its age back, and comes once in each race" with scenarios {
  with_server(() => {
    gather(["ann"])
    _ = send("ann", "start 7\nplant b13\nplant d17\npull b13\n")
    expect send("ann", "undo\n")
      .ends_with("@1 ann is on b25.\nPoles, oldest first: b13 d17\nTurn 3 of 60: ann to move.\n")
    expect send("ann", "undo\n") == undo_used
    expect send("ann", "plant a1\nundo\n").ends_with("Turn 4 of 60: ann to move.\n{undo_used}")
    expect send("ann", "retire\nundo\n").ends_with(no_move)
    _ = send("ann", "start 7\nplant b1\n")
    expect send("ann", "undo\n").starts_with("ann takes back a move.\n")
  })
}

test "an undo takes back a computer rider's answer too" with scenarios {
  with_server(() => {
    _ = race_against(["dobbin sly"], 7)
    news = send("ann", "plant a6\n")
    expect moves_in(news) == ["ann plants a pole at a6.", "dobbin plants a pole at e6."]
    expect send("ann", "look\n").contains("@1 ann is on b5.\n@2 dobbin is on h13.\n")
    expect send("ann", "undo\n")
      .ends_with("@1 ann is on d3.\n@2 dobbin is on l3.\nTurn 1 of 60: ann to move.\n")
    expect send("ann", "plant a6\n") == news
  })
}

test "another person's move ends the chance to undo, even if it's taken back" with scenarios {
  with_server(() => {
    start_race()
    _ = send("ann", "plant o33\n") + receive("bob")
    expect send("bob", "undo\n") == no_move and receive("ann") == ""
    expect send("bob", "plant j5\n").contains("@2 bob swings around j5 from l3 to l7.\n")
    _ = receive("ann")
    expect send("ann", "undo\n") == no_move

    news = send("bob", "undo\n")
    expect news.starts_with("bob takes back a move.\n") and receive("ann") == news
    expect news.ends_with("bob is on l3.\nPoles, oldest first: o33\nTurn 2 of 60: bob to move.\n")
    expect send("ann", "undo\n") == no_move

    // ann still has an undo of her own.
    _ = send("bob", "plant j5\n") + send("ann", "pull j5\n")
    expect send("ann", "undo\n").starts_with("ann takes back a move.\n")
  })
}

test "tries, looks, refusals and watchers don't stop an undo, which has a fresh clock"
    with scenarios {
  with_server(() => {
    start_race()
    _ = send("ann", "plant o33\n") + send("bob", "try plant j5\nlook\npull a1\n")
    gather(["cy"])
    expect send("cy", "undo\nquit\n") == "{no_move}Goodbye.\n"
    wait(2m)
    _ = receive("ann") + receive("bob")

    // Unlike `send`, this lets no time pass.
    _ = write_bytes("ann", "undo\n", 0s)
    heard = send("bob", "timeout\n")
    expect heard.starts_with("ann takes back a move.\n")
    expect heard.ends_with("Turn 1 of 60: ann to move.\nann still has 180 seconds.\n")
  })
}

test "a rider's going out ends the chance to undo, but not for a later move" with scenarios {
  with_server(() => {
    gather(["ann", "bob", "cy"])
    _ = send("ann", "start 7\nplant o33\n")
    _ = send("cy", each("retire\n", "quit\n")) + receive("ann")
    expect send("ann", "undo\n") == no_move
    expect send("ann", "look\n").ends_with("Turn 2 of 60: bob to move.\n")

    _ = send("bob", "pull o33\n") + send("ann", "plant o33\n")
    expect send("ann", "undo\n")
      .ends_with("here\n@1 ann is on c3.\n@2 bob is on h3.\nTurn 3 of 60: ann to move.\n")
  })
}

test "a move that won the race can't be taken back, then or in the next race" with scenarios {
  with_server(() => {
    gather(["ann"])
    _ = send("ann", "start 7\nplant b13\nplant d17\nplant d32\nplant e28\n")
    expect send("ann", "undo\n") == no_move
    expect ends_race(
      send("ann", "look\n"),
      "ann's horse reaches the hills after 4 turns. ann wins!",
    )
    expect send("ann", "start 7\nundo\n").ends_with("Turn 1 of 60: ann to move.\n{no_move}")
  })
}

test "a slip that let a computer rider win can't be taken back" with scenarios {
  with_server(() => {
    _ = race_against(["dobbin steady"], 7)
    for row in ["o", "n", "m", "l", "k", "j", "i", "h"] { _ = send("ann", "plant {row}33\n") }
    view = send("ann", "look\n")
    expect view.contains("dobbin wins!")
    expect send("ann", "undo\n") == no_move and send("ann", "look\n") == view
  })
}

test "the 60th move can't be taken back" with scenarios {
  with_server(() => {
    put_bob_ahead()
    _ = mark_time(["ann", "bob"], 58)
    expect send("bob", "undo\n") == no_move and send("ann", "look\n").contains("bob wins!")
  })
}

test "of an undo and a rival's move at once, just one goes ahead" with scenarios {
  with_server(() => {
    start_race()
    _ = send("ann", "plant o33\n") + receive("bob")
    heard = send_at_once([("ann", "undo\n"), ("bob", "plant j5\n")])
    view = send("ann", "look\n")
    if heard[0] == "ann takes back a move.\n{view}" {
      expect heard[1] == "{heard[0]}It's ann's turn.\n"
      expect view.ends_with("@2 bob is on l3.\nTurn 1 of 60: ann to move.\n")
    } else {
      expect heard[0] == heard[1] + no_move
      expect view.ends_with("Poles, oldest first: o33 j5\nTurn 3 of 60: ann to move.\n")
    }
  })
}

test "an undo as a rival quits never brings that horse back" with scenarios {
  with_server(() => {
    start_race()
    _ = send("ann", "plant o33\n") + receive("bob")
    heard = send_at_once([("ann", "undo\n"), ("bob", "quit\n")])
    rest = if heard[0].ends_with(no_move) { "Poles, oldest first: o33\nTurn 2" } else { "Turn 1" }
    expect send("ann", "look\n").ends_with("here\n@1 ann is on d3.\n{rest} of 60: ann to move.\n")
  })
}

test "after a race a used undo is still used, but not by a newcomer of that name" with scenarios {
  with_server(() => {
    gather(["ann"])
    _ = send("ann", "start 7\n")
    gather(["cy"])
    _ = send("ann", "plant b1\nundo\nplant b13\nplant d17\nplant d32\nplant e28\n")
    expect send("ann", "undo\nquit\n") == "{undo_used}Goodbye.\n"
    expect send("new", "join ann\nundo\n").ends_with(no_move)
  })
}

test "a shutdown doesn't wait for an idle player" with scenarios {
  with_server(() => {
    gather(["ann"])
    since = checkpoint()
    send_sigterm()
    expect since.exit_codes() == [0]
    elapsed_ms = checkpoint().at - since.at
    expect elapsed_ms < 1000
    expect receive("ann") == "The server is shutting down. Goodbye.\n"
  })
}

const watching = "You're watching this race, and will ride in the next.\n"

test "a bad square is refused first, then the wrong player, and last the ground" with scenarios {
  with_server(() => {
    gather(["ann", "bob"])
    expect send("ann", "start 007\n").starts_with("ann starts a race on field 7.\n")
    gather(["cy"])
    _ = receive("ann") + receive("bob")

    expect send("bob", "plant a9\n") == "It's ann's turn.\n"
    expect send("bob", "plant p1\n")
      == "A square is a row from a to o and a column from 1 to 36, as in f12.\n"
    for line in ["plant a9\n", "retire\n"] { expect send("cy", line) == watching }
    expect send("cy", "try plant k12\n") == "A pole goes in open country, not in a pond.\n"
    for name in ["ann", "bob", "cy"] { expect receive(name) == "" }
  })
}

test "poles outlast the riders who retire, and the watcher rides in the next race" with scenarios {
  with_server(() => {
    start_race()
    gather(["cy"])
    _ = receive("ann") + receive("bob")
    news = send("ann", "plant O033\n")
    expect news.starts_with("ann plants a pole at o33.\n")
    expect receive("bob") == news and receive("cy") == news

    _ = send("ann", "retire\n")
    expect send("ann", "retire\n") == watching
    _ = send("bob", "retire\n") + receive("cy")
    view = send("cy", "look\n")
    picture = view.cut_text("@1 horse").0
    expect picture.contains(" |/\\/\\/\\ o\n") and not picture.contains("@")
    expect ends_race(view, "Poles, oldest first: o33\nEvery horse has retired, and nobody wins.")

    expect send("cy", "start 7\n").ends_with(
      "@1 bob is on c3.\n@2 ann is on h3.\n@3 cy is on m3.\nTurn 1 of 60: bob to move.\n"
    )
  })
}

test "a try of a winning move names no winner" with scenarios {
  with_server(() => {
    gather(["ann"])
    _ = send("ann", "start 7\nplant b13\nplant d17\nplant d32\n")
    tried = send("ann", "try plant e28\n")
    expect tried.contains("@1 ann swings around e28 from k30 to c34.\n")
    expect not tried.contains("wins")
      and tried.ends_with("That was only a try. Nothing has moved.\n")

    view = send("ann", "look\n")
    expect view.contains("@1 ann is on k30.\n") and view.ends_with("Turn 4 of 60: ann to move.\n")
  })
}
