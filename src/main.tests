// What the tests in scenes/ share. Each of those files has one subject, with its own helpers at the
// top. They run the real main on a simulated network and clock, so a wait takes no time and a race
// can be repeated.
import tasks
import server/scenarios { write_bytes }

pub const no_move = "You have no move to take back.\n"
pub const watching = "You're watching this race, and will ride in the next.\n"

pub fn with_server(scenario: fn()) {
  scenarios.run(main, settings: ["--listen", "127.0.0.1:8090"], scenario)
}

// Sends text on the named connection, which stays open, and returns what arrives within a second.
pub fn send(connection: Str, text: Str) -> Text {
  write_bytes(connection, text, 1s).bytes().utf8_lossy()
}

pub fn receive(connection: Str) -> Text { send(connection, "") }

// Sends each connection its line at the same moment, in every order, and returns what each heard.
pub fn send_at_once(lines: [(Str, Str)]) -> List<Text> {
  simulate(only: [], () => tasks.map(lines, ((name, line)) => send(name, line) + receive(name)))
}

// Has each player join the common meadow on a connection of the same name, and reads all the news.
pub fn gather(names: [Str]) {
  for name in names {
    expect send(name, "join {name}\n").contains("{name} has joined.")
  }

  for name in names { _ = receive(name) }
}

// Starts a race on field 7, where ann's horse is on d3 and bob's is on l3.
pub fn start_race() {
  gather(["ann", "bob"])
  opening = send("ann", "start 7\n")
  expect opening.ends_with("@1 ann is on d3.\n@2 bob is on l3.\nTurn 1 of 60: ann to move.\n")
  expect receive("bob") == opening
}

// Starts a race whose first two turns take bob to l7 and leave ann on d3.
pub fn put_bob_ahead() {
  start_race()
  expect send("ann", "plant j5\n").contains("@2 bob swings around j5 from l3 to l7.\n")
  _ = send("bob", "pull j5\n") + receive("ann")
}

// Has ann invite these computer riders, alone in a new meadow, and start a race on this field.
pub fn race_against(guests: [Str], field_number: Int) -> Text {
  gather(["ann"])
  for guest in guests {
    expect send("ann", "invite {guest}\n").starts_with("ann invites ")
  }

  send("ann", "start {field_number}\n")
}

// Has the riders take turns to plant and pull up a pole that moves no horse. Returns the last
// turn's news, having checked that the other riders heard the same.
pub fn mark_time(riders: [Str], turn_count: Int) -> Text {
  var news: Text = ""
  for turn in 0..turn_count {
    rider = riders[turn % riders.size]
    news = send(rider, if turn % 2 == 0 { "plant o33\n" } else { "pull o33\n" })
    for other in riders {
      if other != rider { expect receive(other) == news }
    }
  }

  news
}

pub fn moves_in(news: Str) -> List<Text> {
  news.lines()
    .filter(line => line.contains(" plants a pole at ") or line.contains(" pulls up the pole at "))
    .map(line => "{line}")
}

// The race ends in these words, and nobody is told that it's their turn.
pub fn ends_race(news: Str, ending: Str) -> Bool {
  news.ends_with("\n{ending}\nType start for a new race.\n") and not news.contains(" to move.")
}

// What's left of several turns' news, after the last line that says whose turn it is.
pub fn last_report(news: Str) -> Text { news.split_text(" to move.\n").list().last() else news }
