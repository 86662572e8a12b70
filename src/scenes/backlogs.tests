// Players who fall behind with their news, and floods of it.
import tasks
import server/scenarios { checkpoint, wait, write_bytes }
import ../field
import ../main { gather, receive, send, with_server }

// Has ann race alone while bob watches, and returns all that bob is due to be sent. A turn's news
// is about 1.4 KB, so a race is too short to put him far behind unless he starts with 60 KB of
// looks.
fn race_past_bob(turn_count: Int) -> Text {
  gather(["ann"])
  _ = send("ann", "start 7\n")
  gather(["bob"])
  _ = receive("ann")
  expect write_bytes("bob", "look\n".repeat(43), 0s).bytes().is_empty()
  var news = send("ann", "look\n").repeat(43)
  for _ in 0..turn_count / 2 { news.add(send("ann", "plant a1\npull a1\n")) }
  news
}

// Sends the text, and reads until what has come back ends with `last`.
fn send_until(connection: Str, text: Str, last: Str) -> Text {
  scenarios
    .write_bytes_until(connection, text, 1m, reply => reply.bytes().ends_with(last))
    .bytes()
    .utf8_lossy()
}

test "the longest news, of 60 poles and six long names, reaches the others unasked" with scenarios {
  with_server(() => {
    riders = ["a", "b", "c", "d", "e", "f"].map(letter => letter.repeat(16))
    gather(riders.map(rider => rider[..]))
    _ = send(riders[0], "start 7\n")

    // These poles are too far off to move a horse, so all six tie.
    var news: Text = ""
    for turn in 0..60 {
      for rider in riders { _ = receive(rider) }
      news =
        send(riders[turn % 6], "plant {field.row_letter(turn % 15)}{[25, 26, 28, 29][turn / 15]}\n")
    }

    expect news.contains("A dead heat! {riders.join(" and ")} are nearest the hills.\n")
    for rider in riders[..5] { expect receive(rider) == news }

    // No one piece of news comes near to filling an outbox, so only a backlog can end a connection.
    expect 2200 < news.size < 4096
  })
}

test "a player who stops reading is dropped, and the race goes on" with scenarios {
  with_server(() => {
    news = race_past_bob(58)
    expect news.ends_with("Turn 59 of 60: ann to move.\n")

    wait(2m)
    expect receive("ann") == "bob has left.\n"
  })
}

// The simulated network holds 64 KB, and the rest of these 100 KB has to wait in the outbox.
test "a player who pauses for under a minute misses nothing" with scenarios {
  with_server(() => {
    news = race_past_bob(28)
    wait(55s)
    expect receive("bob") == news
    expect receive("ann") == ""
  })
}

test "a player who takes nothing for a minute is dropped" with scenarios {
  with_server(() => {
    _ = race_past_bob(28)
    wait(61s)
    expect receive("ann") == "bob has left.\n"
  })
}

test "a player who falls too far behind gets unbroken news, and then a goodbye" with scenarios {
  with_server(() => {
    news = race_past_bob(58)
    backlog = write_bytes("bob", "", 1s)
    text = backlog.bytes().utf8_lossy()
    taken = text.strip_suffix("You have fallen too far behind. Goodbye.\n") else panic("no goodbye")
    expect news.starts_with(taken) and taken.ends_with(" to move.\n") and backlog.is_closed()
    expect receive("ann") == "bob has left.\n"
  })
}

test "a flood of commands is slowed, loses no news, and lets others have their say" with scenarios {
  with_server(() => {
    gather(["ann", "cy"])
    last = "cy invites z. Players: ann, cy, z (gentle).\n"
    began = checkpoint().at
    (cy_heard, ann_heard) = tasks.all(
      () => send_until("cy", "invite x\ndismiss x\n".repeat(1500) + "invite z\n", last),
      () => {
        wait(500ms)
        send_until("ann", "look\n", last)
      },
    )
    (before, rest) = ann_heard.cut_text("No race is under way. Type start to begin one.\n")
    after = rest else panic("ann's look wasn't answered")
    expect "{before}{after}" == cy_heard and cy_heard.count("cy dismisses x.") == 1500
    expect before.size < 50 << 10

    // 16 KB goes at once, and the rest at 64 KB a second.
    due_ms = (cy_heard.size - (16 << 10)) * 1000 / (64 << 10)
    expect due_ms - 10 <= checkpoint().at - began <= due_ms + 300
  })
}
