// Inviting computer riders, and dismissing them.
import server/scenarios { close }
import ../main { gather, receive, send, send_at_once, with_server }

const name_taken = "Someone in that meadow has that name. Choose another.\n"

test "only the welcome to an empty meadow tells of computer riders" with scenarios {
  with_server(() => {
    _ = receive("ann")
    expect send("ann", "join ann\n")
      == "ann has joined. Players: ann.\nTo invite a computer rival, type invite NAME.\n"
        + "Type start when everyone is here, or to practice alone.\n"
    expect not send("bob", "join bob\n").contains("invite")
  })
}

test "everyone hears who is invited and dismissed, and every list shows styles" with scenarios {
  with_server(() => {
    gather(["ann"])
    expect send("ann", "invite dobbin\n") == "ann invites dobbin. Players: ann, dobbin (gentle).\n"
    gather(["bob"])
    expect receive("ann") == "bob has joined. Players: ann, dobbin (gentle), bob.\n"

    news = send("ann", "invite Fox SLY\n")
    expect news == "ann invites fox. Players: ann, dobbin (gentle), bob, fox (sly).\n"
    expect receive("bob") == news
    expect send("bob", "dismiss DOBBIN\n")
      == "bob dismisses dobbin. Players: ann, bob, fox (sly).\n"
    expect receive("ann") == "bob dismisses dobbin. Players: ann, bob, fox (sly).\n"
    gather(["dobbin"])
  })
}

test "an invite or a dismissal is refused privately, for the first reason" with scenarios {
  with_server(() => {
    gather(["ann", "bob"])
    _ = send("ann", "invite a sly\ninvite b sly\ninvite c sly\ninvite d sly\ninvite dobbin\n")
    _ = receive("bob")
    expect send("new", "join dobbin\n").ends_with(name_taken)
    expect send("new", "invite f\n") == "Type join NAME first.\n"
    expect send("ann", "invite {each("ann", "dobbin")}\n") == name_taken
    expect send("ann", "invite f\n") == "This meadow has five computer riders already.\n"
    for name in ["ann", "bob", "f"] {
      expect send("ann", "dismiss {name}\n") == "There's no computer rider of that name.\n"
    }

    expect receive("bob") == ""
    _ = send("ann", "start 7\n") + receive("bob")
    expect send("ann", "invite f! wild\n") == "A name is 1 to 16 letters or digits.\n"
    expect send("ann", "invite fox wild\n") == "A style is gentle, steady or sly.\n"
    for line in ["invite fox\n", "invite bob\n", "dismiss dobbin\n", "dismiss fox\n"] {
      expect send("ann", line) == "A race is under way.\n"
    }

    expect receive("bob") == ""
  })
}

test "five computer riders take no person's seat, and go with the last person" with scenarios {
  with_server(() => {
    gather(["ann"])
    for name in ["a", "b", "c", "d", "e"] { _ = send("ann", "invite {name}\n") }
    gather(["bob", "cy", "di", "ed", "flo"])
    expect send("gus", "join gus\n").contains("That meadow is full.")
    for name in ["ann", "bob", "cy", "di", "ed", "flo"] { close(name) }
    expect send("gus", "join a\n").starts_with("a has joined. Players: a.\n")
  })
}

test "of a newcomer and two invitations that want one name at once, one gets it" with scenarios {
  with_server(() => {
    gather(["ann", "bob"])
    heard =
      send_at_once([("ann", "invite fox\n"), ("bob", "invite fox sly\n"), ("c", "join fox\n")])
    expect heard.count(text => text.contains(name_taken)) == 2
    expect heard[..2].all(text => text.count("Players: ann, bob, fox") == 1)
  })
}
