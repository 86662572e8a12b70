// Coming and going: people join and leave, and computer riders are invited and dismissed.
part of meadow

// Returns the news for everyone in the meadow.
pub fn Meadow.join(edit self, name: Name) -> Text fails Refusal {
  proved require not @is_mid_run()
  claim succeeds == (not (old @line).has_player(name) and (old @line).person_count() < 6)
  claim @line.players
    == if succeeds { old @line.players + [Player { name }] } else { old @line.players }

  // A newcomer neither disturbs a race, buys its rider any time nor costs anyone an undo.
  claim identical(self, Meadow { ..old self, line: @line })

  @line.add_person(name)
  news.arrival(name, @line)
}

// What a player who has just joined should see.
pub fn Meadow.welcome(self) -> Text {
  if @race_under_way() is some(race) { return news.welcome_to_watch(race) }
  news.welcome_between_races(@line)
}

// Returns the news for those who remain.
pub fn Meadow.leave(edit self, name: Name, now: MonotonicTime) -> Text {
  proved require not @is_mid_run()

  // This runs as a connection ends, where a panic would leave the seat taken for good.
  claim never panics
  claim @line.players == (old @line.players).filter(player => player.name != name)

  // Leaving is retiring. It can't undo a win, and a watcher's going makes no difference.
  claim if (old self).accepts(name, :retire, now) {
    @has_put_out(old self, name, now)
  } else {
    identical(@race, old @race)
      and @turn_began == old @turn_began
      and identical(@moved_from, old @moved_from)
  }

  claim @undo_users == (old @undo_users).filter(user => user != name)
  claim @movers == old @movers

  var text = news.departure(name)
  if @race_under_way() is some(race) and race.has_rider(name) {
    text += @retire(name, now) catch _ {
      panic("a rider can always retire from a race that's under way")
    }
  }

  @line.remove(name)
  @undo_users.retain(user => user != name)  // Whoever takes the name next is someone else.
  text
}

// A computer rider has joined the back of the line, and the last race is as it was.
spec fn Meadow.has_invited(self, before: Meadow, guest: Name, style: Style) -> Bool {
  identical(self, Meadow { ..before, line: @line })
    and @line.players == before.line.players + [Player { name: guest, style }]
}

fn Meadow.invite(edit self, host: Name, guest: Name, style: Style) -> Text fails Refusal {
  if @is_racing() { fail Refusal.race_under_way }
  @line.add_computer(guest, style)
  news.invitation(host, guest, @line)
}

// Just that one has left the line, and the last race is as it was.
spec fn Meadow.has_dismissed(self, before: Meadow, guest: Name) -> Bool {
  identical(self, Meadow { ..before, line: @line })
    and @line.players == before.line.players.filter(player => player.name != guest)
}

fn Meadow.dismiss(edit self, host: Name, guest: Name) -> Text fails Refusal {
  if @is_racing() { fail Refusal.race_under_way }
  if @line.style_of(guest) is none { fail Refusal.no_such_computer }
  @line.remove(guest)
  news.dismissal(host, guest, @line)
}
