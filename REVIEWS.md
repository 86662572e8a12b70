# Reviews

## 2027-01-09, at 1a06cc4

One bug, seen on the built server. It isn't in the rules of a race or in `undo`.

### Bug: a stranger can put a rider out within seconds, by flooding the meadow with news

**Input.** ann and bob join `common`, and ann types `start 7`. ann never stops reading, at 1 Mbit/s
(6,250 bytes every 50 ms), and bob reads at full speed. A stranger then repeats this, one connection
at a time and as fast as it goes: connect, send `join cccccccccccccccc\nquit\n`, and read to the end.

**The right answer.** ann stays in the race. Rule 11 in NOTES.md says that while two or more horses
are racing, a watcher can't put a rider out before 15 minutes of that turn. NOTES.md does drop a
player with 64 KB of news untaken, but here the watcher makes all of that news.

**What it did.** After about 2 seconds and 11,000 visits, in three tries of three, bob was told

    ann has left.
    ann's horse retires from the race.
    Turn 1 of 60: bob to move.

ann got `You have fallen too far behind. Goodbye.`, and can't get her horse back.

The same happens in two other ways:

- Between races it takes just one connection. cy joins ann, who reads at 10 Mbit/s, and keeps sending
  `invite x\ndismiss x\n`, 200 pairs at a time. ann was dropped in 0.2 seconds, in two tries of two.
- Reading at full speed isn't always safe. ann and bob raced four computer riders, with five invited
  under 16-letter names. Eight other meadows ran computer races, while 6,000 new connections each
  sent a `join` with a 16-digit name and closed their sending side. Both riders were dropped with the
  same goodbye. That happened in both runs of one long series of floods on one server, and in none
  of about 100 other floods.

### For the owner to decide

I tried each of these. None breaks README.md or NOTES.md, but each could hurt a player.

1. **A slip can't be taken back if a computer rider answers it by winning.** After `join ann`,
   `invite dobbin steady`, `start 7` and plants at o33, n33 and m33, dobbin wins, and `undo` gets
   `You have no move to take back.` The ticket's conditions are all met, and its complaint is that a
   computer rider answers before the mistake is seen. But rules 6 and 9 make a result final. This is
   the open question in NOTES.md.
2. **Computer races hold up every meadow.** One client opened 100 meadows, each with five sly riders
   on field 203, and retired in all of them at once. A `look` in another meadow took 7 seconds.
3. **A stranger who comes between races has a friend's rights.** They can dismiss the computer riders
   and start a race. As a rider, they can then time the others out after 3 minutes each, not 15.
4. **A dropped connection loses the race.** A rider who came back 0.2 seconds later could only watch.
5. **One client can take every connection.** With 14,936 held from one address, newcomers were told
   that the server is full.

### Tried, with no bug found

- 444,000 random commands on real sockets, against a separate model that traces arcs by
  trigonometry, comparing what every player was sent. They covered 8,200 races, 40,000 computer turns
  in all three styles, 8,400 undos, dead heats, nightfall, refusals, and names that were used again.
- On the real clock: a second either side of the 3 and 15 minute waits, the fresh clock after an
  undo, and an undo after a timeout.
- A search for stranded horses, in the model, on 2,112 layouts that have every choice of gates and
  pond in each of the three hedgerows.
- Lines of 256 and 257 bytes, CR LF, tabs, bytes that aren't text, huge numbers, lines that look like
  HTTP, names that are commands, and clients that close their sending side early.
- Six players flooding `retire` and `start` at once, nearly 15,000 meadows with a race in each, and
  a full server, which kept its players and let a newcomer in once one had left.

I didn't try the silent hour or the minute without reading on the real clock, or a server that's
short of memory.

## 2027-01-09, at 0d1e30d

A second review, of what the first left out. One new bug, seen on the built server. The code is the
same as in the first review, so that bug is still open too.

### Bug: a rival can time out a rider who moved in time, by stalling the server

**Input.** One client opens 7,000 connections. Each joins a meadow of its own, invites five sly
riders and types `start 203`. ann and bob join `common`, and ann types `start 7`. The client at once
sends `retire` on all 7,000, and then bob types `timeout`. One second later, ann types `plant b13`.

**The right answer.** ann keeps her horse, and her move is played. bob called 0.1 seconds into her
turn, and she moved after 1.1. NOTES.md lets a rider call a timeout after 3 minutes, and says that a
call that's too early is answered privately. README.md says "never sooner".

**What it did.** ann and bob heard nothing for over 4 minutes, in two tries of two. Then both were
told

    bob calls a timeout on ann.
    ann's horse retires from the race.
    Turn 1 of 60: bob to move.

ann's move got `You're watching this race, and will ride in the next.` The first review listed such
a stall as a delay (its item 2), but it also decides races. I saw it in two more ways, once each:

- A shorter stall does it late in a turn. With 300 meadows, bob called at 174 seconds and ann moved
  at 175, and she was put out at 188. With no other meadows, the same lines gave
  `ann still has 6 seconds.`, and her move was played.
- A watcher can do it, against rule 11. With 14,000 meadows, cy called 8.5 minutes into the turn and
  ann moved a second later. She was put out at 17 minutes.

### For the owner to decide

1. **Computer riders can win before a person has had a turn.** ann invites five steady riders, and
   types `start 7` and `retire`, which leaves her last in line. Her `start 1` then ends at once, with
   a computer rider in the hills after 2 turns. That happened on 141 of 1,000 random fields. She did
   have a horse, so rule 14 may allow it. It never happened on 3,000 fields with five sly or five
   gentle riders, or with two or three steady ones.
2. **On a very small server, players who stop reading can get others disconnected.** With
   `STET_MEMORY=16M`, I filled the server with meadows in which five of six had stopped reading and
   had about 64 KB of news waiting. Four of the players who did read were cut off for lack of memory
   as they made more news, and one was at 24M. None was from 32M to 256M. A race in a quiet meadow
   always went on, and every seat was freed afterward.

### Tried, with no bug found

- The silent hour on the real clock, for a visitor, a lone player, the rider to move, a watcher who
  was getting news, and half-typed lines. All were told goodbye at 3,600 seconds. A command or part
  of a line at 3,590 seconds kept the connection, as did occasional blank lines.
- The minute without reading. A rider with 30 MB of replies to take was dropped after 61 seconds,
  while one who paused for 57 got them all. The system's buffers count as taken, so one who left just
  150 KB unread was still connected after 200 seconds.
- Rule 8 on all 5,451,776 layouts of gates and ponds, in a separate model that traces arcs by
  trigonometry. No open square is stranded. The same search does find some if ponds may touch the
  northern fence.
- Runs of five sly riders with the longest names, on 8,464 fields. The slowest took 48 ms, and the
  longest was 24 KB.
- SIGINT, and SIGTERM with up to 3,000 races, or 400 with computer riders. Everyone got the goodbye
  within 4 seconds, nobody was told of a winner, and a new server could use the port at once.
- A move cut short by a disconnect (`plant b1` with no line end), which isn't played. Also 50,000
  commands sent at once, floods of blank lines, typos and tries, telnet's opening bytes, odd spaces
  and numbers, and bad `--listen` values.
