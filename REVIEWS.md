# Reviews

## 2027-01-09, at 1a06cc4

One bug, seen on the built server. It isn't in the rules of a race or in `undo`.

### Bug: a stranger can put a rider out within seconds, by flooding the meadow with news

**Input.** ann and bob join `common`, and ann types `start 7`. ann never stops reading, at 1 Mbit/s
(6,250 bytes every 50 ms), and bob reads at full speed. A stranger then repeats this, one connection
at a time and as fast as it goes: connect, send `join cccccccccccccccc\nquit\n`, and read to the end.

**The right answer.** ann stays in the race. Rule 11 in NOTES.md says that while two or more horses
are racing, a watcher can't put a rider out before 15 minutes of that turn. NOTES.md does drop a
player with 64 KB of news untaken, but here the watcher makes all of that news.

**What it did.** After about 2 seconds and 11,000 visits, in three tries of three, bob was told

    ann has left.
    ann's horse retires from the race.
    Turn 1 of 60: bob to move.

ann got `You have fallen too far behind. Goodbye.`, and can't get her horse back.

The same happens in two other ways:

- Between races it takes just one connection. cy joins ann, who reads at 10 Mbit/s, and keeps sending
  `invite x\ndismiss x\n`, 200 pairs at a time. ann was dropped in 0.2 seconds, in two tries of two.
- Reading at full speed isn't always safe. ann and bob raced four computer riders, with five invited
  under 16-letter names. Eight other meadows ran computer races, while 6,000 new connections each
  sent a `join` with a 16-digit name and closed their sending side. Both riders were dropped with the
  same goodbye. That happened in both runs of one long series of floods on one server, and in none
  of about 100 other floods.

### For the owner to decide

I tried each of these. None breaks README.md or NOTES.md, but each could hurt a player.

1. **A slip can't be taken back if a computer rider answers it by winning.** After `join ann`,
   `invite dobbin steady`, `start 7` and plants at o33, n33 and m33, dobbin wins, and `undo` gets
   `You have no move to take back.` The ticket's conditions are all met, and its complaint is that a
   computer rider answers before the mistake is seen. But rules 6 and 9 make a result final. This is
   the open question in NOTES.md.
2. **Computer races hold up every meadow.** One client opened 100 meadows, each with five sly riders
   on field 203, and retired in all of them at once. A `look` in another meadow took 7 seconds.
3. **A stranger who comes between races has a friend's rights.** They can dismiss the computer riders
   and start a race. As a rider, they can then time the others out after 3 minutes each, not 15.
4. **A dropped connection loses the race.** A rider who came back 0.2 seconds later could only watch.
5. **One client can take every connection.** With 14,936 held from one address, newcomers were told
   that the server is full.

### Tried, with no bug found

- 444,000 random commands on real sockets, against a separate model that traces arcs by
  trigonometry, comparing what every player was sent. They covered 8,200 races, 40,000 computer turns
  in all three styles, 8,400 undos, dead heats, nightfall, refusals, and names that were used again.
- On the real clock: a second either side of the 3 and 15 minute waits, the fresh clock after an
  undo, and an undo after a timeout.
- A search for stranded horses, in the model, on 2,112 layouts that have every choice of gates and
  pond in each of the three hedgerows.
- Lines of 256 and 257 bytes, CR LF, tabs, bytes that aren't text, huge numbers, lines that look like
  HTTP, names that are commands, and clients that close their sending side early.
- Six players flooding `retire` and `start` at once, nearly 15,000 meadows with a race in each, and
  a full server, which kept its players and let a newcomer in once one had left.

I didn't try the silent hour or the minute without reading on the real clock, or a server that's
short of memory.
