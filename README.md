# Horses That Only Circle

A race for escaped carousel horses, played over TCP with any line-by-line client.

On your turn you plant one pole in open country, or pull up anyone's. Then every horse swings a
quarter turn counterclockwise around the pole nearest to it, and the older pole wins a tie. A horse
whose arc meets a hedge, a pond or the fence around the field stays where it was. The first horse to
land in the hills wins, and horses that get there in the same turn share a dead heat.

Night falls after 60 turns. If no horse has landed in the hills by then, the horse in the
highest-numbered column wins, and horses in the same column share the win. A rider who started alone
doesn't win at nightfall.

## Running it

    stet build
    tmp/main --listen 127.0.0.1:9000

Each player then connects, as with `nc 127.0.0.1 9000`. To practice alone, type:

    join ann
    start 7
    plant b13

The server replies:

    ann plants a pole at b13.
                         1 1 1 1 1 1 1 1 1 1 2 2 2 2 2 2 2 2 2 2 3 3 3 3 3 3 3
       1 2 3 4 5 6 7 8 9 0 1 2 3 4 5 6 7 8 9 0 1 2 3 4 5 6 7 8 9 0 1 2 3 4 5 6
    a  . . . . . . . .## . . . . . . . .## . . . . . . . . . . . . . . ./\/\/\ a
    b  . . . . . . . .## . . . | . . . .## . . . . . . . . . . . . . . ./\/\/\ b
    c  . . . . . . . . . . . . . . . . .## . . . . . . . . . . . . . . ./\/\/\ c
    d  . . . . . . . . . . . . . . . . . . . . . . . . . . . . . . . . ./\/\/\ d
    e  . . . . . . . . . . . . . . . . . . . . . . . . . .## . . . . . ./\/\/\ e
    f  . . . . . . . . . . . . . . . . . . . . . . . . . .## . .~~~~~~ ./\/\/\ f
    g  . . . . . . . .## . . . . . . . . . . . . . . . . .## . .~~~~~~ ./\/\/\ g
    h  . . * . . . . .## . . . . . . . .## . . . . . . . .## . .~~~~~~ ./\/\/\ h
    i  . . * * . . . .## . . . . . . . .## . . . . . . . . . . . . . . ./\/\/\ i
    j  . . . * * . . . . . . . . . . . .## . . . . . . . . . . . . . . ./\/\/\ j
    k  . . . . * * . . . . .~~~~~~ . . .## . . . . . . . . . . . . . . ./\/\/\ k
    l  . . . . . * * * . . .~~~~~~ . . . *@1 .~~~~~~ . . . . . . . . . ./\/\/\ l
    m  . . . . . . . * * * *~~~~~~ * * * * . .~~~~~~ . . .## . . . . . ./\/\/\ m
    n  . . . . . . . .## . * * * * * . . . . .~~~~~~ . . .## . . . . . ./\/\/\ n
    o  . . . . . . . .## . . . . . . . . . . . . . . . . .## . . . . . ./\/\/\ o
    @1 ann swings around b13 from h3 to l19.
    Poles, oldest first: b13
    Turn 2 of 60: ann to move.

From there, `plant d17`, `plant d32` and `plant e28` reach the hills.

| Command | What it does |
|-|-|
| `join NAME [MEADOW]` | Joins a meadow of up to six people, which is `common` unless you name another |
| `invite NAME [STYLE]`, `dismiss NAME` | Adds a computer rider to the meadow, or sends one away, between races |
| `start [FIELD]` | Starts a race for all the people in the meadow and the computer riders that fit, on a random field or a numbered one. Latecomers watch until the next |
| `plant SQUARE`, `pull SQUARE` | Takes your turn. Squares run from `a1` to `o36` |
| `try plant SQUARE`, `try pull SQUARE` | Shows you alone what that move would do now |
| `undo` | Takes back your latest move, with any computer turns that followed it, and gives you a fresh clock. You may do that once in each race, until another person moves, a rider goes out or the race is over |
| `look` | Draws the field again |
| `retire` | Takes your horse out of the race |
| `timeout` | Retires the horse of the rider to move, once the turn has lasted 3 minutes. While two or more horses are racing, someone with no horse in the race has to wait 15 minutes |
| `help`, `quit` | Shows the rules, or leaves |

## Floods

A meadow's commands may make 64 KB of news a second, and its arrivals and departures another 32 KB,
which is about 40 turns and 250 visits. Each may get a quarter of a second ahead, and beyond that the
next command or `join` waits, so nobody who types by hand meets either limit. A newcomer who would
have to wait over 3 seconds is told to try again later. Together the limits are less than 1 Mbit/s,
so nothing that others send disconnects a player who reads that fast.

## Computer riders

A meadow holds five computer riders besides its people. A race has six horses at most, so they take
the places that people leave. They move at once, and finish the race if no person has a horse left.

On a server that's busy with computer riders, their meadows may wait, and nobody's clock runs
meanwhile. Joining and playing in any other meadow is answered within a second, even with 1,000 busy.

| Style | The moves that it considers |
|-|-|
| `gentle`, the default | Those within 2 rows and 2 columns of its horse, or all of them if none is that near |
| `steady`, `sly` | Every legal move |

A computer rider judges each move by the position straight after that turn's swings. Each of these
tests settles only the ties left by those above it, so the same moves always give the same race:

1. While any person who is still racing has yet to make a move in this race, a move that leaves the
   race going on is better than one that ends it. A person's own move can end it at any time.
2. Winning alone is best, then sharing a win, then the race going on, and last any other ending.
3. For a sly rider with a rival still racing, the greatest lead in columns over the best of them.
4. Its own horse in the highest column.
5. A pull before a plant, the oldest pole, and the first square in the order a1, a2, ... a36, b1.

NOTES.md has the finer rules.

## What's proved

Of a race:

- In every turn, each horse uses the pole nearest to where it stood, and the older one in a tie.
- A horse stays put if a square on its arc is a hedge, a pond or off the field. Otherwise it makes
  an exact quarter turn, and ends just as far from that pole. No horse ever stands on an obstacle.
- The report of each stride is true: which pole the horse used, whether it was blocked, and where it
  landed or which obstacle it met first.
- A move is accepted exactly when it's that rider's turn, and it plants on a free square of open
  country or pulls up a pole that's there. It changes only that pole, and passes the turn on.
- Nobody has two horses. Retiring takes out just that rider's horse, and costs nobody else a turn.
- Only an accepted move counts as a turn. No race goes past its 60th, and night never falls sooner.
- If any horse is in the hills, the winners are exactly the horses there. Otherwise, at nightfall in
  a race that began with two or more riders, they're exactly the horses furthest east of those still
  racing. Nobody else ever wins.
- Once a race is over, nothing changes it or its winners.
- No field has an obstacle on its start line or in its hills.

Of a computer rider:

- It always has a legal move, and the one that it plays is the best of those that its style
  considers, by the five tests above. That turn follows the same rules as a person's.
- It never ends a race in which a person who is still racing has yet to move, if it considers any move
  that wouldn't.
- Its turn is never forgotten: the server's list of runs has exactly the meadows where one is to move.
  Each of its turns brings nightfall nearer, so a run of them ends.
- No command, arrival or departure takes effect in the middle of a run, and no connection's task ever
  does a computer rider's thinking.

Of a meadow, whose players wait in one line for the next race:

- An `invite`, a `dismiss`, a `start`, a move, an `undo`, a `retire` or a `timeout` goes ahead exactly
  when the rules allow it, and its reply is then for everyone. A refused one, a `try` and a `look`
  are answered privately and change nothing, not even the turn's clock.
- An `invite` puts a computer rider at the back of the line, and a `dismiss` takes out just that one.
  Neither touches the last race. There are never more than five, and no two players share a name.
- A race can't be started while one is under way. A new one has every person in it, and as many
  computer riders as make six horses, earliest in line first. They ride in the line's order, and the
  first rider goes to its back.
- An `undo` gives back exactly the position that you moved from, with you to move. You can take back
  only your own latest move, and only if no other person has moved and no rider has gone out since.
  A watcher, who is anyone with no horse in the race, can come or go without costing you that.
- Nobody can undo twice in one race, one rider's undo doesn't use up another's, and a new race gives
  everyone theirs again. No undo brings back a horse, or changes a race that's over.
- The clock restarts when a race starts, after a person's or a computer rider's move, after an undo,
  and when the rider to move goes out, and at no other time.
- A `timeout` retires the rider to move if that clock shows 3 minutes when the server reads the call,
  and never sooner. While two or more horses are racing, a watcher has to wait 15 minutes. Reading
  takes a moment, so allow a margin of two seconds: a call that's sent earlier than that is refused,
  and a move with more than that to spare is played, however busy computer riders are. That margin is
  only tested.
- A watcher can't disturb a race of two or more horses in the first 15 minutes of a turn. That's
  proved only of what their commands do to the race itself.
- Once any wait is over, a meadow lets a person in exactly when the name is free there and it has
  fewer than six people. A race under way never has the horse of a player who has left, though
  someone who hangs up during a run of computer turns leaves only as it ends.

Of the server's state:

- The reply to an `invite`, a `dismiss`, a `start`, a move, an `undo`, a `try`, a `look`, a `retire`
  or a `timeout` is queued, whole and once, for exactly the people whom it's for. The exception is
  someone who already has so much news waiting that this would take it past 64 KB. Their connection
  is marked to end instead. A reply that leads to computer turns is held, whole, and queued ahead of
  their news when the run ends.
- Joining, playing and leaving change nothing in any other meadow, and tell nobody there.
- A meadow is kept only while it has a person.
- No `join` goes ahead while a meadow's arrivals and departures are over their limit, and no command
  while its commands are over theirs, unless the sender is alone. Nothing else but a run of computer
  turns has a command put off, and outside a run, visits never count against the limit on commands.
  Counting the news, and trying again after a wait, are only tested.

Nothing proves that a player stays connected, and a rider who is disconnected loses their horse.

Nor is it proved that every command runs to its end. Arithmetic and indexes that aren't proved safe
are checked at run time, where a failure would end one connection and cancel its command.

## What's only tested

- Which squares lie on an arc. The proofs take that formula as given, and a test compares it with
  trigonometry for every radius that fits on the field.
- On a sample of fields, that each has its hedges and ponds, and that a horse on its own can reach
  the hills from every open square.
- That `start` alone draws a new field, and that the number it announces gives the same field again.
  That the horses start on different squares.
- Reading commands, and turning the proved reports into words and a picture, which includes naming
  the winners in riding order and counting the seconds that a caller has to wait. Generated races of
  six read the horses and poles back from what players are sent.
- Which reason a refused `invite` or `dismiss` gives, and how a run of computer turns is reported.
  Generated meadows check that every turn is told, and that a run has one picture.
- Which reason a refused `undo` gives, and that one that goes ahead shows what `look` would. Generated
  races compare those with a model that remembers the whole race.
- That a run is quick and fits in a player's queue. test/run.stet gives five sly riders with the
  longest names a second for all 60 turns.
- That the runs on the server's list get played, and that players are told just what instant computer
  riders would tell them, which generated meadows check with slow ones.
- That busy computer riders hold up no other meadow, and no timeout. test/busy.stet has 300 meadows of
  five sly riders. slow/busy.stet has 1,000, and slow/timeout.stet waits out a real turn among them.
  The gate doesn't run those two, and each says how to.
- That no flood gets a player who reads at 1 Mbit/s disconnected. Generated floods check that with no
  network to hold her news, and test/flood.stet floods the built server.
- That the server gives a meadow the real time and keeps its changes, and the news of a newcomer.
- Sending the queued news, freeing a seat when its connection ends, the limits on a connection, and
  players who act at once or stop reading. test/run.stet runs the built server with 300 players,
  whose races go on to nightfall, take back their 59th turn and try a pole on every square.

Turning newcomers away from a full server is neither proved nor tested.

## The code

The rules are in src/geometry.stet, field.stet, swing.stet and race.stet, and computer.stet chooses
a computer rider's move. picture.stet and commentary.stet show a race. command.stet reads a player's
line, meadow.stet carries it out, and venue.stet decides when, with the help of pace.stet. state.stet holds the meadows and each
player's news, talk.stet serves a connection, and runs.stet plays the computer turns.
