# Horses That Only Circle

This is a server for a turn-based race between escaped carousel horses. People play it over TCP with
any line-by-line client, alone, against friends or against computer riders.

On your turn you plant one pole in open country, or pull up anyone's. Then every horse swings a
quarter turn counterclockwise around the pole nearest to it, and the older pole wins a tie. A horse
whose arc meets a hedge, a pond or the fence around the field stays where it was. The first horse to
land in the hills wins, and horses that get there in the same turn share a dead heat.

Night falls after 60 turns. If no horse has landed in the hills by then, the one in the
highest-numbered column wins, of those still racing, and horses in the same column share the win. A
rider who started alone doesn't win at nightfall.

## Playing

Build the server and start it:

    stet build
    tmp/main --listen 127.0.0.1:9000

Each player then connects, as with `nc 127.0.0.1 9000`. Here ann practices alone. She types the
lines that are marked with `>`, without that mark.

    HORSES THAT ONLY CIRCLE
    Type join NAME to play, or help for the rules.
    > join ann
    ann has joined. Players: ann.
    To invite a computer rival, type invite NAME.
    Type start when everyone is here, or to practice alone.
    > start 7
    ann starts a race on field 7.
                         1 1 1 1 1 1 1 1 1 1 2 2 2 2 2 2 2 2 2 2 3 3 3 3 3 3 3
       1 2 3 4 5 6 7 8 9 0 1 2 3 4 5 6 7 8 9 0 1 2 3 4 5 6 7 8 9 0 1 2 3 4 5 6
    a  . . . . . . . .## . . . . . . . .## . . . . . . . . . . . . . . ./\/\/\ a
    b  . . . . . . . .## . . . . . . . .## . . . . . . . . . . . . . . ./\/\/\ b
    c  . . . . . . . . . . . . . . . . .## . . . . . . . . . . . . . . ./\/\/\ c
    d  . . . . . . . . . . . . . . . . . . . . . . . . . . . . . . . . ./\/\/\ d
    e  . . . . . . . . . . . . . . . . . . . . . . . . . .## . . . . . ./\/\/\ e
    f  . . . . . . . . . . . . . . . . . . . . . . . . . .## . .~~~~~~ ./\/\/\ f
    g  . . . . . . . .## . . . . . . . . . . . . . . . . .## . .~~~~~~ ./\/\/\ g
    h  . .@1 . . . . .## . . . . . . . .## . . . . . . . .## . .~~~~~~ ./\/\/\ h
    i  . . . . . . . .## . . . . . . . .## . . . . . . . . . . . . . . ./\/\/\ i
    j  . . . . . . . . . . . . . . . . .## . . . . . . . . . . . . . . ./\/\/\ j
    k  . . . . . . . . . . .~~~~~~ . . .## . . . . . . . . . . . . . . ./\/\/\ k
    l  . . . . . . . . . . .~~~~~~ . . . . . .~~~~~~ . . . . . . . . . ./\/\/\ l
    m  . . . . . . . . . . .~~~~~~ . . . . . .~~~~~~ . . .## . . . . . ./\/\/\ m
    n  . . . . . . . .## . . . . . . . . . . .~~~~~~ . . .## . . . . . ./\/\/\ n
    o  . . . . . . . .## . . . . . . . . . . . . . . . . .## . . . . . ./\/\/\ o
    @1 horse   | pole   ## hedge   ~~ pond   /\ hills   * arc   X blocked here
    @1 ann is on h3.
    Turn 1 of 60: ann to move.
    > plant b13
    ann plants a pole at b13.
                         1 1 1 1 1 1 1 1 1 1 2 2 2 2 2 2 2 2 2 2 3 3 3 3 3 3 3
       1 2 3 4 5 6 7 8 9 0 1 2 3 4 5 6 7 8 9 0 1 2 3 4 5 6 7 8 9 0 1 2 3 4 5 6
    a  . . . . . . . .## . . . . . . . .## . . . . . . . . . . . . . . ./\/\/\ a
    b  . . . . . . . .## . . . | . . . .## . . . . . . . . . . . . . . ./\/\/\ b
    c  . . . . . . . . . . . . . . . . .## . . . . . . . . . . . . . . ./\/\/\ c
    d  . . . . . . . . . . . . . . . . . . . . . . . . . . . . . . . . ./\/\/\ d
    e  . . . . . . . . . . . . . . . . . . . . . . . . . .## . . . . . ./\/\/\ e
    f  . . . . . . . . . . . . . . . . . . . . . . . . . .## . .~~~~~~ ./\/\/\ f
    g  . . . . . . . .## . . . . . . . . . . . . . . . . .## . .~~~~~~ ./\/\/\ g
    h  . . * . . . . .## . . . . . . . .## . . . . . . . .## . .~~~~~~ ./\/\/\ h
    i  . . * * . . . .## . . . . . . . .## . . . . . . . . . . . . . . ./\/\/\ i
    j  . . . * * . . . . . . . . . . . .## . . . . . . . . . . . . . . ./\/\/\ j
    k  . . . . * * . . . . .~~~~~~ . . .## . . . . . . . . . . . . . . ./\/\/\ k
    l  . . . . . * * * . . .~~~~~~ . . . *@1 .~~~~~~ . . . . . . . . . ./\/\/\ l
    m  . . . . . . . * * * *~~~~~~ * * * * . .~~~~~~ . . .## . . . . . ./\/\/\ m
    n  . . . . . . . .## . * * * * * . . . . .~~~~~~ . . .## . . . . . ./\/\/\ n
    o  . . . . . . . .## . . . . . . . . . . . . . . . . .## . . . . . ./\/\/\ o
    @1 ann swings around b13 from h3 to l19.
    Poles, oldest first: b13
    Turn 2 of 60: ann to move.

From there she types `plant d17`, `plant d32` and `plant e28`. The last reply ends:

    ann's horse reaches the hills after 4 turns. ann wins!
    Type start for a new race.

To race a computer rider, she invites one:

    > invite dobbin steady
    ann invites dobbin. Players: ann, dobbin (steady).

Then she types `start 7` and `plant a6`. The server shows her turn, and then dobbin's answer at a5.
That reply ends:

    @1 ann stays on d9: its arc around a6 meets the fence.
    @2 dobbin swings around a5 from l3 to c16.
    Poles, oldest first: a6 a5
    Turn 3 of 60: ann to move.

To race friends, have them all join the same meadow before anyone types `start`.

| Command | What it does |
|-|-|
| `join NAME [MEADOW]` | Joins a meadow of up to six people, which is `common` unless you name another |
| `invite NAME [STYLE]`, `dismiss NAME` | Adds a computer rider to the meadow, or sends one away, between races |
| `start [FIELD]` | Starts a race on a random field or a numbered one, unless a race is under way |
| `plant SQUARE`, `pull SQUARE` | Takes your turn. Squares run from `a1` to `o36` |
| `try plant SQUARE`, `try pull SQUARE` | Shows you alone what that move would do now |
| `undo` | Takes back your latest move |
| `look` | Draws the field again |
| `retire` | Takes your horse out of the race |
| `timeout` | Retires the horse of the rider to move, if they have taken too long |
| `help`, `quit` | Shows the rules, or leaves |

**Who rides.** A meadow's players wait in one line. A race has every person in it, and as many
computer riders as make six horses, earliest in line first. They ride in the line's order, and the
first rider goes to its back. Anyone with no horse, such as a latecomer or a rider who is out, is a
watcher until the next race.

**Undo.** Once in each race, you may take back your latest move, with any computer turns that
followed it. It's too late once another person has moved, a rider has gone out or the race is over.

**Timeouts.** You may call a timeout once the turn's clock shows 3 minutes, except that a watcher
has to wait 15 while two or more horses are racing. The clock restarts when a race starts, after any
move or undo, and when the rider to move goes out, and at no other time.

## Computer riders

A meadow holds up to five computer riders besides its people. They move at once, and finish the race
if no person has a horse left. An unbroken series of their turns is called a run.

| Style | The moves that it considers |
|-|-|
| `gentle`, the default | Those within 2 rows and 2 columns of its horse, or all of them if none is that near |
| `steady`, `sly` | Every legal move |

A computer rider judges each move by the position straight after that turn's swings. Each of these
tests settles only the ties left by those above it, so the same moves always give the same race:

1. While any person who is still racing has yet to make a move in this race, a move that leaves the
   race going on is better than one that ends it. A person's own move can end it at any time.
2. Winning alone is best, then sharing a win, then the race going on, and last any other ending.
3. A sly rider with a rival still racing prefers the greatest lead in columns over the best of them.
4. It prefers its own horse to be in the highest column.
5. It prefers a pull to a plant, the oldest pole, and the first square in the order a1, a2, ... a36,
   b1.

NOTES.md has the finer rules.

## Limits

**Floods.** A meadow's commands may make 64 KB of news a second, and its arrivals and departures
another 32 KB, which is about 40 turns and 250 visits. Each may get a quarter of a second ahead, and
beyond that the next command or `join` waits, so nobody who types by hand meets either limit. A
newcomer who would have to wait over 3 seconds is told to try again later. A player with more than
64 KB of news waiting is disconnected. But together the limits are less than 1 Mbit/s, so nothing
that others send disconnects a player who reads that fast.

**A busy server.** When many computer riders are thinking, their meadows may wait, and nobody's
clock runs there meanwhile. Any other meadow is answered within a second, even with 1,000 busy.

**The timeout's margin.** A timeout is judged when the server reads it, which takes a moment, so
allow two seconds. A call that's sent earlier than that is refused, and a move with more than that
to spare is played, however busy computer riders are.

## What's proved

`stet prove` shows that these hold for every input:

- **Swings.** Each horse uses the nearest pole, and the older in a tie. It stays put if a square on
  its arc is an obstacle, and otherwise makes an exact quarter turn. The report of each swing is
  true. No horse stands on an obstacle, and no field has one on its start line or in its hills.
- **Turns.** A move is accepted exactly when it's legal and it's that rider's turn. It changes one
  pole, and passes the turn on. Nobody has two horses, and retiring takes out just your own and
  costs nobody else a turn.
- **Results.** The winners are exactly those described at the top of this page. A race that's still
  going ends at exactly its 60th accepted move, and nothing changes a race that's over.
- **Commands.** A meadow follows the rules above on its size, who rides, undo and timeouts, and no
  two of its players share a name. An action, which is any command but `join`, `help` and `quit`,
  goes ahead exactly when the rules allow it, and is then news for everyone. A refused one, a `try`
  and a `look` are answered privately and change nothing. An undo gives back exactly the position
  that you moved from. No action of a watcher's disturbs a race between rivals in a turn's first 15
  minutes.
- **Computer riders.** Each always has a legal move, and plays the best by the five tests, under the
  same rules as a person. A run stays on the server's list until it ends, which each turn brings
  nearer. No command, arrival or departure takes effect during one, and no connection does its
  thinking.
- **Meadows.** Nothing in one meadow changes another, or is told there. A meadow is kept only while
  it has a person, and a race under way never has the horse of someone whose departure has taken
  effect.
- **News.** The reply to an action is queued whole and once for exactly the people whom it's for,
  ahead of the news of any run that it led to, unless they are too far behind and are to be
  disconnected. No `join` goes ahead while visits are over their limit. An action waits exactly when
  there's a run, or when commands are over their limit and its sender isn't alone.

Nothing proves that a player stays connected, and a rider who is disconnected loses their horse. Nor
is it proved that every command runs to its end. Arithmetic and indexes that aren't proved safe are
checked as they run, where a failure would end one connection and cancel its command.

## What's only tested

`stet test --scripts` checks the rest, on a simulated network and on the built server:

- The proofs take the squares on an arc as given. A test compares them with trigonometry.
- Sample fields have their hedges and ponds, and strand no horse. `start` draws a new field, whose
  number brings it back, and puts the horses on different squares.
- Commands are read correctly, and the picture, the words and the reason for a refusal are right.
- The runs on the list get played, are quick, and tell players just what instant ones would.
- All that's said under Limits about speed, staying connected and the margin is only tested, as are
  counting the news and trying again after a wait. slow/ has the checks with 1,000 busy meadows,
  which are run by hand.
- The server gives a meadow the real time and keeps its changes, tells of newcomers, sends the
  queued news, enforces a connection's limits and frees its seat, even when players act at once.

Turning newcomers away from a full server is neither proved nor tested.

## The code

| Where | What it does |
|-|-|
| src/geometry.stet, field.stet, swing.stet, race.stet | Hold the rules of a race |
| src/computer.stet | Chooses a computer rider's move |
| src/command.stet | Reads a player's line |
| src/line.stet | Keeps a meadow's players in order, and picks the riders |
| src/meadow.stet, meadow/ | Carry out commands, with a part each for coming and going, racing, timeouts, undo and computer turns |
| src/news.stet, commentary.stet, picture.stet, refusal.stet | Word and draw what players are told |
| src/venue.stet, pace.stet | Make commands wait for a run, or for a flood to pass |
| src/state.stet | Holds every meadow, and the news that each player has yet to be sent |
| src/main.stet, talk.stet, runs.stet | Start the server, serve a connection, and play the computer turns |
| A module's .tests file | Tests that module, with help from src/helpers.tests |
| src/scenes/ | Tests what players see, in a file for each subject, with help from src/main.tests |
| test/, slow/ | Run the built server on real sockets. Each script in slow/ says how to run it |
