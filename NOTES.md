# Notes

## Open questions
None.

## Rules that must always hold
1. My horse swings around the pole nearest to where it stood, and the older pole wins a tie.
2. A completed swing is a quarter turn, and leaves my horse exactly as far from that pole.
3. If its arc meets an obstacle, my horse stays where it was. If not, it swings.
4. A turn plants or pulls up exactly one pole, in open country, and then every horse swings.
5. Nobody moves out of turn, and a move that's refused changes nothing.
6. The first horse to reach the hills wins, everyone is told, and nothing moves after that.
7. A player who leaves, stalls or stops reading can't hold up the others for good.
8. The field never strands my horse. Wherever it lands, some run of swings leads to the hills.
9. No race goes past its 60th turn, and night never falls sooner. Once a race is over, nothing moves
   and its winners don't change.
10. If any horse is in the hills, the winners are exactly the horses there. Otherwise, at nightfall
    in a race that began with two or more riders, they are exactly the horses furthest east.
11. While two or more horses are racing, a watcher can't put a rider out before 15 minutes of that
    turn, and always can from then on.
12. A computer rider plays by the same rules as I do, and its move is always the best by its style's
    tests, which README.md lists.
13. I never wait for a computer rider, except while it thinks. Once a command or a departure has been
    dealt with, along with the computer turns that it led to, any race under way has a person to move.
14. Computer riders never cost a person a seat in the meadow or a ride in a race, and never keep a
    meadow open.
15. An undo gives back exactly the position that I moved from.
16. Nobody can take back another person's move, or undo twice in one race.
17. If I move with more than two seconds to spare, I'm never timed out, however busy computer riders
    are. A call that's sent more than two seconds early is refused.
18. Nobody's command, coming or going takes effect in the middle of a run of computer turns.
19. If I keep reading at 1 Mbit/s, nothing that other players send gets me disconnected. News stays
    whole and in order, and my move doesn't wait behind a flood.
20. No computer rider ends a race before my first move, if it considers any move that wouldn't.

## Other rules that a player would notice
- Every swing is counterclockwise, and anyone may pull up any pole.
- A horse is a point at the center of its square. Its arc is a true quarter circle, and meets every
  square that it passes through, even by a corner. Distance is measured in a straight line.
- Horses and poles aren't obstacles. Horses may share a square, and one that lands on a pole spins
  there until that pole is pulled up. With no poles on the field, horses stand still.
- A pole can't be planted in a hedge, a pond or the hills, or where a pole or a horse stands.
- A pole that's pulled up and planted again is the youngest.
- A horse has to land in the hills. An arc that only passes over them doesn't win.
- A rider who retires, disconnects or is timed out loses their horse, but their poles stay and no
  horse swings. The last rider left still has to reach the hills, or ride on until nightfall.
- Only a plant or a pull that goes ahead counts as one of the 60 turns. A try of the 60th ends nothing.
- At nightfall only horses still in the race count, and rows don't matter. Horses in the same column
  share the win, and are named in riding order. A rider who started alone doesn't win at nightfall.
- A meadow's players wait in one line, which newcomers and computer riders join at the back. Every
  list of players is in that order, and shows the styles. A race has all the people, and as many
  computer riders as make six horses, earliest in line first. They ride in the line's order, and the
  first rider goes to its back. A computer rider that's left out keeps its place.
- People and computer riders can't share a name. An `invite` or a `dismiss` is refused privately, for
  the first of these: a bad name, a bad style, a race under way, a name that's taken, five computer
  riders already, or no computer rider of that name.
- Computer riders count as riders for every rule, including nightfall and a watcher's wait. If no
  person has a horse left, they finish the race at once. A `try` shows only the move tried.
- In an unbroken run of computer turns, each gets only its move's line and the horses' lines, except
  the last, which is reported in full, as is whatever led to the run. On a quiet server even the
  longest run takes well under a second. No run disconnects anyone who keeps reading.
- A run's news is sent all together when it ends, along with that of whatever led to it. Lines that
  are typed meanwhile are answered afterward, and a rider who hangs up meanwhile goes out afterward.
  Meadows share the computer riders' time a turn each, so a short run doesn't wait for long ones.
- An `undo` takes back the caller's latest move and the computer turns that followed, none of which
  then count among the 60. It's too late once another person has moved, even if they took that back,
  or a rider has gone out. A rider who was already out is a watcher, whose going makes no difference.
- A refused `undo` is private and isn't used up. A rider who has used theirs is told so for as long
  as they have a horse, even in a race that's over. Anyone else is told that they have no move to
  take back, as is a newcomer who has taken that rider's name.
- Someone who joins an empty meadow is told that they can invite a rival.
- A watcher is anyone with no horse in the race: a latecomer, or a rider who is out. A rider may call
  a timeout after 3 minutes, and so may a watcher once just one horse is left. A call that's too early
  is answered privately, with the seconds that this caller still has to wait.
- Both waits count from when the race starts, the turn passes to that rider or they take back a move.
  After computer turns, that's when the last of them is played. A refused command, a try, a look, or
  someone else's coming or going doesn't restart the clock.
- A line that's sent behind others is read once they've been answered. So a move or a call waits for
  its sender's own `join`, or for them to take megabytes of replies that they asked for.
- Private replies don't count toward a meadow's limits on news, and nor do the commands of someone
  who is alone there. A departure never waits for those limits, though the next newcomer may.
- Commands and names ignore case. A name is 1 to 16 ASCII letters or digits, and is free again as
  soon as its player leaves. There are no passwords, so anyone who knows a meadow's name can join.
- A connection is closed after an hour of silence, a line of over 256 bytes, 64 KB of news that it
  hasn't taken, or a minute in which it takes nothing that's being sent. A typo doesn't close it.
- The silent hour applies to a watcher in mid-race too, because that's what frees the seat of someone
  who has walked away.
- A server that's short of connections or memory tells newcomers that it's full, and hangs up on them.
- Nothing is saved. A meadow disappears with its last person, and a restart ends every race.
