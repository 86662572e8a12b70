# Notes

## Rules that must always hold
1. My horse swings around the pole nearest to where it stood, and the older pole wins a tie.
2. If its arc meets an obstacle, my horse stays where it was. If not, it swings a quarter turn, and
   ends exactly as far from that pole.
3. A turn plants or pulls up exactly one pole, in open country, and then every horse swings. Nobody
   moves out of turn, and a move that's refused changes nothing.
4. The field never strands my horse. Wherever it lands, some run of swings leads to the hills.
5. The first horses to land in the hills win. If none has, night falls after exactly 60 turns, and
   the winners are the horses furthest east, in a race that began with two or more riders. Nobody
   else wins. Everyone is told, and then nothing moves and the winners don't change.
6. A player who leaves, stalls or stops reading can't hold up the others for good.
7. If I move with more than two seconds to spare, I'm never timed out, however busy computer riders
   are, and a call that's sent more than two seconds early is refused. While two or more horses are
   racing, a watcher can't put me out before 15 minutes of my turn, and always can from then on.
8. An undo gives back exactly the position that I moved from. Nobody can take back another person's
   move, or undo twice in one race.
9. A computer rider plays by the same rules as I do, and its move is always the best by its style's
   tests, which README.md lists. So it never ends a race before my first move, if it considers any
   move that wouldn't.
10. I wait for computer riders only while they think. Nobody's command, coming or going takes effect
    in the middle of a run of their turns, and outside a run any race under way has a person to move.
11. Computer riders never cost a person a seat in the meadow or a ride in a race, and never keep a
    meadow open.
12. If I keep reading at 1 Mbit/s, nothing that other players send gets me disconnected. News stays
    whole and in order, and my move doesn't wait behind a flood.

## Other rules that a player would notice
- A horse is a point at the center of its square. Its arc is a true quarter circle, and meets every
  square that it passes through, even by a corner. Distance is measured in a straight line.
- Horses and poles aren't obstacles. Horses may share a square, and one that lands on a pole spins
  there until that pole is pulled up. With no poles on the field, horses stand still.
- A pole can't be planted in a hedge, a pond or the hills, or where a pole or a horse stands.
- A pole that's pulled up and planted again is the youngest.
- An arc that only passes over the hills doesn't win. Those who share a win are named in riding order.
- A rider who retires, disconnects or is timed out leaves their poles behind, and no horse swings.
  The last rider left still has to reach the hills, or ride on until nightfall.
- Newcomers and computer riders join the line at the back, and a computer rider that's left out of a
  race keeps its place. Every list of players is in the line's order, and shows the styles.
- An `invite` or a `dismiss` is refused for the first of these: a bad name, a bad style, a race under
  way, a name that's taken, five computer riders already, or no computer rider of that name.
- Someone who joins an empty meadow is told that they can invite a rival.
- Computer riders count as riders for every rule, including nightfall and a watcher's wait.
- A `try` shows only the move tried, with no computer rider's answer and no winner.
- In a run, each turn gets only its move's line and the horses' lines, except the last, which is
  reported in full, as is whatever led to the run. All of that is sent together when the run ends.
  Lines that are typed meanwhile are answered afterward, and a rider who hangs up goes out afterward.
- On a quiet server even the longest run takes well under a second. On a busy one, meadows share the
  computer riders' time a turn each, so a short run doesn't wait for long ones.
- Turns that are taken back don't count among the 60. Another person's move ends the chance to undo
  even if they take it back, but a watcher's coming or going doesn't.
- A rider who has used their undo is told so for as long as they have a horse, even in a race that's
  over. Anyone else who can't undo is told that they have no move to take back, as is a newcomer who
  has taken that rider's name.
- A timeout that's called too early is answered with the seconds that this caller still has to wait.
- A line that's sent behind others is read once they've been answered. So a move or a call waits for
  its sender's own `join`, or for them to take megabytes of replies that they asked for.
- Private replies don't count toward a meadow's limits on news, and nor do the commands of someone
  who is alone there. A departure never waits for those limits, though the next newcomer may.
- Commands and names ignore case. A name is 1 to 16 ASCII letters or digits, and is free again as
  soon as its player leaves. There are no passwords, so anyone who knows a meadow's name can join.
- A connection is closed after an hour of silence, even a watcher's in mid-race, a line of over 256
  bytes, or a minute in which it takes nothing that's being sent. A typo doesn't close it.
- A server that's short of connections or memory tells newcomers that it's full, and hangs up on them.
- Nothing is saved, so a restart ends every race.
