# Notes

## Open questions
- **Should a race have a way to force an ending?** A rider can spend every turn planting beside a
  rival, who then spends every turn pulling that pole up. SPEC.md has no limit on turns or poles, so
  there is none here, and riders who are deadlocked have to retire. Likewise, a lone rider who keeps
  moving can't be timed out, so those who are watching have to wait or open another meadow.
- **Should watchers be able to call a timeout?** Here they can, which is how they get rid of a lone
  rider who stalls. But a stranger can also walk in on friends who have paused, time them out one
  after another, and end their race. The alternative is to let only riders call one while two remain.
- **Should a watcher be dropped for typing nothing for an hour?** Here they are, even while they're
  following a race and waiting to ride. The alternative is to count the hour from the race's end.
- **Which way do horses swing?** SPEC.md doesn't say. Here it's always counterclockwise.
- **Whose poles may a player pull up?** Here, anyone's.

## Rules that must always hold
1. My horse swings around the pole nearest to where it stood, and the older pole wins a tie.
2. A completed swing is a quarter turn, and leaves my horse exactly as far from that pole.
3. If its arc meets an obstacle, my horse stays where it was. If not, it swings.
4. A turn plants or pulls up exactly one pole, in open country, and then every horse swings.
5. Nobody moves out of turn, and a move that's refused changes nothing.
6. The first horse to reach the hills wins, everyone is told, and nothing moves after that.
7. A player who leaves, stalls or stops reading can't hold up the others for good.
8. The field never strands my horse. Wherever it lands, some run of swings leads to the hills.

## Other rules that a player would notice
- A horse is a point at the center of its square. Its arc is a true quarter circle, and meets every
  square that it passes through, even by a corner. Distance is measured in a straight line.
- Horses and poles aren't obstacles. Horses may share a square, and one that lands on a pole spins
  there until that pole is pulled up. With no poles on the field, horses stand still.
- A pole can't be planted in a hedge, a pond or the hills, or where a pole or a horse stands.
- A pole that's pulled up and planted again is the youngest.
- A horse has to land in the hills. An arc that only passes over them doesn't win.
- A rider who retires, disconnects or is timed out loses their horse, but their poles stay and no
  horse swings. The last rider left still has to reach the hills.
- The first move goes to each player of a meadow in turn, from one race to the next.
- A turn's 3 minutes count from when the race starts or the turn passes to that rider. A refused
  move, a try, a look, or someone else's coming or going buys no time.
- Commands and names ignore case. A name is 1 to 16 ASCII letters or digits, and is free again as
  soon as its player leaves. There are no passwords, so anyone who knows a meadow's name can join.
- A connection is closed after an hour of silence, a line of over 256 bytes, 64 KB of news that it
  hasn't taken, or a minute in which it takes nothing that's being sent. A typo doesn't close it.
- A server that's short of connections or memory tells newcomers that it's full, and hangs up on them.
- Nothing is saved. A meadow disappears with its last player, and a restart ends every race.
