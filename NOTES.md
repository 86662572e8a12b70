# Notes

## Open questions
- **Should a race have a way to force an ending?** A rider can spend every turn planting beside a
  rival, who then spends every turn pulling that pole up. SPEC.md has no limit on turns or poles, so
  there is none here, and riders who are deadlocked have to retire.
- **Which way do horses swing?** SPEC.md doesn't say. Here it's always counterclockwise.
- **Whose poles may a player pull up?** Here, anyone's.

## Rules that must always hold
1. My horse swings around the pole nearest to where it stood, and the older pole wins a tie.
2. A completed swing is a quarter turn, and leaves my horse exactly as far from that pole.
3. If its arc meets an obstacle, my horse stays where it was. If not, it swings.
4. A turn plants or pulls up exactly one pole, in open country, and then every horse swings.
5. Nobody moves out of turn, and a move that's refused changes nothing.
6. The first horse to reach the hills wins, everyone is told, and nothing moves after that.
7. A player who leaves, stalls or stops reading can't hold up the others for good.
