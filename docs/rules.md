# How reports are judged
This page defines what the server counts. A radius is the clustering radius, which is 2 m by default. The rules hold within the [limits](limits.md), and [NOTES.md](../NOTES.md) has some finer ones.

## Incidents
An **incident** puts a player in trouble until it's over two radii from there, and has gone five seconds without an incident or falling, or is spawned that far away. Within two radii, an incident that's more than a radius above or below is new only if the player was spawned on that floor, or has been reporting from there for five seconds on end and has had those five quiet seconds. So a stuck player that jumps is one incident.

A **trapped player** counts once on each floor. An incident on the next floor doesn't end its trouble, and it then has to get away from both. Until it does, an incident within two radii, and one radius in height, of one that was counted is that one again, even if the player or the server has restarted. Only its last four floors are remembered.

A **player in a hole** can't fall at the same place again. A `fell` within a radius of one that it has had is that one again, even after a restart, until it's spawned or has come back up. It has come back up once it reports from no more than half a radius below that fall, anywhere, and that fall's trouble is over.

**Falling** is losing height at five meters a second or more, from one report to the next, by more than a jump would. That's once the player has kept it up for over three seconds, or has got over 3 m ahead of that speed. A `fell` counts as those 3 m. Falling keeps an incident going, but never begins one. A player that goes downhill more slowly, or makes ordinary jumps, gets away like any other.

## Clean crossings, approaches and replays
A **clean crossing** is a path that enters a spot from outside, after which the player stays over two radii from its center for five seconds, all with no incident, spawn or gap.

An **approach** is the way that a player came, up to its incident or to where its fall began. It leaves out jumps on the spot, and keeps a climb. Its **final leg** runs from its last step that's over half a radius from its incident to the next step. A **replay** is a clean crossing with a stride that passes within half a radius of that incident, at 45 degrees or less to the final leg, in three dimensions. Without a final leg, any direction will do. Any player can make one, with or without a job. A crossing is at most one replay, judged by the approach that the spot has at that stride, and it stays counted.

## Fixes
A spot is **fixed** when one newer build has `--min-clean` clean crossings, and all newer builds together have `--min-replays` replays, and enough clean crossings for each of two rates to have given three incidents. One is the `rate` in [its line](reference.md#what-designers-ask). The other is its **pooled rate**: its incidents over its crossings in every build from the oldest with an incident to the newest, including those between that had none. A build from before the one that found the spot has no earlier crossings to add. So a bug that struck one crossing in 100 takes 300. A rare bug can still look fixed by luck, and an incident in a later build reopens it.

## The crossings in a rate
A spot's **crossings** are its incidents, its clean crossings, and those that were cut short by a spawn or by an incident at another spot. The stride to that incident counts like any other, unless it's a fall that had begun before the player's last position. A crossing that a gap, a restart or a repeated fall broke off isn't counted, nor is one whose player was respawned from over a radius below the spot, since it may have been a fall.

A spot's **crossings before its first incident** are estimated from a grid, and are never clean. Wherever the spot is, they include every walk that passed within half a radius of the incident, in that build or a newer one, if it's among the three newest that were played there. They include none that stayed more than a radius above or below it, or more than three radii from it. Between those bounds the estimate can be off, by where the grid's lines fall:

- A route counts in full or not at all. One that's a radius to the side counts for about 9 spots in 10, and one that's two radii to the side for 1 in 6. Above or below, the chance falls evenly from half a radius to a whole one.
- Routes that are scattered evenly over the spot's floor give about 1.6 times the true number, or from 1.25 to 1.8 times if they're parallel. Such a spot's rate is too low, and it needs more clean crossings.
- A player that comes back without a spawn is on the same crossing if it stayed within one and a half radii, and on a new one if it went over three along x or y. Between those, a patrol may count once or at every pass.

The walk that ended in the incident is taken out of the estimate. If the incident is reported from well past the place, or after a respawn, that can leave it one too high or too low. The walks of other players that are stuck there, and have yet to say so, stay in it.
