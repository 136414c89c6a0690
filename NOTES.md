# Notes

## Rules that must always hold
1. A spot is called fixed only after enough clean crossings in a build that's newer than every build in which it had an incident. The newer builds together must have enough for both rates, its newest bad build's and the pooled one, to have given three incidents, and `--min-replays` of them must be replays of its approach.
2. A crossing isn't clean unless we saw all of it, and the player had no trouble during it or just after.
3. One player stuck in one place for an hour counts as one incident, however it jumps about, and also at the bottom of a hole. A trapped player counts once on each floor, however often it climbs between them, for up to four floors. One that runs off has got away five seconds later and over two radii to the side, even if it makes ordinary jumps. Once it has got away, its next incident is a new one, except that it can't fall at the same place again until it has come back up or been spawned.
4. Floors that are further apart than the clustering radius share no incidents. Nor do they share crossings, except where a player jumps to within the radius of a spot above it, or at a spot that begins between them, within a radius of both. Walks on both cross that spot until an incident on one of them joins it, and it keeps those crossings.
5. A report that was acknowledged counts exactly once, even if datagrams are lost, repeated or reordered, or the server crashes.
6. A spot keeps its number and its history from one build to the next. None of its counts ever goes down.
7. A square of ground is listed as untested exactly when nobody has been seen there.
8. A spot's rate, and so what it needs to be fixed, doesn't hang on which side of some line its first incident fell. docs/rules.md has the bounds on its earlier crossings.
9. Giving a job never takes a spot's `booked` above its `wanted`, however many players ask at once.
10. Asking for jobs changes no spot's counts or status.
11. A spot is never closed while it has an incident in the build that it was closed as of, or in a newer one.
12. A `CLOSE` or `REOPEN` that got `OK 0` survives a crash.
13. The final leg of an approach is the way that the player came in, whether it then jumped on the spot or fell and reported that in time. docs/limits.md has the cases that the reports can't settle.

## Other rules
- A player that falls, and later reports `stuck` at the bottom, counts once on each floor, however long it repeats both.
- A spot's center is its first incident. A later one, of any kind, joins the nearest spot that can take it, or the older of two that are as near. Spots never merge.
- A player with incidents on several floors has got away only when it's over two radii from all that are remembered. Its jumps, its time on the next floor and whether it's carried off are measured from the one on whose floor it last was. A fifth floor pushes out the one that it left longest ago.
- A spawn over two radii away, or a new build, ends a player's trouble at once. So does a restart that far away, unless the player had already been seen to fall or be carried over two radii. Then, as after a restart in the same place, its five quiet seconds begin again.
- A gap of over two seconds, or a restart, begins a player's five seconds on the next floor again. A restart isn't a spawn. After a spawn there, its next incident is new at once, unless it has left that floor.
- A player that's down a hole gets away like any other, and then crosses spots and tests squares down there. A repeat of its fall puts it back in trouble, or keeps up the trouble that it's in, and the crossings that it had under way aren't counted. Only the last four falls that it hasn't come back up from are remembered, and a new build forgets them.
- A player in trouble crosses nothing and tests nothing, apart from the places where its incidents were counted. The stride that ends its trouble counts as travel, but begins no clean crossing. The stride to a new incident crosses spots, never cleanly, but tests only the square where it ends.
- A player that comes back to a spot within five seconds is still on the same crossing. The five seconds run from its last report within two radii, or from the end of the stride that left the spot if that's later.
- The grid from which earlier crossings are estimated keeps the three newest builds in each of its parts. Traffic in the first saved format still counts, but only in the cells that a path entered, so it can miss a route that's close to an incident.
- Spots are ranked by incidents / (crossings + 10), and then by number, so that one unlucky crossing doesn't top the list.
- A spot's status is worked out when it's asked for, so a new `--min-clean` or `--min-replays`, or late reports from its bad build, can change it.
- An approach is up to 32 waypoints since the last spawn, at least half a radius and 250 ms apart. A spot keeps the longest from the newest build that has any.
- An approach leaves out jumps on the spot: steps that the player went straight up to and came straight down from, by over a quarter of a radius and with under half a radius to the side. If it took off between two reports, the slope that it was on tells a jump from the top of a drop.
- The approach to a fall has the way up to where the fall began, and nothing from after it. The fall is put after the last step, or in a stride of the last five seconds, whichever its point fits best: with the least detour, and the least to the side of that stride or above it. It's never put before a stride that heads for that point and ends at its height or higher. A way that has only gone down is searched further back.
- A stride from before a crossing can't make it a replay. A crossing's strides run from the one that enters the spot to the one that shows it to be clean. This matters only if the approach's incident is over half a radius from the spot's center, so that a stride can pass it outside the spot.
- A stride that goes nowhere has no direction, so it can't follow a final leg.
- A replay counts, and comes off a job, when its crossing becomes clean, even if it began before the job was given.
- If a shutdown stops waiting for a `JOB`, `CLOSE` or `REOPEN` to be saved, the connection closes with no reply, since it may yet be.
- A job's deadline is set when it's given, so a new `--job-seconds` applies only to later jobs.
- A job stays until it's done, lapses or its player asks again, even if its spot is fixed, closed, blocked or no longer due. So other players' walks can leave `booked` above `wanted`, and `misses` can pass three.
- Closing a spot changes neither its counts nor its status, and its crossings go on being counted. So `FIXED` lists a closed spot just when it has earned that, and a fixed spot can be closed.
- An incident that reopens a spot ends its closure for good. The spot is then judged by its counts, like any other.
- Untested areas are made of squares about twelve radii wide (24 m by default), cut to the region asked for. One visit anywhere in a square tests it, and visits less than a radius apart in height may be taken together.
- Builds are on one line of development, and a server holds one world. Branches and separate worlds each need their own server.
- Spots, their histories, misses and players' names are kept forever.
- A datagram that doesn't begin with `REPORT ` gets no reply. A designer's connection closes after 30 idle minutes.
