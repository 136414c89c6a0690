# Notes

## Rules that must always hold
1. A spot is called fixed only after enough clean crossings in a build that's newer than every build in which it had an incident. The newer builds together must have enough for both rates, its newest bad build's and the pooled one, to have given three incidents, and `--min-replays` of them must be replays of its approach.
2. A crossing isn't clean unless we saw all of it, and the player had no trouble during it or just after.
3. One player stuck in one place for an hour counts as one incident, however it jumps about, and also at the bottom of a hole. A trapped player counts once on each floor, however often it climbs between them, for up to four floors. One that runs off has got away five seconds later and over two radii to the side, even if it makes ordinary jumps. Once it has got away, its next incident is a new one, except that it can't fall at the same place again until it has come back up or been spawned.
4. Floors that are further apart than the clustering radius share no incidents. Nor do they share crossings, except where a player jumps to within the radius of a spot above it, or at a spot that begins between them, within a radius of both. Walks on both cross that spot until an incident on one of them joins it, and it keeps those crossings.
5. A report that was acknowledged counts exactly once, even if datagrams are lost, repeated or reordered, or the server crashes. A `CLOSE` or `REOPEN` that got `OK 0` survives a crash too.
6. A spot keeps its number and its history from one build to the next. None of its counts ever goes down.
7. A square of ground is listed as untested exactly when nobody has been seen there.
8. A spot's rate, and so what it needs to be fixed, doesn't hang on which side of some line its first incident fell. docs/rules.md has the bounds on its earlier crossings.
9. Asking for a job never takes a spot's `booked` above its `wanted`, however many players ask at once, and changes no spot's counts or status.
10. A spot is never closed while it has an incident in the build that it was closed as of, or in a newer one.
11. The final leg of an approach is the way that the player came in, whether it then jumped on the spot or fell and reported that in time. docs/limits.md has the cases that the reports can't settle.

## Other rules
These are the ones that SPEC.md, README.md and docs/ don't give.

### Spots
- A spot's center is its first incident. A later one, of any kind, joins the nearest spot that can take it, or the older of two that are as near. Spots never merge.
- A spot's status is worked out when it's asked for, so a new `--min-clean` or `--min-replays`, or late reports from its bad build, can change it.

### Trouble
- A player that falls, and later reports `stuck` at the bottom, counts once on each floor, however long it repeats both.
- With incidents on several floors, a player's jumps, its time on the next floor and whether it's carried off are measured from the one on whose floor it last was. A fifth floor pushes out the one that it left longest ago.
- A gap of over two seconds begins a player's five seconds on the next floor again. After a spawn there, its next incident is new at once, unless it has left that floor.
- A restart isn't a spawn. One that's over two radii away ends a player's trouble at once, unless the player had already been seen to fall or be carried that far. Any other begins its five quiet seconds, and its five on the next floor, again. A new build ends its trouble and forgets its falls.
- A player that's down a hole gets away like any other, and then crosses spots and tests squares down there. A repeat of its fall puts it back in trouble, or keeps up the trouble that it's in. Only the last four falls that it hasn't come back up from are remembered.

### Crossings and replays
- A player in trouble crosses nothing, even on a trapped player's stride to its next incident, and tests only the squares where its incidents were counted. The stride that ends its trouble counts as travel, but begins no clean crossing. The stride to a new incident tests only the square where it ends.
- A player that comes back to a spot within five seconds is still on the same crossing. The five seconds run from its last report within two radii, or from the end of the stride that left the spot if that's later.
- Only a crossing's own strides can make it a replay, from the one that enters the spot to the one that shows it to be clean. A stride that goes nowhere can't follow a final leg. A replay counts, and comes off a job, when its crossing becomes clean, even if that began before the job was given.
- Traffic in the first saved format still counts toward earlier crossings, but only in the cells that a path entered, so it can miss a route that's close to an incident.

### Approaches
- An approach is up to 32 waypoints since the last spawn, at least half a radius and 250 ms apart. A spot keeps the longest from the newest build that has any.
- A jump on the spot is a step that the player went straight up to and came straight down from, by over a quarter of a radius and with under half a radius to the side.
- A fall is put after the last step, or in a stride of the last five seconds, whichever its point fits best: with the least detour, and the least to the side of that stride or above it. It's never put before a stride that heads for that point and ends at its height or higher. A way that has only gone down is searched further back.

### Jobs
- A job's deadline is set when it's given, so a new `--job-seconds` applies only to later jobs. It stays until it's done, lapses or its player asks again, even if its spot is fixed, blocked or no longer due. So other players' walks can leave `booked` above `wanted`, and `misses` can pass three.

### The server
- Untested areas are made of squares about twelve radii wide (24 m by default), cut to the region asked for. One visit anywhere in a square tests it, and visits less than a radius apart in height may be taken together.
- Builds are on one line of development, and a server holds one world. Branches and separate worlds each need their own server.
- Spots, their histories, misses and players' names are kept forever.
- If a shutdown stops waiting for a `JOB`, `CLOSE` or `REOPEN` to be saved, the connection closes with no reply, since it may yet be.
