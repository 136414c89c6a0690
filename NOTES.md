# Notes

## Open questions about the spec
- **What of a jump that's higher than two radii?** The rule for the next floor stops at two radii, but a player that jumps is to be one incident however it does so. So we use that rule at any height straight above or below the trouble, with one exception. If the player hasn't yet been seen to jump, and isn't falling or being carried, an incident or a restart over two radii up or down is taken to be on another floor without the five seconds there, since the reports can't tell which it is.
- **What if the first incident is reported in mid-air?** Then the ground may be more than a radius below it, and is taken for another floor. A player that rests there for five seconds and says `stuck` again has a second incident, and no walk on the ground can fix the spot in the air.
- **What if a spot begins between two floors?** If its first incident is on the stairs, within a radius of both, then walks on both floors cross it until an incident on one of them joins it. We keep the crossings that the other floor has given by then, since no count is ever taken back. So walks on the wrong floor alone can have it called fixed. An incident that's reported in mid-jump can do the same.
- **Should a second mishap count if it comes within five seconds of the first?** We take it for part of the first, for as long as it's repeated. So a player that reports `other`, runs 20 m in four seconds and is stuck there for an hour adds nothing there, and that spot can be called fixed. Counting it would give a player that's carried along, and then comes to rest, a second incident.
- **What of the seconds before a fall is reported?** The way down counts as travel, so it marks a cave below as tested. If the player is respawned before it reports the fall, the approach shows where it was respawned. Putting those right means holding all travel back for five seconds, or having players report a fall before its positions and its respawn.
- **How is a spot closed if nobody can enter it?** One at a spawn point that players only leave, or one that has been walled off, stays in `WORST` for good. Designers would need a command to close it.
- **Is a slow sink a fall?** Under five meters a second it isn't. A player that sinks through the ground at 3 m/s, and says `fell` every ten seconds, makes 360 spots an hour.
- **Can a wrong build number be taken back?** Not now. Twenty clean crossings that name build 420 for 42 keep a spot fixed despite incidents in build 42, and their squares stay tested. Three such numbers in one place push out the real builds' earlier crossings.

## Rules that must always hold
1. A spot is called fixed only after enough clean crossings in a build that's newer than every build in which it had an incident. The newer builds together must have enough for both rates, its newest bad build's and the pooled one, to have given three incidents.
2. A crossing isn't clean unless we saw all of it, and the player had no trouble during it or just after.
3. One player stuck in one place for an hour counts as one incident, however it jumps about. A trapped player counts once on each floor, however often it climbs between them, for up to four floors. Once it has got away, its next incident is a new one.
4. Floors that are further apart than the clustering radius share neither incidents nor crossings.
5. A report that was acknowledged counts exactly once, even if datagrams are lost, repeated or reordered, or the server crashes.
6. A spot keeps its number and its history from one build to the next. None of its counts ever goes down.
7. A square of ground is listed as untested exactly when nobody has been seen there.
8. A spot's rate, and so what it needs to be fixed, doesn't hang on which side of some line its first incident fell. README.md has the bounds on its earlier crossings.

## Other rules
- A spot's center is its first incident. A later one, of any kind, joins the nearest spot that can take it, or the older of two that are as near. Spots never merge.
- A player with incidents on several floors has got away only when it's over two radii from all that are remembered. Its jumps, its time on the next floor and whether it's carried off are measured from the one on whose floor it last was. A fifth floor pushes out the one that it left longest ago.
- A spawn over two radii away, or a new build, ends a player's trouble at once. So does a restart that far away, unless the player had already been seen to fall or be carried over two radii. Then, as after a restart in the same place, its five quiet seconds begin again.
- A second mishap within five seconds of the first is taken for part of it, unless the player was spawned elsewhere in between.
- A gap of over two seconds, or a restart, begins a player's five seconds on the next floor again. A restart isn't a spawn. After a spawn there, its next incident is new at once, unless it has left that floor.
- A player in trouble crosses nothing and tests nothing, apart from the places where its incidents were counted. The stride that ends its trouble counts as travel, but begins no clean crossing.
- A player that comes back to a spot within five seconds is still on the same crossing. The five seconds run from its last report within two radii, or from the end of the stride that left the spot if that's later.
- The grid from which earlier crossings are estimated keeps the three newest builds in each of its parts. Traffic in the first saved format still counts, but only in the cells that a path entered, so it can miss a route that's close to an incident.
- Spots are ranked by incidents / (crossings + 10), and then by number, so that one unlucky crossing doesn't top the list.
- A spot's status is worked out when it's asked for, so a new `--min-clean`, or late reports from its bad build, can change it.
- An approach is up to 32 waypoints since the last spawn, at least half a radius and 250 ms apart. That to a fall leaves out the way down, and any walk on a lower floor after it. A spot keeps the longest from the newest build that has any.
- Untested areas are made of squares about twelve radii wide (24 m by default), cut to the region asked for. One visit anywhere in a square tests it, and visits less than a radius apart in height may be taken together.
- Builds are on one line of development, and a server holds one world. Branches and separate worlds each need their own server.
- Spots, their histories and players' names are kept forever.
- A datagram that doesn't begin with `REPORT ` gets no reply. A designer's connection closes after 30 idle minutes.
