# What's proved, in detail
The rules are numbered as in [NOTES.md](../NOTES.md). The proofs trust the store. They also rest on these, which are only tested:

- Nothing panics.
- Datagrams and commands are read correctly, and replies say what was worked out.
- A change is on disk before its reply is sent, and survives a crash or a power failure.
- A player's trouble, its falls, its descent and the crossings that it has under way are remembered from one datagram to the next. Rules 2 and 3 depend on that.

**1. Fixes**
- Given a spot's counts, it's called fixed exactly as [the rule](rules.md#fixes) says, with both rates and the replays. So it's never fixed without enough clean crossings and replays in builds that are newer than all its incidents. `clean_since` is the sum over just those builds, and a spot is open exactly when they have no clean crossing.
- `FIXED` ranks just the fixed spots, and `WORST` all the others that aren't closed. Each is there once, in order of incidents / (crossings + 10), as a 64-bit float, and then of number. The answer names the first `count` of them.
- `needs` is the fewest more replays that would meet the rule.
- Which crossings go into a spot's counts, and so its rates, is only tested, apart from what rule 2 says.

**2. Clean crossings**
- A path is unknown exactly after over two seconds or ten radii, or at over 360 km/h.
- No clean crossing is counted at such a gap, an incident, a spawn or the start of a run, or on a stride that begins or ends in trouble. Those under way then are never counted as clean.
- A crossing is counted as clean only once the player is over two radii away, and at least five seconds after it was last noted nearer. It adds one to that spot's count in the player's build, and to no other.
- A crossing that a spawn cuts short is counted only if the player was at most a radius below the spot's center.
- A replay is only ever counted along with a clean crossing, which adds at most one.
- That every clean crossing is found and counted, which of them are replays, and that a fall which is reported late isn't one, are only tested.

**3. One incident**
- A player in trouble adds no incident while it stays within two radii of where that began, however long it jumps about, if it's always back within a radius of that height in under five seconds and isn't spawned beyond that. An hour of jumps of over two radii, or with restarts in mid-jump, is only tested.
- Nor does it add one while it falls, or travels on and reports trouble at gaps of under five seconds, unless it's spawned on another floor or over two radii away. That holds through a restart only if the player had already been seen in trouble over two radii away.
- A trapped player counts once on each of up to four floors: nothing is counted within two radii, and one radius in height, of an incident that it has had. That holds through its restarts in the same build. It lasts until the player is over two radii from all of those incidents, and has a new one there or its trouble ends. Which floor a fifth pushes out is only tested.
- Its trouble ends once it's over two radii to the side of all its incidents, and has gone five seconds without an incident, falling, a spawn or a restart. A spawn over two radii from all of them ends it at once. So a player that walks off from its first incident never loses its next, if that's five seconds later and that far to the side, and it never drops at five meters a second. Nor does one that jumps as it goes, if it stays within 3 m of ground that drops by four meters a second at most. Hops on steeper ground are only tested.
- Only losing height at five meters a second or more is ever falling. That a real fall is always recognized as one is only tested.
- A fall that a player had while it was fine isn't counted again within a radius of there, whatever it reports and whenever it restarts, while it stays over half a radius below, isn't spawned and has no fall elsewhere. Several falls at once, and counting again once it's back up, are only tested.
- A player that was fine always has its incident recognized, unless it's a `fell` within a radius of one that's remembered. With the same exception, so does one that was spawned on the next floor and has stayed there, or has been reporting from there and quiet for five seconds without falling, unless it has already been counted there.
- Each incident that's recognized adds one to one spot's count, in the player's build.

**4. Floors**
- An incident goes to a spot whose center is within the radius of it, and a spot's incidents are within the radius of each other in height. That's also checked each time that an incident joins a spot.
- A crossing begins only on a stride from outside the spot, and never on one that stays over a radius above or below any of the spot's incidents so far.
- Finding the nearest spot, and just which paths on its floor enter it, are only tested.

**5. Counting once**
- A datagram that's repeated, early or refused changes nothing. Once one has been acknowledged, a copy changes nothing, whatever has arrived in between.
- Unless it's `malformed` or `unsaved`, a datagram is refused just when its run is `stale`, its `build` is wrong, or it's the next and its `time` goes back. Otherwise the next one is taken, each of its reports is handled once and in order, and the number to acknowledge is the one that's saved.
- It's only tested that a datagram, a `CLOSE` or a `REOPEN` survives a crash.

**6. History**
- No change to the store moves or removes a spot, lowers any of its counts in any build, sets a player's run back, or alters the radius once reports have arrived. These are also checked on every change as the server runs.

**7. Untested areas**
- A visit is recorded in just one square, whose heights and newest build grow just enough to include it. No change forgets one, which is also checked as the server runs.
- Which points a path visits, which square and floor a point is in, and turning the other squares into areas, are only tested.

**8. Earlier crossings**
- Wherever the grid's lines fall, a point of a walk is taken to be near any incident within half a radius of it. It's never taken to be near one that's over a radius above or below it, or over three radii away.
- Finding the points along a path, counting each walk once, and giving a new spot the walks of just its own build and newer ones, are only tested.

**9. Jobs**
- Given a spot's counts, it has a `wanted` exactly when it's due, and that's the fewest more replays in that build that would meet the rule for a fix. Its `booked` is the walks left in all of that build's jobs for it that haven't lapsed.
- If asking for a job raises any spot's `booked`, in any build, that stays within its `wanted`. The job that's chosen is for a spot that's due, and has `wanted` less `booked` walks, up to ten.
- Asking changes nothing but jobs and misses, and so no spot's counts or status.
- It's only tested that a job which is handed out is booked, and that players who ask at once are served in turn. So it isn't proved that two players never get the same walks.
- That a job is given when there is one, which spot it's for, taking walks off it, its deadline, misses, and which spots `RETESTS` lists are also only tested.

**10. Closed spots**
- No spot is ever closed while it has an incident in the build that it was closed as of, or in a newer one. That means one that was counted, so a report that's taken for part of the player's earlier trouble reopens nothing.
- A datagram never closes a spot or changes the build that it's closed as of, and reopens it only if it then has such an incident.
- A closed spot isn't in the ranking for `WORST`, isn't due in any build, and is given in no new job.
- Unless its arguments are bad or saving fails, `CLOSE` is carried out exactly when the spot exists and the build is newer than all its incidents, and `REOPEN` exactly when the spot exists. They close it as of that build or reopen it, and change no other spot's history, no count and no job. One that gets `ERR missing` or `ERR build` changes nothing.
- Which spots `CLOSED` lists is only tested.

The rest is only tested, including approaches (rule 11) and the crossings on the stride to an incident. Clustering, clean crossings and replays are compared with the plain model in src/model.tests, on random runs, and jobs and closing with one in src/retests.tests.
