# Open World Trouble Spots
A server that collects positions and incidents from automated playtesters, clusters the places where they get stuck or fall, and checks whether later builds have fixed them. Players send to it over UDP, and level designers query it over TCP, where players also ask for spots to retest.

## Running it
    stet build
    tmp/main --players 127.0.0.1:7700 --designers 127.0.0.1:7700

| Option | Default | |
|-|-|-|
| `--data DIR` | `data` | Where everything is saved. |
| `--radius CM` | 200 | The clustering radius, from 10 to 10,000. Keep it under the height of a floor. It's saved, and can't change once reports have arrived. |
| `--min-clean N` | 20 | The fewest clean crossings in one newer build that can show a fix. |
| `--min-replays N` | 5 | The fewest replays in all newer builds together that can show a fix, from 0 to 1,000,000. |
| `--job-seconds N` | 900 | How long a job lasts, from 1 to 86,400. |

There's no sign-in, so listen only on a network that you trust.

Data from before replays were counted still loads, but its crossings aren't replays, so its fixed spots go back to `checking`. An earlier release can refuse data that this one has written, as it does once a spot has been closed, so back up first.

In bash, be a player that falls through the ground, and then a designer:

    cat > /dev/udp/127.0.0.1/7700 <<END
    REPORT ann 41 1 1
    0 spawn -900 0 0
    1000 at -450 0 0
    2000 fell 0 0 0
    END
    sleep 1
    exec 3<> /dev/tcp/127.0.0.1/7700; echo "SPOT 1" >&3; head -7 <&3

That prints:

    OK 6
    spot 1 open fell at=0,0,0 build=41 incidents=1 crossings=1 rate=100.00% clean_since=0 needs=20
    approach fell build=41 player=ann
    step -2000ms -900,0,0
    step -1000ms -450,0,0
    step 0ms 0,0,0
    build 41 incidents=1 crossings=1 clean=0

## What players send
A datagram is `REPORT player build run number`, followed by one or more lines of `time event x y z`.

- **player** is a name of up to 64 printable ASCII characters, which no other running player has.
- **build** is a whole number, and a larger one is newer.
- **run** is positive, and larger each time that the player starts or changes build. Its start time will do.
- **number** counts the run's datagrams from 1.
- **time** is in milliseconds, and never goes back within a run.
- **event** is `at` for a position, `spawn` for a spawn or a teleport (also when it begins a run), or an incident: `stuck`, `fell` or `other`. Report a fall within five seconds, at the point where it began, and if possible before the respawn. Repeating an incident does no harm while the player stays on that floor and within two radii of it. One that's carried further, however slowly, has to repeat it at gaps of under five seconds, or it has a new incident every two radii. A `fell` can be repeated at any pace, with the point where it began, until the player has come back up or been spawned.
- **x y z** are whole centimeters within 1,000 km of the origin, and z is up.

Send a position at least every two seconds and every ten radii. Across a longer gap, or at over 360 km/h, the path is unknown and crosses nothing.

| Reply | Meaning |
|-|-|
| `ACK run n` | The run's first n datagrams are on disk. Datagrams are taken only in order, so keep sending the later ones until they're acknowledged. A player that gives up on one has to begin a new run. |
| `ERR run number unsaved` | The disk or memory is full or failing. Send it again later. |
| `ERR run number reason` | None of it was taken. It's `malformed`, its run is `stale`, its `build` isn't the run's, or its `time` went back. |
| `ERR header` | Its first line can't be read. |

The class Player in test/night.py is a whole client.

## What designers ask
A query is one line. The reply is `OK n` and then n lines, or `ERR` and one of `args`, `missing`, `build`, `unsaved`, `busy` or `unknown`. The last two close the connection.

| Query | Lists |
|-|-|
| `WORST [count]` | The spots that are neither fixed nor closed, worst first. The count is 20 by default. |
| `FIXED [count]` | The spots that are fixed, closed or not. |
| `SPOT id` | One spot, an approach that triggered it, and its counts in each build. If it's closed, its line from `CLOSED` comes last. |
| `UNTESTED x,y,z x,y,z [build]` | The rectangles between two corners where nobody has been, largest first. With a build, only visits in that build or a newer one count. Give one floor's heights to ask about that floor. |
| `RETESTS build [count]` | The spots that are due in a build, in `WORST`'s order and 20 by default. See [Retesting](#retesting). |
| `CLOSED` | All the closed spots, by number, as in `closed 1 build=2`. See [Closing a spot](#closing-a-spot). |

In a spot's line, `build` is the newest build with an incident, and `incidents`, `crossings` and `rate` are from that build. `clean_since` counts the clean crossings in newer builds, and `needs` is the fewest more that could show a fix. A spot is `open` until it has any, then `checking`, and then `fixed`.

An **incident** puts a player in trouble until it's over two radii from there, and has gone five seconds without an incident or falling, or is spawned that far away. Within two radii, an incident that's more than a radius above or below is new only if the player was spawned on that floor, or has been reporting from there for five seconds on end and has had those five quiet seconds. So a stuck player that jumps is one incident.

A **trapped player** counts once on each floor. An incident on the next floor doesn't end its trouble, and it then has to get away from both. Until it does, an incident within two radii, and one radius in height, of one that was counted is that one again, even if the player or the server has restarted. Only its last four floors are remembered.

A **player in a hole** can't fall at the same place again. A `fell` within a radius of one that it has had is that one again, even after a restart, until it's spawned or has come back up. It has come back up once it reports from no more than half a radius below that fall, anywhere, and that fall's trouble is over.

**Falling** is losing height at five meters a second or more, from one report to the next, by more than a jump would. That's once the player has kept it up for over three seconds, or has got over 3 m ahead of that speed. A `fell` counts as those 3 m. Falling keeps an incident going, but never begins one. A player that goes downhill more slowly, or makes ordinary jumps, gets away like any other.

A **clean crossing** is a path that enters a spot from outside, after which the player stays over two radii from its center for five seconds, all with no incident, spawn or gap.

An **approach** is the way that a player came, up to its incident or to where its fall began. It leaves out jumps on the spot, and keeps a climb. Its **final leg** runs from its last step that's over half a radius from its incident to the next step. A **replay** is a clean crossing with a stride that passes within half a radius of that incident, at 45 degrees or less to the final leg, in three dimensions. Without a final leg, any direction will do. Any player can make one, with or without a job. A crossing is at most one replay, judged by the approach that the spot has at that stride, and it stays counted.

A spot is **fixed** when one newer build has `--min-clean` clean crossings, and all newer builds together have `--min-replays` replays, and enough clean crossings for each of two rates to have given three incidents. One is the `rate` in its line. The other is its **pooled rate**: its incidents over its crossings in every build from the oldest with an incident to the newest, including those between that had none. A build from before the one that found the spot has no earlier crossings to add. So a bug that struck one crossing in 100 takes 300. A rare bug can still look fixed by luck, and an incident in a later build reopens it.

A spot's **crossings** are its incidents, its clean crossings, and those that were cut short by a spawn or by an incident at another spot. The stride to that incident counts like any other, unless it's a fall that had begun before the player's last position. A crossing that a gap, a restart or a repeated fall broke off isn't counted, nor is one whose player was respawned from over a radius below the spot, since it may have been a fall.

A spot's **crossings before its first incident** are estimated from a grid, and are never clean. Wherever the spot is, they include every walk that passed within half a radius of the incident, in that build or a newer one, if it's among the three newest that were played there. They include none that stayed more than a radius above or below it, or more than three radii from it. Between those bounds the estimate can be off, by where the grid's lines fall:

- A route counts in full or not at all. One that's a radius to the side counts for about 9 spots in 10, and one that's two radii to the side for 1 in 6. Above or below, the chance falls evenly from half a radius to a whole one.
- Routes that are scattered evenly over the spot's floor give about 1.6 times the true number, or from 1.25 to 1.8 times if they're parallel. Such a spot's rate is too low, and it needs more clean crossings.
- A player that comes back without a spawn is on the same crossing if it stayed within one and a half radii, and on a new one if it went over three along x or y. Between those, a patrol may count once or at every pass.

The walk that ended in the incident is taken out of the estimate. If the incident is reported from well past the place, or after a respawn, that can leave it one too high or too low. The walks of other players that are stuck there, and have yet to say so, stay in it.

## Closing a spot
A spot that has been walled off can't be crossed, so it's never fixed. A designer can say that it's dealt with.

| Command | |
|-|-|
| `CLOSE id build` | Closes the spot as of that build, such as the first with the wall. Closing it again replaces the build. |
| `REOPEN id` | Reopens it, and does nothing to a spot that isn't closed. |

`WORST`, `RETESTS` and `JOB` leave a closed spot out, whichever build they're asked about. Jobs that were already given carry on. Closing isn't fixing: the spot keeps its status, and its crossings are still counted.

An incident there in that build or a newer one reopens it. A late one from an older build is counted, and leaves it closed.

Both commands reply `OK 0` once they're saved. Otherwise nothing changes, the connection stays open, and the reply is the first of these that applies:

| Reply | Meaning |
|-|-|
| `ERR args` | The arguments are bad. |
| `ERR missing` | There's no such spot. |
| `ERR build` | `CLOSE` names a build that isn't newer than all the spot's incidents. |
| `ERR unsaved` | Saving failed. Try again later. |

If no reply comes, the command may have been saved, and `CLOSED` will show whether it was.

## Retesting
Roaming seldom comes back the way that a bug struck, so players ask to be sent there. A spot is **due** in a build if it's neither fixed nor closed, and all its incidents are in older builds. `RETESTS` has a line for each:

    retest 1 ready wanted=17 booked=10 replays=3 misses=0

The third word is `no-approach` without a final leg, or else `blocked` or `ready`. `wanted` is the fewest more replays in that build that would fix it, and `booked` is the walks left in that build's jobs for it. `replays` is over all its newer builds, and `misses` is for this one.

`JOB player build`, on the designers' port, first ends any job that the player has. It then takes the first spot in that list that's `ready`, has `wanted` above `booked`, and hasn't been missed by this player in that build. The job has `wanted` less `booked` walks, and at most 10. With no such spot, the reply is `OK 0`.

- Each replay of that spot by that player in that build takes one walk off the job, which ends at zero.
- A job lapses `--job-seconds` after it was given, by the server's clock.
- A job that its player ends by asking again, with no replay made, is a **miss**. A lapse isn't. Three misses **block** the spot in that job's build.
- Jobs and misses are saved before the reply. After `ERR unsaved` nothing has changed, so ask again later. If no reply comes, the job may have been given, and asking again before it lapses is then a miss.

To carry out a job, a player does this for each walk, and reports as usual, under the same name and build:

1. `spawn` at the first step. If that's within a radius of the spot's center, begin further back, since a crossing has to enter from outside.
2. Walk the steps, at any pace that leaves no gap, and pass the last one in the final leg's direction. If the bug strikes, report it and drop the job.
3. **Walk on until the crossing is clean,** which takes five seconds at over two radii from the spot's center. Over three radii from the last step is always far enough. A `spawn` any sooner cuts the crossing short, and it's no replay.

After the last walk, **wait until every datagram has been acknowledged before asking again.** Otherwise `JOB` can overtake them, and count a miss or hand out the same walks again.

To go on from the example at the top, ask for a job in build 42, make its first walk, and wait for the `ACK`:

    echo "JOB bo 42" >&3; head -5 <&3
    exec 4<> /dev/udp/127.0.0.1/7700
    cat >&4 <<END
    REPORT bo 42 1 1
    0 spawn -900 0 0
    1000 at -450 0 0
    2000 at 0 0 0
    3000 at 450 0 0
    5000 at 1350 0 0
    7000 at 2250 0 0
    8000 at 2700 0 0
    END
    head -1 <&4
    echo "RETESTS 42" >&3; head -2 <&3

That prints:

    OK 4
    job 1 walks=10
    step -2000ms -900,0,0
    step -1000ms -450,0,0
    step 0ms 0,0,0
    ACK 1 1
    OK 1
    retest 1 ready wanted=19 booked=9 replays=1 misses=0

In test/night.py, job_events turns a reply into a whole job's reports.

## Limits
The reports can't settle many of these. [What designers ask](#what-designers-ask) and [Retesting](#retesting) hold only within them.

| Case | What happens | What to do |
|-|-|-|
| A very high jump | Until the player has been seen to jump, an incident or a restart over two radii above or below its trouble is taken for another floor, so it can count twice. | Report incidents, and begin runs, on the ground. |
| A first incident in mid-air | Ground that's over a radius below is another floor. The player can count again there, and no walk on it can fix the spot in the air. A lower jump that hasn't come down is taken for a climb, so the final leg can point up. | Land first, or report the point on the ground. |
| A second mishap within five seconds | It's part of the first for as long as it's repeated at gaps of under five seconds, so its own spot can be called fixed, or stay closed. | Wait five quiet seconds before reporting it. A `spawn` there first also works, but can cost the spot its approach. |
| A slow sink | Under five meters a second isn't falling, so each `fell` after five quiet seconds and two radii is a new incident. | Repeat `fell` at gaps of under five seconds, or respawn. |
| A long jump down, or a short fall | A drop of over about 8 m is falling, even if it's a jump. A shorter one isn't, unless it follows a `fell`. On ground that itself drops by over four meters a second, a smaller jump can be falling. | Send `fell` when the player falls, and go five seconds without such a jump after an incident. |
| Coming back up from a fall | It goes by height alone. A player that lands over two radii away, and is ever within half a radius of the fall's height, counts again at each repeat. One that comes back up a steep slope, with no report from that near the top, has its second fall there taken for the first. | Stop repeating `fell` once it's acknowledged, and `spawn` after a fall. |
| Where a fall began | It's put in the stride of the last five seconds that its point fits best. A player that doubles back just before it falls can lose its last steps, and one that doubles back just after can keep a step too many. | Send `fell` before the positions on the way down, or `at` from the point where it began. |
| A climb and straight back down | It's taken for a jump, however high or slow, so the part that the player came back down is left out of the approach. | Step half a radius aside at the top. |
| A jump before the first report from a spot | Only the slope that the player came in on tells it from the top of a drop. If that slope has just changed a lot, one can be taken for the other. | Report from the ground before jumping. |
| A ledge over two radii up | A player that's quiet there, and over two radii from all of its incidents, has got away, as it would by a lift or a ladder. So one that's trapped between a floor and a single ledge 5 m up counts at each climb, with the default radius. | Stay on one floor, or respawn elsewhere. |
| A spot that begins between two floors | If it's within a radius of both, as on stairs or in mid-jump, walks on both cross it until an incident on one joins it. The wrong floor alone can have it called fixed. | Report the height of the floor that the incident belongs to. |
| A fall that's reported late, or after the respawn | The way down counts as travel, and marks a cave below as tested. It can miss a spot that the player passed just before it fell. After the respawn, the approach shows where the player was respawned, and replays have to come from that direction. | Send `fell` before the positions on the way down, and before `spawn`. |
| A spot that nobody can enter | One that's walled off, or at a spawn point that players only leave, is never fixed, and stays in `WORST` until it's closed. | Walk back through a spawn point from outside. `CLOSE` one that's behind a wall. |
| An approach that can no longer be walked | If a mend closes that way in, misses block the spot in each build. It stays in `WORST` until it has its replays or is closed, however often it's crossed from other sides. | Spawn just outside the spot, on the final leg's line, if there's room. Otherwise `CLOSE` it. |
| An incident at a spawn | If it's in a newer build, its approach replaces a good one. The spot is then `no-approach`, gets no job, and is fixed by walks from any side. | Spawn a few radii away, and walk in. |
| A fall at a spawn point | A player that's spawned there and walks off hasn't crossed it. So a rare fall has a rate of 100%, and a few walks through it fix it, with no spawn there. | Test spawning there by hand. |
| A gap just before an incident | The final leg spans it, though the path was unknown, and replays have to come from that direction. | Send positions often enough, and `spawn` for a teleport. |
| Several ways into a spot | Only one approach is kept, and only that way is retested, even if most incidents came another way. | Try the other sides by hand. |
| A replay that stops short | It only has to come within half a radius of the incident, so players that turn back a meter short can fix the spot. | Walk through the last step, or use a smaller radius. |
| An approach that's replaced during a job | Replays are judged by the new one, so a job that's carried out exactly can be a miss, and three block the spot. | Give out jobs once the older builds' reports are all in. |
| A jump under the floor above | If it comes within the radius of a spot there, it crosses that spot, and can help to fix it. | Keep the radius under a floor's height less a jump's. |
| Players that are stuck in a new spot at the same time | The walks of those that have yet to report it are earlier crossings too. So they count twice, and the rate and rank are too low: 300 of 300 shows as 50%. | Read `incidents` as well as `rate`. |
| A late incident from a build before the one that found the spot | That build enters the pooled rate without its earlier walks, so a rare bug can be called fixed too soon. | Send an older build's reports before a newer one's. |
| A spot that's found in an old build | Where three newer builds have already been played, it has no earlier crossings. Its rate is too high, and it can be called fixed too soon. | Play at most three builds at a time. |
| A spot that's closed by mistake | Nothing checks the mend, or that the build exists. One that's closed as of 420 for 42 stays hidden despite incidents in 42. | Look over `CLOSED`, and `CLOSE` it again or `REOPEN` it. |
| A wrong build number | It can't be taken back. Clean crossings that name build 420 for 42 keep a spot fixed despite incidents in 42, and their squares stay tested. After an incident that names 420, its spot can be closed only as of 421 or later. Three such numbers in one place push out the real builds' earlier crossings. | Read the number from the build itself. |

**With memory full,** `WORST` and `JOB` can have their connections reset with no reply, even after a restart, and a large datagram can go unanswered. The log says so. `SPOT` and `CLOSE` still work. Give the server more memory.

**A data folder that's moved or replaced in use** is noticed within about three seconds. What's sent before then is still acknowledged, so stop the server first.

**A failed sync** gets `ERR unsaved`, and the store takes the change back out of its journal. If the disk refuses that too, and the server then dies, the change can still turn up after a restart. A job that does so lapses like any other, and `CLOSED` shows whether a `CLOSE` or `REOPEN` did.

## What's proved
The rules are numbered as in NOTES.md. The proofs trust the store. They also rest on these, which are only tested:

- Nothing panics.
- Datagrams and commands are read correctly, and replies say what was worked out.
- A change is on disk before its reply is sent, and survives a crash or a power failure.
- A player's trouble, its falls, its descent and the crossings that it has under way are remembered from one datagram to the next. Rules 2 and 3 depend on that.

**1. Fixes**
- Given a spot's counts, it's called fixed exactly as [What designers ask](#what-designers-ask) says, with both rates and the replays. So it's never fixed without enough clean crossings and replays in builds that are newer than all its incidents. `clean_since` is the sum over just those builds, and a spot is open exactly when they have no clean crossing.
- `FIXED` ranks just the fixed spots, and `WORST` all the others that aren't closed. Each is there once, in order of incidents / (crossings + 10), as a 64-bit float, and then of number. The answer names the first `count` of them.
- `needs` is the fewest more replays that would meet the rule.
- Which crossings go into a spot's counts, and so its rates, is only tested, apart from what rule 2 says.

**2. Clean crossings**
- A path is unknown exactly after over two seconds or ten radii, or at over 360 km/h.
- No clean crossing is counted at such a gap, an incident, a spawn or the start of a run, or on a stride that begins or ends in trouble. Those under way then are never counted as clean.
- A crossing is counted as clean only once the player is over two radii away, and at least five seconds after it was last noted nearer. It adds one to that spot's count in the player's build, and to no other.
- A crossing that a spawn cuts short is counted only if the player was at most a radius below the spot's center.
- A replay is only ever counted along with a clean crossing, which adds at most one.
- That every clean crossing is found and counted, which of them are replays, and that a fall which is reported late isn't one, are only tested.

**3. One incident**
- A player in trouble adds no incident while it stays within two radii of where that began, however long it jumps about, if it's always back within a radius of that height in under five seconds and isn't spawned beyond that. An hour of jumps of over two radii, or with restarts in mid-jump, is only tested.
- Nor does it add one while it falls, or travels on and reports trouble at gaps of under five seconds, unless it's spawned on another floor or over two radii away. That holds through a restart only if the player had already been seen in trouble over two radii away.
- A trapped player counts once on each of up to four floors: nothing is counted within two radii, and one radius in height, of an incident that it has had. That holds through its restarts in the same build. It lasts until the player is over two radii from all of those incidents, and has a new one there or its trouble ends. Which floor a fifth pushes out is only tested.
- Its trouble ends once it's over two radii to the side of all its incidents, and has gone five seconds without an incident, falling, a spawn or a restart. A spawn over two radii from all of them ends it at once. So a player that walks off from its first incident never loses its next, if that's five seconds later and that far to the side, and it never drops at five meters a second. Nor does one that jumps as it goes, if it stays within 3 m of ground that drops by four meters a second at most. Hops on steeper ground are only tested.
- Only losing height at five meters a second or more is ever falling. That a real fall is always recognized as one is only tested.
- A fall that a player had while it was fine isn't counted again within a radius of there, whatever it reports and whenever it restarts, while it stays over half a radius below, isn't spawned and has no fall elsewhere. Several falls at once, and counting again once it's back up, are only tested.
- A player that was fine always has its incident recognized, unless it's a `fell` within a radius of one that's remembered. With the same exception, so does one that was spawned on the next floor and has stayed there, or has been reporting from there and quiet for five seconds without falling, unless it has already been counted there.
- Each incident that's recognized adds one to one spot's count, in the player's build.

**4. Floors**
- An incident goes to a spot whose center is within the radius of it, and a spot's incidents are within the radius of each other in height. That's also checked each time that an incident joins a spot.
- A crossing begins only on a stride from outside the spot, and never on one that stays over a radius above or below any of the spot's incidents so far.
- Finding the nearest spot, and just which paths on its floor enter it, are only tested.

**5. Counting once**
- A datagram that's repeated, early or refused changes nothing. Once one has been acknowledged, a copy changes nothing, whatever has arrived in between.
- Unless it's `malformed` or `unsaved`, a datagram is refused just when its run is `stale`, its `build` is wrong, or it's the next and its `time` goes back. Otherwise the next one is taken, each of its reports is handled once and in order, and the number to acknowledge is the one that's saved.

**6. History**
- No change to the store moves or removes a spot, lowers any of its counts in any build, sets a player's run back, or alters the radius once reports have arrived. These are also checked on every change as the server runs.

**7. Untested areas**
- A visit is recorded in just one square, whose heights and newest build grow just enough to include it. No change forgets one, which is also checked as the server runs.
- Which points a path visits, which square and floor a point is in, and turning the other squares into areas, are only tested.

**8. Earlier crossings**
- Wherever the grid's lines fall, a point of a walk is taken to be near any incident within half a radius of it. It's never taken to be near one that's over a radius above or below it, or over three radii away.
- Finding the points along a path, counting each walk once, and giving a new spot the walks of just its own build and newer ones, are only tested.

**9 and 10. Jobs**
- Given a spot's counts, it has a `wanted` exactly when it's due, and that's the fewest more replays in that build that would meet the rule for a fix. Its `booked` is the walks left in all of that build's jobs for it that haven't lapsed.
- If asking for a job raises any spot's `booked`, in any build, that stays within its `wanted`. The job that's chosen is for a spot that's due, and has `wanted` less `booked` walks, up to ten.
- Asking changes nothing but jobs and misses, and so no spot's counts or status.
- It's only tested that a job which is handed out is booked, and that players who ask at once are served in turn. So it isn't proved that two players never get the same walks.
- That a job is given when there is one, which spot it's for, taking walks off it, its deadline, misses, and which spots `RETESTS` lists are also only tested.

**11 and 12. Closed spots**
- No spot is ever closed while it has an incident in the build that it was closed as of, or in a newer one. That means one that was counted, so a report that's taken for part of the player's earlier trouble reopens nothing.
- A datagram never closes a spot or changes the build that it's closed as of, and reopens it only if it then has such an incident.
- A closed spot isn't in the ranking for `WORST`, isn't due in any build, and is given in no new job.
- Unless its arguments are bad or saving fails, `CLOSE` is carried out exactly when the spot exists and the build is newer than all its incidents, and `REOPEN` exactly when the spot exists. They close it as of that build or reopen it, and change no other spot's history, no count and no job. One that gets `ERR missing` or `ERR build` changes nothing.
- Rule 12, that they survive a crash, and which spots `CLOSED` lists are only tested.

The rest is only tested, including approaches and the crossings on the stride to an incident. Clustering, clean crossings and replays are compared with the plain model in src/model.tests, on random runs, and jobs and closing with one in src/retests.tests.

test/night.py plays 300 players through the built server, has them all ask for jobs at once, and then closes 120,000 spots. slow/full-nights.sh does so for eight hours a night. With a position each second in a world 8 km square, a night took two to two and a half minutes, with the players on the same four cores, and the server held about 140 MB after two. Each `JOB` ranks every spot, and datagrams wait for it. With 120,000 spots of ten builds each, that took 30 to 75 ms. `CLOSED` lists 120,000 spots in about 10 ms.

## How it's built
- **main** starts **intake** (UDP) and **talk** (TCP). **datagram** and **queries** are their formats.
- **ingest** applies a datagram to the **state** as one change to the store.
- A **player** is followed by **runs**, **trouble**, **stride**, **crossings** and **approach**. **descent** tells trouble whether it's falling, and **holes** which falls it hasn't come back up from.
- **spots** holds each spot's **place** and **history**, and **ranking** puts them in order.
- **replay** compares a stride with an approach. **retests** finds the spots that are due, and hands out **jobs**.
- **traffic** and **coverage** record all travel on a **grid**, whose points are in **space**.
