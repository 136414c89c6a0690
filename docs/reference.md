# Reference
This page has the server's options and its two protocols. [rules.md](rules.md) defines an incident, a crossing and a fix, and [limits.md](limits.md) has the cases in which they can mislead.

## Options
    tmp/main --players HOST:PORT --designers HOST:PORT

| Option | Default | |
|-|-|-|
| `--data DIR` | `data` | Where everything is saved. |
| `--radius CM` | 200 | The clustering radius, from 10 to 10,000. Keep it under the height of a floor. It's saved, and can't change once reports have arrived. |
| `--min-clean N` | 20 | The fewest clean crossings in one newer build that can show a fix. |
| `--min-replays N` | 5 | The fewest replays in all newer builds together that can show a fix, from 0 to 1,000,000. |
| `--job-seconds N` | 900 | How long a job lasts, from 1 to 86,400. |

There's no sign-in, so listen only on a network that you trust.

Data from before replays were counted still loads, but its crossings aren't replays, so its fixed spots go back to `checking`. An earlier release can refuse data that this one has written, as it does once a spot has been closed, so back up first.

The exit code is 2 for a bad option, 3 if another server is using the data, 4 if the data is damaged, and 1 for any other failure.

## What players send
A datagram is `REPORT player build run number`, followed by one or more lines of `time event x y z`.

- **player** is a name of up to 64 printable ASCII characters, which no other running player has.
- **build** is a whole number, and a larger one is newer.
- **run** is positive, and larger each time that the player starts or changes build. Its start time will do.
- **number** counts the run's datagrams from 1.
- **time** is in milliseconds, and never goes back within a run.
- **event** is `at` for a position, `spawn` for a spawn or a teleport (also when it begins a run), or an incident: `stuck`, `fell` or `other`. Report a fall within five seconds, at the point where it began, and if possible before the respawn. Repeating an incident does no harm while the player stays on that floor and within two radii of it. One that's carried further, however slowly, has to repeat it at gaps of under five seconds, or it has a new incident every two radii. A `fell` can be repeated at any pace, with the point where it began, until the player has come back up or been spawned.
- **x y z** are whole centimeters within 1,000 km of the origin, and z is up.

Send a position at least every two seconds and every ten radii. Across a longer gap, or at over 360 km/h, the path is unknown and crosses nothing.

| Reply | Meaning |
|-|-|
| `ACK run n` | The run's first n datagrams are on disk. Datagrams are taken only in order, so keep sending the later ones until they're acknowledged. A player that gives up on one has to begin a new run. |
| `ERR run number unsaved` | The disk or memory is full or failing. Send it again later. |
| `ERR run number reason` | None of it was taken. It's `malformed`, its run is `stale`, its `build` isn't the run's, or its `time` went back. |
| `ERR header` | Its first line can't be read. |

A datagram that doesn't begin with `REPORT ` gets no reply. The class Player in test/night.py is a whole client.

## What designers ask
A query is one line. The reply is `OK n` and then n lines, or `ERR` and one of `args`, `missing`, `build`, `unsaved`, `busy` or `unknown`. The last two close the connection, and so do 30 idle minutes.

A line that's empty, over 1,024 bytes or not UTF-8 gets `ERR unknown`. But one that begins with `JOB`, `CLOSE`, `REOPEN` or `CLOSED`, and has an argument that isn't UTF-8, gets `ERR args`.

| Query | Lists |
|-|-|
| `WORST [count]` | The spots that are neither fixed nor closed, worst first. The count is 20 by default. |
| `FIXED [count]` | The spots that are fixed, closed or not. |
| `SPOT id` | One spot, an approach that triggered it, and its counts in each build. If it's closed, its line from `CLOSED` comes last. |
| `UNTESTED x,y,z x,y,z [build]` | The rectangles between two corners where nobody has been, largest first. With a build, only visits in that build or a newer one count. Give one floor's heights to ask about that floor. |
| `RETESTS build [count]` | The spots that are due in a build, in `WORST`'s order and 20 by default. See [Retesting](#retesting). |
| `CLOSED` | All the closed spots, by number, as in `closed 1 build=2`. See [Closing a spot](#closing-a-spot). |

Spots are ranked by incidents / (crossings + 10), and then by number, so that one unlucky crossing doesn't top the list.

    spot 1 open fell at=0,0,0 build=41 incidents=1 crossings=1 rate=100.00% clean_since=0 needs=20

In a spot's line, `build` is the newest build with an incident, and `incidents`, `crossings` and `rate` are from that build. `clean_since` counts the clean crossings in newer builds, and `needs` is the fewest more replays that could show a fix. A spot is `open` until it has such a clean crossing, then `checking`, and then `fixed`.

## Retesting
Roaming seldom comes back the way that a bug struck, so players ask to be sent there. A spot is **due** in a build if it's neither fixed nor closed, and all its incidents are in older builds. `RETESTS` has a line for each:

    retest 1 ready wanted=17 booked=10 replays=3 misses=0

The third word is `no-approach` without a final leg, or else `blocked` or `ready`. `wanted` is the fewest more replays in that build that would fix it, and `booked` is the walks left in that build's jobs for it. `replays` is over all its newer builds, and `misses` is for this one.

`JOB player build`, on the designers' port, first ends any job that the player has. It then takes the first spot in that list that's `ready`, has `wanted` above `booked`, and hasn't been missed by this player in that build. The job has `wanted` less `booked` walks, and at most 10. With no such spot, the reply is `OK 0`.

- Each replay of that spot by that player in that build takes one walk off the job, which ends at zero.
- A job lapses `--job-seconds` after it was given, by the server's clock.
- A job that its player ends by asking again, with no replay made, is a **miss**. A lapse isn't. Three misses **block** the spot in that job's build.
- Jobs and misses are saved before the reply. After `ERR unsaved` nothing has changed, so ask again later. If no reply comes, the job may have been given, and asking again before it lapses is then a miss.

To carry out a job, a player does this for each walk, and reports as usual, under the same name and build:

1. `spawn` at the first step. If that's within a radius of the spot's center, begin further back, since a crossing has to enter from outside.
2. Walk the steps, at any pace that leaves no gap, and pass the last one in the final leg's direction. If the bug strikes, report it and drop the job.
3. **Walk on until the crossing is clean,** which takes five seconds at over two radii from the spot's center. Over three radii from the last step is always far enough. A `spawn` any sooner cuts the crossing short, and it's no replay.

After the last walk, **wait until every datagram has been acknowledged before asking again.** Otherwise `JOB` can overtake them, and count a miss or hand out the same walks again.

In test/night.py, job_events turns a reply into a whole job's reports.

## Closing a spot
A spot that has been walled off can't be crossed, so it's never fixed. A designer can say that it's dealt with.

| Command | |
|-|-|
| `CLOSE id build` | Closes the spot as of that build, such as the first with the wall. Closing it again replaces the build. |
| `REOPEN id` | Reopens it, and does nothing to a spot that isn't closed. |

`WORST`, `RETESTS` and `JOB` leave a closed spot out, whichever build they're asked about. Jobs that were already given carry on. Closing isn't fixing: the spot keeps its counts and its status, and its crossings are still counted. So `FIXED` lists a closed spot just when it has earned that, and a fixed spot can be closed.

An incident there in that build or a newer one reopens it, and it stays open until it's closed again. A late one from an older build is counted, and leaves it closed.

Both commands reply `OK 0` once they're saved. Otherwise nothing changes, the connection stays open, and the reply is the first of these that applies:

| Reply | Meaning |
|-|-|
| `ERR args` | The arguments are bad. |
| `ERR missing` | There's no such spot. |
| `ERR build` | `CLOSE` names a build that isn't newer than all the spot's incidents. |
| `ERR unsaved` | Saving failed. Try again later. |

If no reply comes, the command may have been saved, and `CLOSED` will show whether it was.
