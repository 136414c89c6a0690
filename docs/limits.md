# Limits
The reports can't settle many of these. [The rules](rules.md) and [retesting](reference.md#retesting) hold only within them.

| Case | What happens | What to do |
|-|-|-|
| A very high jump | Until the player has been seen to jump, an incident or a restart over two radii above or below its trouble is taken for another floor, so it can count twice. | Report incidents, and begin runs, on the ground. |
| A first incident in mid-air | Ground that's over a radius below is another floor. The player can count again there, and no walk on it can fix the spot in the air. A lower jump that hasn't come down is taken for a climb, so the final leg can point up. | Land first, or report the point on the ground. |
| A second mishap within five seconds | It's part of the first for as long as it's repeated at gaps of under five seconds, so its own spot can be called fixed, or stay closed. | Wait five quiet seconds before reporting it. A `spawn` there first also works, but can cost the spot its approach. |
| A slow sink | Under five meters a second isn't falling, so each `fell` after five quiet seconds and two radii is a new incident. | Repeat `fell` at gaps of under five seconds, or respawn. |
| A long jump down, or a short fall | A drop of over about 8 m is falling, even if it's a jump. A shorter one isn't, unless it follows a `fell`. On ground that itself drops by over four meters a second, a smaller jump can be falling. | Send `fell` when the player falls, and go five seconds without such a jump after an incident. |
| Coming back up from a fall | It goes by height alone. A player that lands over two radii away, and is ever within half a radius of the fall's height, counts again at each repeat. One that comes back up a steep slope, with no report from that near the top, has its second fall there taken for the first. | Stop repeating `fell` once it's acknowledged, and `spawn` after a fall. |
| Where a fall began | It's put in the stride of the last five seconds that its point fits best. A player that doubles back just before it falls can lose its last steps, and one that doubles back just after can keep a step too many. | Send `fell` before the positions on the way down, or `at` from the point where it began. |
| A climb and straight back down | It's taken for a jump, however high or slow, so the part that the player came back down is left out of the approach. | Step half a radius aside at the top. |
| A jump before the first report from a spot | Only the slope that the player came in on tells it from the top of a drop. If that slope has just changed a lot, one can be taken for the other. | Report from the ground before jumping. |
| A ledge over two radii up | A player that's quiet there, and over two radii from all of its incidents, has got away, as it would by a lift or a ladder. So one that's trapped between a floor and a single ledge 5 m up counts at each climb, with the default radius. | Stay on one floor, or respawn elsewhere. |
| A spot that begins between two floors | If it's within a radius of both, as on stairs or in mid-jump, walks on both cross it until an incident on one joins it. The wrong floor alone can have it called fixed. | Report the height of the floor that the incident belongs to. |
| A fall that's reported late, or after the respawn | The way down counts as travel, and marks a cave below as tested. It can miss a spot that the player passed just before it fell. After the respawn, the approach shows where the player was respawned, and replays have to come from that direction. | Send `fell` before the positions on the way down, and before `spawn`. |
| A `fell` that's late or repeated | Its point can show as a step in the approach to that player's next incident, and can bend that approach's final leg. | Send `fell` before the positions on the way down, and stop repeating it once it's acknowledged. A `spawn` begins the approach afresh. |
| A spot that nobody can enter | One that's walled off, or at a spawn point that players only leave, is never fixed, and stays in `WORST` until it's closed. | Walk back through a spawn point from outside. `CLOSE` one that's behind a wall. |
| An approach that can no longer be walked | If a mend closes that way in, misses block the spot in each build. It stays in `WORST` until it has its replays or is closed, however often it's crossed from other sides. | Spawn just outside the spot, on the final leg's line, if there's room. Otherwise `CLOSE` it. |
| An incident at a spawn | If it's in a newer build, its approach replaces a good one. The spot is then `no-approach`, gets no job, and is fixed by walks from any side. | Spawn a few radii away, and walk in. |
| A fall at a spawn point | A player that's spawned there and walks off hasn't crossed it. So a rare fall has a rate of 100%, and a few walks through it fix it, with no spawn there. | Test spawning there by hand. |
| A gap just before an incident | The final leg spans it, though the path was unknown, and replays have to come from that direction. | Send positions often enough, and `spawn` for a teleport. |
| Several ways into a spot | Only one approach is kept, and only that way is retested, even if most incidents came another way. | Try the other sides by hand. |
| A replay that stops short | It only has to come within half a radius of the incident, so players that turn back a meter short can fix the spot. | Walk through the last step, or use a smaller radius. |
| An approach that's replaced during a job | Replays are judged by the new one, so a job that's carried out exactly can be a miss, and three block the spot. | Give out jobs once the older builds' reports are all in. |
| A jump under the floor above | If it comes within the radius of a spot there, it crosses that spot, and can help to fix it. | Keep the radius under a floor's height less a jump's. |
| Players that are stuck in a new spot at the same time | The walks of those that have yet to report it are earlier crossings too. So they count twice, and the rate and rank are too low: 300 of 300 shows as 50%. | Read `incidents` as well as `rate`. |
| A late incident from a build before the one that found the spot | That build enters the pooled rate without its earlier walks, so a rare bug can be called fixed too soon. | Send an older build's reports before a newer one's. |
| A spot that's found in an old build | Where three newer builds have already been played, it has no earlier crossings. Its rate is too high, and it can be called fixed too soon. | Play at most three builds at a time. |
| A spot that's closed by mistake | Nothing checks the mend, or that the build exists. One that's closed as of 420 for 42 stays hidden despite incidents in 42. | Look over `CLOSED`, and `CLOSE` it again or `REOPEN` it. |
| A wrong build number | It can't be taken back. Clean crossings that name build 420 for 42 keep a spot fixed despite incidents in 42, and their squares stay tested. After an incident that names 420, its spot can be closed only as of 421 or later. Three such numbers in one place push out the real builds' earlier crossings. | Read the number from the build itself. |

**With memory full,** `WORST` and `JOB` can have their connections reset with no reply, even after a restart, and a large datagram can go unanswered. The log says so. `SPOT` and `CLOSE` still work. Give the server more memory.

**A data folder that's moved or replaced in use** is noticed within about three seconds. What's sent before then is still acknowledged, so stop the server first.

**A failed sync** gets `ERR unsaved`, and the store takes the change back out of its journal. If the disk refuses that too, and the server then dies, the change can still turn up after a restart. A job that does so lapses like any other, and `CLOSED` shows whether a `CLOSE` or `REOPEN` did.

## Size and speed
test/night.py plays 300 players through the built server, has them all ask for jobs at once, and then closes 120,000 spots. slow/full-nights.sh does so for eight hours a night. With a position each second in a world 8 km square, a night took two to two and a half minutes, with the players on the same four cores, and the server held about 140 MB after two. Each `JOB` ranks every spot, and datagrams wait for it. With 120,000 spots of ten builds each, that took 30 to 75 ms. `CLOSED` lists 120,000 spots in about 10 ms.
