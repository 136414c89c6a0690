# Reviews

## 2027-01-08, at f54117e
I ran the built server with the default options, unless a case says otherwise. There are three bugs, and none is in `CLOSE`, `REOPEN` or `CLOSED` themselves.

Below, a *walk* is a new player's `spawn` at -800,100,0 and then `at` x=-350, 100, 550 and so on to 3250, all a second apart. A *walk back* is the same from x=1000 to -3050. A *fall* begins a walk, and sends `fell` at 100,100,0 as its third and last report.

### Bugs
**1. A player that keeps hopping after an incident loses all its later incidents.**
- Input: build 1 has `0 fell 240100 0 0`. Send `CLOSE 1 2`. In build 2 a player sends `0 stuck 0 0 0`, and then runs off over level ground for ten minutes, with a 1.5 m hop every four seconds. That is, for i from 1 to 2400 it sends `at` at time 250·i and x=100·i, with z=150 if i mod 16 is 8, and z=0 otherwise. Then it sends `600250 fell 240100 0 0`.
- Right: the fall is counted and reopens spot 1, and the route is tested, as happens without the hops. The player is 2.4 km and ten minutes from where it was stuck, and "once it has got away, its next incident is a new one" (NOTES.md, rule 3).
- Seen: every datagram is acknowledged, but the fall is counted nowhere, and `CLOSED` still lists `closed 1 build=2`. `UNTESTED 0,0,0 240000,100,0 2` lists the whole route from x=2400 on. A jump under ordinary gravity, reported ten times a second, does the same.
- This follows README.md's definition of falling to the letter, so mending it changes that rule. I count it since no owner would want these reports dropped, and no limit warns of it.

**2. A late fall from an older build loses that build's walks, and the spot is called fixed too soon.**
- Input: 99 walks in build 1, a fall in build 2, a late fall in build 1, and then 20 walks in build 3.
- Right: `build 1 incidents=1 crossings=100`, and the spot is `checking` with `needs=132`. Its pooled rate is over "every build from the oldest with an incident to the newest" (README.md), which is 2 in 101. The program says just that if the two falls arrive in the other order.
- Seen: `SPOT 1` has `build 1 incidents=1 crossings=1`, `WORST` is empty, and `FIXED` lists `spot 1 fixed … clean_since=20 needs=0`.
- README.md promises earlier walks only from the build that found the spot on. But it doesn't say that an older build can then enter the pooled rate without its walks.

**3. A fall that's reported in time can get a backward approach, so that only walks from the wrong side fix it.**
- Input, in build 1: a player drops 1.5 m through the ground, lands, and reports the fall 2.1 s after it began.

      0 spawn -800 100 0
      1000 at -350 100 0
      2000 at 100 100 0
      2500 at 325 100 -120
      3000 at 550 100 -150
      4000 at 1000 100 -150
      4100 fell 100 100 0

- Right: the approach ends at 100,100,0, heading toward larger x, since the approach to a fall "leaves out the way down" (NOTES.md). Twenty walks in build 2 fix the spot, and twenty walks back don't. The program does that if the player lands at z=-250.
- Seen: `SPOT 1` and `JOB` have the way down and the walk below as steps, and end `1000,100,-150`, `100,100,0`. Twenty walks in build 2 leave it `checking` with `replays=0`. Twenty walks back, and no others, have it `fixed`.
- A deep fall that begins on the way up, as on a slope, does it too. Replace the three reports below the ground with `2300 at 235 100 15`, `3000 at 550 100 -290` and `4000 at 1000 100 -1560`. The approach then ends `235,100,15`, `100,100,0`, with the same results.

### For the owner to decide
I saw each of these. They follow the written rules, and README.md's limits don't have them.
- **An incident at a spawn erases a good approach.** After a fall in build 1, a player in build 2 sends `spawn` and `fell` at 100,100,0. The spot is now `no-approach`, gets no job, and is fixed by twenty walks back. README.md advises such a spawn for a second mishap.
- **So does struggling.** A player walks in, jumps 1.2 m twenty times, and then sends `stuck`. All 32 steps are jumps, so the way there is lost, and no level walk is a replay.
- **A final leg can span a gap.** After `0 spawn 5000 100 0` and `60000 fell 100 100 0`, only walks back are replays, though the path was unknown.
- **Jumps cross the floor above.** With a spot at z=300, fifteen walks at z=0 that jump 1.2 m under it, and five on its own floor, have it fixed. NOTES.md's rule 4 says that such floors share no crossings.
- **A fourth-newest build has no earlier crossings.** After a walk in each of builds 2, 3 and 4, build 1 has 99 walks and a fall. Its rate is 100% and not 1%, and twenty walks fix it. NOTES.md says that the grid keeps three builds, but README.md promises "every walk".

These are already in README.md's limits, and happen as it says:
- A spot is wrongly fixed by the other floor's walks if it began between two, or by walks that name build 420 for 42.
- A closed spot stays hidden despite a fall there, if that's a second mishap within five seconds, or if it was closed as of 420 for 42.
- One player counts several times on a very high jump, in a slow sink, or between a floor and a high ledge.
- A spot in mid-air isn't crossed from the ground. A fall that's reported after the respawn gets the wrong approach, and marks the cave as tested.

### What else I tried, and found no bug in
- `CLOSE`, `REOPEN`, `JOB` and datagrams with the largest numbers, signs, CR LF, bytes that aren't text, long lines, pipelining and an HTTP request.
- The largest datagrams and the whole world's `UNTESTED` at radii of 10, 11, 200 and 10,000, each in about a second or less, and a repeat after a kill.
- 300 spots with winding approaches and off-center incidents, with `--min-clean 5`. Jobs carried out as README.md says fixed them all.
- 120,000 spots, with 300 callers of `JOB` or `RETESTS` at once. All were answered, though 300 `JOB`s with nothing due took 16 s.
- A kill while forty designers were closing spots, a journal that couldn't grow, a second server on the same data, data behind a link, and each data file cut short. Nothing that was acknowledged was lost, and a damaged journal was refused.

I didn't try a failed sync or a power cut.

## 2027-01-08, a second review, at 3432e53
The code is the same as for the review above, so its three bugs are still open. I looked where it didn't, and found three more. The options, a *walk*, a *walk back* and a *fall* are as above.

### Bugs
**4. A crossing is lost if its stride ends in an incident at another spot, and a rare fall is called fixed too soon.**
- Input, in build 1: a fall, and 99 new players that each pass through its center and fall 4.5 m further on. Then 20 walks in build 2.

      0 spawn -800 100 0
      1000 at -350 100 0
      3000 fell 550 100 0

- Right: the spot at 100,100,0 is `checking`, with `crossings=100 rate=1.00%` and `needs=280`. That stride is no gap, and a spot's crossings include "those that were cut short … by an incident at another spot" (README.md). The program says just that if each player also sends `3000 at 550 100 0` before its `fell`.
- Seen: `WORST` is empty, and `FIXED` lists the spot with `crossings=1 rate=100.00% clean_since=20 needs=0`.
- It's the same if the 99 come before the fall, though earlier crossings "include every walk … that passed within half a radius of the incident".

**5. A fall just after a step up loses a gentle descent before it, however long, so that walks the way it struck aren't replays.**
- Input, in build 1: a player goes down a road at under 1%, turns a corner, steps 60 cm up, and falls there. For i from 0 to 10, it reports -1250, 4600 − 450·i, 48 − 4·i at time 1000·i, first as `spawn` and then as `at`. Then it sends:

      11000 at -800 100 4
      12000 at -350 100 0
      13000 fell 100 100 60

- Right: the approach has all 14 steps, and its final leg heads toward larger x. The approach to a fall leaves out only "the way down, and any walk on a lower floor after it" (NOTES.md), and all of this came before the fall. Twenty players in build 2 that go the same way, and on to 3250,100,60, fix the spot. The program does all that if the last report is `stuck`, or if the fall and the way on are at z=0.
- Seen: `SPOT 1` and `JOB` have only `step -13000ms -1250,4600,48` and `step 0ms 100,100,60`, a line of 47 m that nobody walked. Those twenty players leave the spot `checking`, with `replays=0`. Five more that cross it at right angles, along x=100 and z=60 from y=1000 to -3050, then have it `fixed`.

**6. Players that are stuck in a new spot at the same time are counted as crossing it twice, which halves its rate.**
- Input, in build 1: each of 300 players sends the first three reports of a walk, and `3000 at 100 100 0`. Once all have, each sends `4000 stuck 100 100 0`. At y=5100 there are then 60 falls and 40 walks.
- Right: 300 walks ended in 300 incidents, so spot 1 has `crossings=300 rate=100.00%`, and is first in `WORST`. The program says that if each player sends its `stuck` before the next sets out. Players that leave one spawn together, and take a while to notice that they're stuck, would give the first order.
- Seen: spot 1 has `incidents=300 crossings=599 rate=50.08%`, and `WORST` lists it below the spot with 60%. README.md allows the estimate to be off by the grid's lines, or by one for the walk that ended in the incident, and neither explains this.

### For the owner to decide
I saw each of these, and each follows the written rules.
- **A player that lies in a hole for an hour can count 361 times.** After a fall it lands 5 m down, sends `at` from there each second, and repeats `fell` at 100,100,0 every ten seconds. Each repeat is a new incident. README.md asks for gaps of under five seconds, but warns only of "a new incident every two radii", and this player never moves.
- **Only one way in is ever retested.** After 50 falls, one player is `stuck` at the same point from the other side, with one more step behind it. Its approach replaces theirs, and twenty walks back fix the spot. Nobody has gone the way of the 50.
- **A replay needn't reach the bug.** After a fall, twenty players walk to 0,100,0, a meter short of it, and turn back. The spot is fixed.
- **A rare fall at a spawn point gets a rate of 100%.** Of 1,000 players that spawn at 100,100,0, the first and every hundredth after it fall, and the rest walk off. The spot has `incidents=10 crossings=10`, and twenty walks through it fix it, with no spawn there.
- **A job that's carried out exactly can be a miss.** Two players get jobs for a fall. A late fall in build 1, with a longer approach from the other side, then arrives. Their twenty walks make no replay, and asking again gives `misses=2`. Three would block the spot.
- **A server whose memory is full can't be asked for its worst spots.** With `STET_MEMORY=64M` and 55,740 spots, `WORST 1` and `JOB` have their connections reset with no reply, even after a restart. `SPOT` and `CLOSE` still work. A small datagram gets `ERR … unsaved`, but one of 400 reports got no reply. That's the server library's limit, and the log says so, but README.md's limits don't.

### What else I tried, and found no bug in
- Data from the built programs at eaec1c4, 1dc99f8, 6e66980 and 9a81882, loaded directly and through each in turn, after a kill and after a shutdown. Spots, areas, a crossing under way and players' trouble all carried over.
- 360 `UNTESTED` queries against a separate model, with slanting paths on three floors, in three builds, at radii from 10 to 10,000 and near the world's edges. Then 360,000 random reports, with the largest times and builds, and nothing panicked.
- A year of nightly builds over 3,000 spots. Queries took 60 ms or less, 300 `JOB`s at once took 8 s, and a restart took 0.4 s.
- Three shutdowns while 100 players sent 60,000 incidents. Each counted once. A designer that never reads held up nobody, and a last command with no line ending wasn't carried out.
- A flipped bit in each data file, which was refused or harmless. A data folder that was deleted in use got `unsaved` at once. One that was moved or replaced got it within three seconds, and a datagram and a `CLOSE` sent before then were still acknowledged.

I didn't try a failed sync or a power cut either.
