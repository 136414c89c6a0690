# Reviews

## 2027-01-08, at f54117e
I ran the built server with the default options, unless a case says otherwise. There are three bugs, and none is in `CLOSE`, `REOPEN` or `CLOSED` themselves.

Below, a *walk* is a new player's `spawn` at -800,100,0 and then `at` x=-350, 100, 550 and so on to 3250, all a second apart. A *walk back* is the same from x=1000 to -3050. A *fall* begins a walk, and sends `fell` at 100,100,0 as its third and last report.

### Bugs
**1. A player that keeps hopping after an incident loses all its later incidents.**
- Input: build 1 has `0 fell 240100 0 0`. Send `CLOSE 1 2`. In build 2 a player sends `0 stuck 0 0 0`, and then runs off over level ground for ten minutes, with a 1.5 m hop every four seconds. That is, for i from 1 to 2400 it sends `at` at time 250·i and x=100·i, with z=150 if i mod 16 is 8, and z=0 otherwise. Then it sends `600250 fell 240100 0 0`.
- Right: the fall is counted and reopens spot 1, and the route is tested, as happens without the hops. The player is 2.4 km and ten minutes from where it was stuck, and "once it has got away, its next incident is a new one" (NOTES.md, rule 3).
- Seen: every datagram is acknowledged, but the fall is counted nowhere, and `CLOSED` still lists `closed 1 build=2`. `UNTESTED 0,0,0 240000,100,0 2` lists the whole route from x=2400 on. A jump under ordinary gravity, reported ten times a second, does the same.
- This follows README.md's definition of falling to the letter, so mending it changes that rule. I count it since no owner would want these reports dropped, and no limit warns of it.

**2. A late fall from an older build loses that build's walks, and the spot is called fixed too soon.**
- Input: 99 walks in build 1, a fall in build 2, a late fall in build 1, and then 20 walks in build 3.
- Right: `build 1 incidents=1 crossings=100`, and the spot is `checking` with `needs=132`. Its pooled rate is over "every build from the oldest with an incident to the newest" (README.md), which is 2 in 101. The program says just that if the two falls arrive in the other order.
- Seen: `SPOT 1` has `build 1 incidents=1 crossings=1`, `WORST` is empty, and `FIXED` lists `spot 1 fixed … clean_since=20 needs=0`.
- README.md promises earlier walks only from the build that found the spot on. But it doesn't say that an older build can then enter the pooled rate without its walks.

**3. A fall that's reported in time can get a backward approach, so that only walks from the wrong side fix it.**
- Input, in build 1: a player drops 1.5 m through the ground, lands, and reports the fall 2.1 s after it began.

      0 spawn -800 100 0
      1000 at -350 100 0
      2000 at 100 100 0
      2500 at 325 100 -120
      3000 at 550 100 -150
      4000 at 1000 100 -150
      4100 fell 100 100 0

- Right: the approach ends at 100,100,0, heading toward larger x, since the approach to a fall "leaves out the way down" (NOTES.md). Twenty walks in build 2 fix the spot, and twenty walks back don't. The program does that if the player lands at z=-250.
- Seen: `SPOT 1` and `JOB` have the way down and the walk below as steps, and end `1000,100,-150`, `100,100,0`. Twenty walks in build 2 leave it `checking` with `replays=0`. Twenty walks back, and no others, have it `fixed`.
- A deep fall that begins on the way up, as on a slope, does it too. Replace the three reports below the ground with `2300 at 235 100 15`, `3000 at 550 100 -290` and `4000 at 1000 100 -1560`. The approach then ends `235,100,15`, `100,100,0`, with the same results.

### For the owner to decide
I saw each of these. They follow the written rules, and README.md's limits don't have them.
- **An incident at a spawn erases a good approach.** After a fall in build 1, a player in build 2 sends `spawn` and `fell` at 100,100,0. The spot is now `no-approach`, gets no job, and is fixed by twenty walks back. README.md advises such a spawn for a second mishap.
- **So does struggling.** A player walks in, jumps 1.2 m twenty times, and then sends `stuck`. All 32 steps are jumps, so the way there is lost, and no level walk is a replay.
- **A final leg can span a gap.** After `0 spawn 5000 100 0` and `60000 fell 100 100 0`, only walks back are replays, though the path was unknown.
- **Jumps cross the floor above.** With a spot at z=300, fifteen walks at z=0 that jump 1.2 m under it, and five on its own floor, have it fixed. NOTES.md's rule 4 says that such floors share no crossings.
- **A fourth-newest build has no earlier crossings.** After a walk in each of builds 2, 3 and 4, build 1 has 99 walks and a fall. Its rate is 100% and not 1%, and twenty walks fix it. NOTES.md says that the grid keeps three builds, but README.md promises "every walk".

These are already in README.md's limits, and happen as it says:
- A spot is wrongly fixed by the other floor's walks if it began between two, or by walks that name build 420 for 42.
- A closed spot stays hidden despite a fall there, if that's a second mishap within five seconds, or if it was closed as of 420 for 42.
- One player counts several times on a very high jump, in a slow sink, or between a floor and a high ledge.
- A spot in mid-air isn't crossed from the ground. A fall that's reported after the respawn gets the wrong approach, and marks the cave as tested.

### What else I tried, and found no bug in
- `CLOSE`, `REOPEN`, `JOB` and datagrams with the largest numbers, signs, CR LF, bytes that aren't text, long lines, pipelining and an HTTP request.
- The largest datagrams and the whole world's `UNTESTED` at radii of 10, 11, 200 and 10,000, each in about a second or less, and a repeat after a kill.
- 300 spots with winding approaches and off-center incidents, with `--min-clean 5`. Jobs carried out as README.md says fixed them all.
- 120,000 spots, with 300 callers of `JOB` or `RETESTS` at once. All were answered, though 300 `JOB`s with nothing due took 16 s.
- A kill while forty designers were closing spots, a journal that couldn't grow, a second server on the same data, data behind a link, and each data file cut short. Nothing that was acknowledged was lost, and a damaged journal was refused.

I didn't try a failed sync or a power cut.
