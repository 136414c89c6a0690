# Open World Trouble Spots
This server finds the places in a game's world where characters get stuck or fall, and checks whether later builds have really fixed them.

Automated players roam the world, and send their positions and incidents over UDP. The server groups incidents that are within a clustering radius (2 m by default) into **spots**, and measures each spot against how often it was crossed. Level designers ask over TCP for the worst spots, for the way that a player came to each, and for the areas that nobody has tested. When there's a new build, players ask for jobs that send them back to those spots.

A spot is **fixed** once newer builds have had enough **clean crossings**, in which a player passes through with no trouble. By default that takes at least 20 in one build, and a rare bug takes more. At least five have to be **replays**, which come in the way that the bug struck.

## From a fall to a fix
Build the server, and start it with an empty folder for its data. It has no sign-in, so listen only on a network that you trust.

```sh
stet build
tmp/main --players 127.0.0.1:7700 --designers 127.0.0.1:7700 --data "$(mktemp -d)"
```

In another terminal, run the rest in bash. These lines connect to the server. `send` sends a player's datagram and waits until it's acknowledged, and `ask` prints the reply to a request.

```bash
exec 3<> /dev/tcp/127.0.0.1/7700 4<> /dev/udp/127.0.0.1/7700
send() { cat >&4; head -n 1 <&4; }
ask() { echo "$*" >&3; read -r word n <&3; echo "$word $n"; [ "$word" != OK ] || head -n "$n" <&3; }
```

**1. A player falls through the ground.** The first line says that this is Ann, in build 41, with the first datagram of her first run. Each other line has a time in milliseconds, an event, and a position in centimeters.

```bash
send <<END
REPORT ann 41 1 1
0 spawn -900 0 0
1000 at -450 0 0
2000 fell 0 0 0
END
```
```text
ACK 1 1
```

**2. A designer reads the worst spots,** and then the steps that led to the first.

```bash
ask WORST
ask SPOT 1
```
```text
OK 1
spot 1 open fell at=0,0,0 build=41 incidents=1 crossings=1 rate=100.00% clean_since=0 needs=20
OK 6
spot 1 open fell at=0,0,0 build=41 incidents=1 crossings=1 rate=100.00% clean_since=0 needs=20
approach fell build=41 player=ann
step -2000ms -900,0,0
step -1000ms -450,0,0
step 0ms 0,0,0
build 41 incidents=1 crossings=1 clean=0
```

**3. The hole is mended in build 42, and a player asks for a job there.** Bo is told to walk Ann's steps ten times.

```bash
ask JOB bo 42
```
```text
OK 4
job 1 walks=10
step -2000ms -900,0,0
step -1000ms -450,0,0
step 0ms 0,0,0
```

**4. The player makes those walks.** Each goes on until Bo has been well clear of the spot for five seconds, which makes the crossing clean. Here each walk is a run of its own.

```bash
walk() {
send > /dev/null <<END
REPORT bo 42 $1 1
0 spawn -900 0 0
1000 at -450 0 0
2000 at 0 0 0
3000 at 450 0 0
5000 at 1350 0 0
7000 at 2250 0 0
8000 at 2700 0 0
END
}
for run in {1..10}; do walk $run; done
ask RETESTS 42
```
```text
OK 1
retest 1 ready wanted=10 booked=0 replays=10 misses=0
```

**5. A second job of ten walks fixes the spot.** It leaves `WORST`, and would come back if a player fell there in build 42 or a later one.

```bash
ask JOB bo 42 > /dev/null
for run in {11..20}; do walk $run; done
ask WORST
ask FIXED
```
```text
OK 0
OK 1
spot 1 fixed fell at=0,0,0 build=41 incidents=1 crossings=1 rate=100.00% clean_since=20 needs=0
```

## Where to read more
- [The reference](docs/reference.md) has the options and both protocols, including untested areas and closing a spot that has been walled off.
- [The rules](docs/rules.md) say just what counts as an incident, a crossing, a replay and a fix.
- [The limits](docs/limits.md) list the cases in which an answer can mislead, and what to do about each. Read them before you write a player.

## What's proved and what's only tested
The compiler proves these things, and trusts the store to keep the data. [The detail](docs/proofs.md) has the exact conditions of each.

- **Fixes.** A spot is called fixed exactly when its counts show enough clean crossings and replays in builds that are newer than all its incidents. Which crossings go into its rate is only tested.
- **Clean crossings.** A crossing is never counted as clean if it had an incident, a spawn or a gap in it, or until the player has been away for five seconds. It's only tested that every clean crossing is found, and which of them are replays.
- **One incident.** A player that stays within two clustering radii of its incident, and on that floor apart from short jumps, adds no second one, however long it's stuck. A trapped player counts at most once on each of up to four floors. It's only tested that a real fall is always recognized as falling.
- **Floors.** A spot's incidents are never further apart in height than the clustering radius. Finding the nearest spot is only tested.
- **Counting once.** A datagram that's repeated, early or refused changes nothing.
- **History.** A spot is never moved or removed, none of its counts goes down, and no visit to an area is forgotten. Working out the untested areas is only tested.
- **Jobs.** Giving a job never books more walks than a spot wants, and changes none of its counts. It's only tested that the job is then booked, and that players who ask at once are served in turn.
- **Closed spots.** A spot is never closed while it has a counted incident in the build that it was closed as of, or in a newer one.

The rest is only tested. That includes reading requests, writing replies, the steps of an approach, remembering a player's trouble and crossings between datagrams, keeping what was acknowledged through a crash, and that nothing panics.

`stet prove` runs the proofs, and `stet test --scripts` runs the tests, which include the example above.

## How it's built
These are the modules in src/.

- **main** starts **intake** (UDP) and **talk** (TCP), which share the saved **state**.
- **intake** reads each **datagram**, and **ingest** applies it as one change to the store. **travel** records what each stride counts for, and **incidents** records each new incident.
- **talk** reads each **request**. **queries** answers those that only read, **commands** carries out the others, and **replies** words the answers.
- A **player** has its place in its **runs**, a **condition**, the **crossings** that it has under way, and a **trail** of **waypoint**s. **settling** says how long and how far it has to go to be clear of a place.
- **condition** decides whether an incident is new, from the player's **trouble**, its **descent** and the **holes** that it's in. **trouble_rules** and **condition_proofs** are only for the prover.
- A trail becomes an **approach** once **fall_start** has found where a fall began and **jumps** has taken out the jumps. **replay** compares a **stride** with an approach.
- **spots** holds each spot's **place** and **history**, and **ranking** puts them in order. **retests** finds those that are due, and hands out **jobs**.
- **traffic** and **coverage** record all travel on a **grid**, whose points are in **space**.

A module's tests are in the .tests file of its name. **trapped** and **rates** test rules that span several modules, and src/scenes/ tests the whole server on a simulated network and disk. Tests share the walks in **routes**, the players in **playtest**, the random values in **draw**, and a slow, plain **model**. The scripts in test/ and slow/ run the built server.
