import random
import ./playtest { Bot, play }
import ./routes { Route, fall, point, walk }

const policy: Policy = Policy { minimums: Minimums { clean: 20, replays: 5 }, job_time: 900s }

fn at(ms: Int) -> Moment { Moment.from_ms(ms) }

// Returns the spot and the walks of the job that's given.
fn ask(edit state: State, player: PlayerName, build: Build = 2, ms: Int = 0) -> (SpotId, Int)? {
  give_job(edit state, player, build, policy, at(ms)).map(job => (job.spot, job.walks))
}

// Each route is a new run.
fn play_as(edit state: State, name: PlayerName, route: Route, build: Build) {
  var bot = Bot { name, build, run: (state.players.get(name)?.run.id else 0) + 1 }
  bot.play(edit state, route)
}

// Returns spots 1 and 2, from one fall each in build 1, at y=100 and y=5100.
fn two_holes() -> State {
  var state = State {}
  for y in [100, 5_100] { play_as(edit state, "finder-{y}", fall(y), build: 1) }

  state
}

test "jobs go to the worst spot until it's fully booked, and then to the next" {
  var state = two_holes()
  play_as(edit state, "unlucky", fall(y: 5_100), build: 1)
  for _ in 0..3 { play_as(edit state, "roamer", walk(y: 5_100), build: 2) }

  for (player, job) in [("ann", (2, 10)), ("bo", (2, 7)), ("cy", (1, 10)), ("di", (1, 10))] {
    expect ask(edit state, player) == job
  }

  expect ask(edit state, "ed") is none
  expect ask(edit state, "ed", build: 3) == (2, 10)
}

test "a spot gets no job without a final leg, or in a build that isn't newer than its incidents" {
  var state = State {}, bot = Bot {}
  bot.report(edit state, :incident(:stuck), point(9_000))
  play(edit state, fall(), build: 2)
  for build in [1, 2] { expect ask(edit state, "ann", build) is none }

  expect ask(edit state, "ann", build: 3) == (2, 10)
}

test "only a replay of its spot, by its player and in its build, takes a walk off a job" {
  var state = two_holes()
  expect ask(edit state, "ann") == (1, 10)
  (player, build, y, booked) = each(
    ("ann", 2, 100, 9),
    ("bo", 2, 100, 10),
    ("ann", 3, 100, 10),
    ("ann", 2, 5_100, 10),
    ("ann", 2, 290, 10),
  )

  play_as(edit state, player, walk(y: y), build)
  expect state.jobs.booked(1, 2, at(0)) == booked
}

test "a job ends at its last walk, or when its player asks again, even for nothing" {
  var state = two_holes()
  expect ask(edit state, "ann") == (1, 10)
  for _ in 0..9 { play_as(edit state, "ann", walk(), build: 2) }

  expect state.jobs.booked(1, 2, at(0)) == 1
  if each(true, false) {
    play_as(edit state, "ann", walk(), build: 2)
  } else {
    expect ask(edit state, "ann", build: 1) is none
  }

  expect state.jobs.held.size() == 0
}

test "a job lapses at its deadline, whatever walks were made" {
  var state = two_holes()
  expect ask(edit state, "ann", ms: 1_000) == (1, 10)
  play_as(edit state, "ann", walk(), build: 2)
  expect state.jobs.booked(1, 2, at(900_999)) == 9
  expect state.jobs.booked(1, 2, at(901_000)) == 0
}

test "a job is missed, in its own build, if its player asks again in time with no replay made" {
  var state = two_holes()
  expect ask(edit state, "ann") == (1, 10)
  (y, ms, misses) = each((290, 0, 1), (290, 899_999, 1), (290, 900_000, 0), (100, 0, 0))
  play_as(edit state, "ann", walk(y: y), build: 2)
  expect ask(edit state, "ann", build: 3, ms) == (1, 10)
  expect state.jobs.misses(1, 2) == misses and state.jobs.misses(1, 3) == 0
  expect ask(edit state, "ann", build: 2, ms) == (if misses == 1 { 2 } else { 1 }, 10)
}

test "three misses block a spot, but not the jobs that are out or the replays that fix it" {
  var state = two_holes()
  expect ask(edit state, "holder") == (1, 10)
  for player in ["ann", "bo", "cy"] {
    expect ask(edit state, player) == (1, 10)
    expect ask(edit state, player, build: 1) is none
  }

  expect ask(edit state, "di") == (2, 10)
  expect state.jobs.booked(1, 2, at(0)) == 10
  for _ in 0..20 { play_as(edit state, "holder", walk(), build: 2) }

  expect state.jobs.booked(1, 2, at(0)) == 0
  expect state.spots.histories.get(1)?.status(policy.minimums) == :fixed
}

test "a closed spot gets no job in any build, and one that's out can still be walked or missed" {
  var state = two_holes()
  for player in ["ann", "bo"] { expect ask(edit state, player) == (1, 10) }

  state.spots.close(1, 3)
  play_as(edit state, "ann", walk(), build: 2)
  expect ask(edit state, "bo", build: each(2, 3, 4)) == (2, 10)
  expect state.jobs.booked(1, 2, at(0)) == 9 and state.jobs.misses(1, 2) == 1
}

// What a plain model knows of a job. It keeps them all, and looks back over them.
data Given { player: Text, spot: Int, build: Int, ms: Int, walks: Int, made: Int = 0, ended: Int? }

fn Given.left(self, ms: Int) -> Int {
  if @ended is none and ms - @ms < 900_000 { max(@walks - @made, 0) } else { 0 }
}

fn Given.is_miss(self) -> Bool { @made == 0 and @ended is some(ms) and ms - @ms < 900_000 }

test "jobs agree with a plain model, whatever is asked, walked, closed or left to lapse" (
  seed: u64,
) {
  var rng = random.new(seed), state = two_holes(), given = List<Given>(), ms = 0
  var falls: List<(Int, Int)> = [(1, 1), (2, 1)], closed = Map<Int, Int>()
  for step in 0..90 {
    (player, build, spot) = ("bot-{rng.below(4)}", 2 + rng.below(2), 1 + rng.below(2))
    match rng.below(45) {
      0 => {
        play_as(edit state, "faller-{step}", fall(y: spot * 5_000 - 4_900), build - 1)
        falls.push((spot, build - 1))
        closed.retain((id, as_of) => id != spot or as_of > build - 1)
      }
      1..=4 => ms += 450_000
      5..=19 => {
        play_as(edit state, player, walk(y: spot * 5_000 - 4_900), build)
        for edit job in given {
          if (job.player, job.spot, job.build) == (player, spot, build) and job.left(ms) > 0 {
            job.made += 1
          }
        }
      }
      20..=21 => {
        is_newer = falls.all(((id, fell_in)) => id != spot or fell_in < build)
        expect state.spots.histories.get(spot)?.can_close(build) == is_newer
        if is_newer {
          state.spots.close(spot, build)
          closed[spot] = build
        }
      }
      22..=24 => {
        state.spots.reopen(spot)
        closed.swap_remove(spot)
      }
      else => {
        for edit job in given {
          if job.player == player { job.ended = job.ended else ms }
        }

        var expected: (SpotId, Int)? = none
        for retest in reverse due(state, build, count: 2, policy.minimums, at(ms)) {
          jobs = given.filter(job => job.spot == retest.spot and job.build == build)
          missed_by = jobs.filter(job => job.is_miss()).map(job => job.player)
          room = retest.wanted - jobs.sum(job => job.left(ms))
          if room > 0 and missed_by.size < 3 and not missed_by.has(player) {
            expected = (retest.spot, min(room, 10))
          }
        }

        expect ask(edit state, player, build, ms) == expected
        if expected is some((id, walks)) {
          given.push(Given { player, spot: id, build, ms, walks, ended: none })
        }
      }
    }

    for id in [1, 2] {
      expect state.spots.histories.get(id)?.closed_as_of == closed.get(id)
    }

    for retest in due(state, build, count: 2, policy.minimums, at(ms)) {
      expect not closed.has(retest.spot)
      jobs = given.filter(job => job.spot == retest.spot and job.build == build)
      expect retest.booked == jobs.sum(job => job.left(ms))
      expect retest.misses == jobs.count(job => job.is_miss())
    }
  }
}
