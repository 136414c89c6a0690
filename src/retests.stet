// Which spots are due to be retested in a build, and which of them a player is sent to.
import ./datagram { Build, PlayerName }
import ./history { Minimums }
import ./jobs { Job, Jobs }
import ./ranking
import ./replay
import ./spots { SpotId }
import ./state { State }

const max_walks = 10
const misses_to_block = 3

// The server's options that decide what's fixed, and how long a job lasts.
pub data Policy { minimums: Minimums, job_time: Duration }

pub table Readiness | word: Str {
  no_approach       | "no-approach"
  blocked           | "blocked"
  ready             | "ready"
}

fn readiness(has_final_leg: Bool, misses: Int) -> Readiness {
  if not has_final_leg {
    :no_approach
  } else if misses >= misses_to_block {
    :blocked
  } else {
    :ready
  }
}

pub data Retest {
  spot: SpotId,
  readiness: Readiness,
  wanted: Int,
  booked: Int,
  replays: Int,  // in all of the spot's newer builds
  misses: Int,
}

// Returns none unless the spot is due in this build.
fn retest_of(state: State, spot: SpotId, build: Build, minimums: Minimums, now: Moment) -> Retest? {
  claim result?.wanted == state.spots.histories.row(spot)?.wanted(build, minimums)
  claim if result is some(retest) { retest.booked == state.jobs.walks_left(spot, build, now) }

  history = state.spots.histories.get(spot) else panic("it was just ranked")
  wanted = try history.wanted(build, minimums)
  has_leg = state.spots.read_symptoms(spot, symptoms => {
    replay.final_leg(symptoms.approach, state.radius) is not none
  })

  booked = state.jobs.booked(spot, build, now)
  misses = state.jobs.misses(spot, build)
  replays = history.replays_since()
  Retest { spot, readiness: readiness(has_leg, misses), wanted, booked, replays, misses }
}

// Lists the first spots that are due in a build, in WORST's order.
pub fn due(
  state: State,
  build: Build,
  count: Int,
  minimums: Minimums,
  now: Moment,
) -> List<Retest> {
  var retests = List<Retest>()
  for rank in ranking.worst_first(state.spots, :worst, minimums) {
    if retests.size >= count { break }
    if retest_of(state, rank.id, build, minimums, now) is some(retest) { retests.push(retest) }
  }

  retests
}

fn next_job(state: State, player: PlayerName, build: Build, policy: Policy, now: Moment) -> Job? {
  // A job is for a spot that's due, and has the walks that are wanted and not booked, up to ten.
  claim if result is some(job) {
    job.build == build
      and state.spots.histories.row(job.spot)?.wanted(build, policy.minimums) is some(wanted)
      and 0 < job.walks == min(wanted - state.jobs.walks_left(job.spot, build, now), 10)
  }

  for rank in ranking.worst_first(state.spots, :worst, policy.minimums) {
    retest = retest_of(state, rank.id, build, policy.minimums, now) else continue
    has_room = retest.readiness is :ready and retest.wanted > retest.booked
    if has_room and not state.jobs.has_missed(player, rank.id, build) {
      walks = min(retest.wanted - retest.booked, max_walks)
      return Job { spot: rank.id, build, walks, deadline: now + policy.job_time }
    }
  }

  none
}

// Ends any job that the player has, and gives it the next. That's one change to the store, so two
// players that ask at once can't be given the same walks.
pub fn give_job(
  edit state: State,
  player: PlayerName,
  build: Build,
  policy: Policy,
  now: Moment,
) -> Job? {
  // **Asking** changes nothing but jobs and misses, and so no spot's counts or status.
  claim identical(state, State { ..old state, jobs: state.jobs })

  // **No overbooking.** If a spot's booked walks go up in any build, they stay within its wanted.
  claim every spot: SpotId {
    every other: Build {
      spec booked = state.jobs.walks_left(spot, other, now)
      booked <= (old state).jobs.walks_left(spot, other, now)
        or (state.spots.histories.row(spot)?.wanted(other, policy.minimums) is some(wanted)
          and booked <= wanted)
    }
  }

  // Nobody is sent to a closed spot.
  claim if result is some(job) { state.spots.histories.row(job.spot)?.closed_as_of is none }

  state.jobs.end(player, now)
  job = try next_job(state, player, build, policy, now)
  state.jobs.begin(player, job)
  job
}
