// The jobs that players hold, and those that they've missed. A job is a number of replays of one
// spot in one build.
import server/store
import ./datagram { Build, PlayerName }
import ./spots { SpotId }

pub data Job {
  spot: SpotId,
  build: Build,
  walks: Size,  // that are left
  deadline: Moment,
  has_replay: Bool = false,
}

// A job that its player gave up with no replay made. Its key says all that there is to know.
pub data Miss {}

fn Job.has_lapsed(self, now: Moment) -> Bool { now >= @deadline }

data JobIndexes { target: store.Index<(SpotId, Build)> }

JobIndexes is store.Indexes<PlayerName, Job> {
  fn add_keys(edit self, _player: PlayerName, job: Job) { @target.add((job.spot, job.build)) }
}

pub type Jobs {
  // A job that has lapsed stays here, and counts for nothing, until its player asks again.
  pub readonly held: store.Table<PlayerName, Job, store.InMemory, JobIndexes> = store.Table(),
  pub readonly missed: store.Table<(SpotId, Build, PlayerName), Miss> = store.Table(),
}

pub Jobs is store.Tables

pub fn Jobs.new() -> Jobs { Jobs {} }

spec fn Job.share(self, spot: SpotId, build: Build, now: Moment) -> Int {
  if @spot == spot and @build == build and now < @deadline { @walks } else { 0 }
}

spec fn total_share(
  jobs: SpecMap<PlayerName, Job>,
  spot: SpotId,
  build: Build,
  now: Moment,
) -> Int {
  jobs.entry_list().sum(entry => entry.value.share(spot, build, now))
}

// What `booked` means, over every player's job and with no index.
pub spec fn Jobs.walks_left(self, spot: SpotId, build: Build, now: Moment) -> Int {
  @held.sum(job => job.share(spot, build, now))
}

// A list that has each of a spot's jobs once adds up to as much as all of the jobs do.
proof fn found_jobs_add_up(
  found: [(PlayerName, Job)],
  jobs: SpecMap<PlayerName, Job>,
  spot: SpotId,
  build: Build,
  now: Moment,
) {
  require every (player, job) in found { jobs.get(player) == job }
  require every j in 0..found.size {
    every i in 0..j { found[i].0 != found[j].0 }
  }

  require every player: PlayerName {
    if jobs.get(player) is some(job) and job.spot == spot and job.build == build {
      any row in found { row.0 == player }
    }
  }

  claim found.sum(row => row.1.share(spot, build, now)) == total_share(jobs, spot, build, now)

  if found.last() is some((player, _)) {
    found_jobs_add_up(found[..found.size - 1], jobs.without(player), spot, build, now)
  }
}

// Counts the walks that are left in a build's jobs for a spot.
pub fn Jobs.booked(self, spot: SpotId, build: Build, now: Moment) -> Int {
  claim result == @walks_left(spot, build, now)

  found = @held.all_with_key(it => it.target, (spot, build)).to_list()
  prove @walks_left(spot, build, now) == total_share(@held.contents(), spot, build, now) by {
    unfold @held.sum(job => job.share(spot, build, now))
  }

  proof found_jobs_add_up(found, @held.contents(), spot, build, now)
  found.sum(((_, job)) => if job.has_lapsed(now) { 0 } else { job.walks })
}

// A player isn't sent back to a spot that it has missed in a build, so these are by as many
// players.
pub fn Jobs.misses(self, spot: SpotId, build: Build) -> Int { @missed.count_under((spot, build)) }

pub fn Jobs.has_missed(self, player: PlayerName, spot: SpotId, build: Build) -> Bool {
  @missed.has((spot, build, player))
}

pub fn Jobs.begin(edit self, player: PlayerName, job: Job) {
  claim every spot: SpotId {
    every build: Build {
      every now: Moment {
        @walks_left(spot, build, now)
          == (old self).walks_left(spot, build, now) + job.share(spot, build, now)
      }
    }
  }

  @held.insert(player, job)
}

pub fn Jobs.end(edit self, player: PlayerName, now: Moment) {
  claim every spot: SpotId {
    every build: Build {
      @walks_left(spot, build, now) <= (old self).walks_left(spot, build, now)
    }
  }

  job = @held.get(player) else return
  @held.remove(player)
  if not job.has_replay and not job.has_lapsed(now) {
    @missed.put((job.spot, job.build, player), Miss {})
  }
}

pub fn Jobs.count_replay(edit self, player: PlayerName, spot: SpotId, build: Build) {
  job = @held.get(player) else return
  if job.spot != spot or job.build != build { return }
  if job.walks <= 1 {
    @held.remove(player)
  } else {
    @held.put(player, Job { ..job, walks: job.walks - 1, has_replay: true })
  }
}
