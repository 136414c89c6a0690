// The jobs that players hold, and those that they've missed. A job is a number of replays of one
// spot in one build.
import server/store
import ./datagram { Build, PlayerName }
import ./spots { SpotId }

pub data Job {
  spot: SpotId,
  build: Build,
  walks: Size,  // that are left
  deadline: Moment,
  has_replay: Bool = false,
}

// A job that its player gave up with no replay made. Its key says all that there is to know.
pub data Miss {}

fn Job.has_lapsed(self, now: Moment) -> Bool { now >= @deadline }

data JobIndexes { target: store.Index<(SpotId, Build)> }

JobIndexes is store.Indexes<PlayerName, Job> {
  fn add_keys(edit self, _player: PlayerName, job: Job) { @target.add((job.spot, job.build)) }
}

pub type Jobs {
  // A job that has lapsed stays here, and counts for nothing, until its player asks again.
  pub readonly held: store.Table<PlayerName, Job, store.InMemory, JobIndexes> = store.Table(),
  pub readonly missed: store.Table<(SpotId, Build, PlayerName), Miss> = store.Table(),
}

pub Jobs is store.Tables

pub fn Jobs.new() -> Jobs { Jobs {} }

// Counts the walks that are left in a build's jobs for a spot.
pub fn Jobs.booked(self, spot: SpotId, build: Build, now: Moment) -> Int {
  jobs = @held.all_with_key(it => it.target, (spot, build)).values()
  jobs.sum(job => if job.has_lapsed(now) { 0 } else { job.walks })
}

// A player isn't sent back to a spot that it has missed in a build, so these are by as many
// players.
pub fn Jobs.misses(self, spot: SpotId, build: Build) -> Int { @missed.count_under((spot, build)) }

pub fn Jobs.has_missed(self, player: PlayerName, spot: SpotId, build: Build) -> Bool {
  @missed.has((spot, build, player))
}

pub fn Jobs.begin(edit self, player: PlayerName, job: Job) { @held.insert(player, job) }

pub fn Jobs.end(edit self, player: PlayerName, now: Moment) {
  job = @held.get(player) else return
  @held.remove(player)
  if not job.has_replay and not job.has_lapsed(now) {
    @missed.put((job.spot, job.build, player), Miss {})
  }
}

pub fn Jobs.count_replay(edit self, player: PlayerName, spot: SpotId, build: Build) {
  job = @held.get(player) else return
  if job.spot != spot or job.build != build { return }
  if job.walks <= 1 {
    @held.remove(player)
  } else {
    @held.put(player, Job { ..job, walks: job.walks - 1, has_replay: true })
  }
}
