// A run is one player's session in one build. Its datagrams are numbered from 1, and are taken only
// in that order, because a lost one could hold the incident that spoils a crossing.
import ./datagram { Build, GameTime, Header, Refusal, Report }

pub data Run { id: Int, build: Build, taken: Int = 0, time: GameTime = 0 }

// Returns the run that a datagram belongs to, given the player's latest.
pub fn run_for(latest: Run?, header: Header) -> Run fails Refusal {
  // A run that has been replaced is never begun again, which would count its datagrams twice.
  claim if succeeds and latest is some(run) {
    if header.run == run.id { result == run } else { header.run > run.id and result.taken == 0 }
  }

  if latest is some(run) and header.run <= run.id {
    if header.run < run.id { fail :stale }
    if header.build != run.build { fail :build }
    return run
  }

  Run { id: header.run, build: header.build }
}

pub spec fn is_in_order(reports: [Report], since: GameTime) -> Bool {
  every i in 0..reports.size {
    reports[i].time >= if i == 0 { since } else { reports[i - 1].time }
  }
}

// Returns false, and changes nothing, unless this is the run's next datagram.
pub fn Run.take_next(edit self, number: Int, reports: [Report]) -> Bool fails Refusal {
  require number >= 1
  claim if succeeds { result == (number == old @taken + 1) }
  claim if succeeds {
    @taken == old @taken + if result { 1 } else { 0 }
  }

  claim if number == old @taken + 1 and not is_in_order(reports, since: old @time) {
    fails :time
  } else {
    succeeds
  }

  if number - 1 != @taken { return false }

  for at, report in reports {
    // Each report is compared with the one before it, as in is_in_order.
    invariant @time == if at == 0 { old @time } else { reports[at - 1].time }

    if report.time < @time { fail :time }
    @time = report.time
  }

  @taken = number
  true
}
