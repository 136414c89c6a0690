// Applies a datagram to the State. That's a draft, which is discarded if the datagram is refused.
import ./datagram { Header, Refusal, Report }
import ./runs
import ./state { State }

// Returns how many of the run's datagrams have now been taken.
pub fn apply(edit state: State, header: Header, reports: [Report]) -> Int fails Refusal {
  var run = runs.run_for(state.runs.get(header.player), header)
  if not run.take_next(header.number, reports) { return run.taken }

  for report in reports {
    if report.event is :incident(_) {
      _ = state.spots.add_incident(report.point, run.build, state.radius)
    }
  }

  state.runs.put(header.player, run)
  run.taken
}
