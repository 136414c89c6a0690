// Applies a datagram to the State. That's a draft, which is discarded if the datagram is refused.
import ./datagram { Header, Refusal, Report }
import ./player { Player, resume }
import ./state { State }

// Returns how many of the run's datagrams have now been taken.
pub fn apply(edit state: State, header: Header, reports: [Report]) -> Int fails Refusal {
  var player = resume(state.players.get(header.player), header)
  if not player.run.take_next(header.number, reports) { return player.run.taken }

  for report in reports { follow(edit state, edit player, report) }

  state.players.put(header.player, player)
  header.number
}

fn follow(edit state: State, edit player: Player, report: Report) {
  radius = state.radius
  build = player.run.build
  previous = player.move(report)
  if player.condition.observe(previous, report, radius) {
    _ = state.spots.add_incident(report.point, build, radius)
  }
}
