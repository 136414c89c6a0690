// Applies a datagram to the State. That's a draft, which is discarded if the datagram is refused.
import ./datagram { Header, Refusal, Report }
import ./player { Player, resume }
import ./spots
import ./state { State }
import ./stride

// Returns how many of the run's datagrams have now been taken.
pub fn apply(edit state: State, header: Header, reports: [Report]) -> Int fails Refusal {
  var player = resume(state.players.get(header.player), header)
  if not player.run.take_next(header.number, reports) { return player.run.taken }

  for report in reports { follow(edit state, edit player, report) }

  state.players.put(header.player, player)
  header.number
}

fn follow(edit state: State, edit player: Player, report: Report) {
  // **Clean crossings.** None is counted at an incident, a spawn or the start of a run, or while
  // the player is in trouble, and none that was under way then is left to be counted later.
  claim if report.event is not :at
      or old player.latest is none
      or player.condition.trouble is not none {
    spots.Spots.add_clean_crossing never called and player.crossings.unfinished.is_empty()
  }

  radius = state.radius
  build = player.run.build
  previous = player.move(report)
  if player.condition.observe(previous, report, radius) {
    _ = state.spots.add_incident(report.point, build, radius)
  }

  if player.condition.trouble is not none { return player.crossings.spoil() }
  path = stride.between(previous, report, radius) else return player.crossings.spoil()
  for (id, place) in state.spots.entered_by(path, radius) {
    player.crossings.enter(id, place.center, report.time)
  }

  for crossing in player.crossings.finish(report, radius) {
    state.spots.add_clean_crossing(crossing.spot, build)
  }
}
