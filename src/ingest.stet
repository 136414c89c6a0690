// Applies a datagram to the State. That's a draft, which is discarded if the datagram is refused.
import ./approach { Approach, Waypoint }
import ./datagram { Header, IncidentKind, PlayerName, Refusal, Report }
import ./grid
import ./player { Player, resume }
import ./spots
import ./state { State }
import ./stride { Stride }

// Returns how many of the run's datagrams have now been taken.
pub fn apply(edit state: State, header: Header, reports: [Report]) -> Int fails Refusal {
  var player = resume(state.players.get(header.player), header)
  if not player.run.take_next(header.number, reports) { return player.run.taken }

  for report in reports { follow(edit state, header.player, edit player, report) }

  state.players.put(header.player, player)
  header.number
}

fn follow(edit state: State, name: PlayerName, edit player: Player, report: Report) {
  spec is_uneventful = report.event is :at
    and old player.latest is some(last)
    and not stride.is_gap(last, report, old state.radius)
    and old player.condition.trouble is none

  // **Clean crossings.** None is counted at an incident, a spawn, a gap or the start of a run, or
  // while the player is in trouble, and none that was under way then is left to be counted later.
  claim if not is_uneventful or player.condition.trouble is not none {
    spots.Spots.add_clean_crossing never called and player.crossings.unfinished.is_empty()
  }

  // The next gap is measured from this report.
  claim player.latest == report

  was_in_trouble = player.condition.trouble is not none
  previous = player.move(report)
  is_new = player.condition.observe(previous, report, state.radius)
  if is_new and report.event is :incident(kind) {
    record_incident(edit state, name, player, kind, report)
  }

  player.trail.add(report, state.radius)
  if player.condition.trouble is not none { return player.crossings.spoil() }

  path = stride.between(previous, report, state.radius)
  record_travel(edit state, edit player, path else Stride { from: report.point, to: report.point })

  // The stride that ends the trouble began in it, so nothing that it crosses is clean.
  if path is some(seen) and not was_in_trouble {
    record_crossings(edit state, edit player, seen, report)
  } else {
    player.crossings.spoil()
  }
}

fn record_incident(
  edit state: State,
  name: PlayerName,
  player: Player,
  kind: IncidentKind,
  report: Report,
) {
  build = player.run.build
  state.coverage.add_visit(report.point, build, state.radius)

  // The crossing that ended in this incident isn't an earlier one.
  cell = grid.cell_of(report.point, state.radius)
  own = if player.has_just_crossed(cell, report.time, state.radius) { 1 } else { 0 }
  earlier = max(state.traffic.crossings(cell, build) - own, 0)
  id = state.spots.add_incident(report.point, build, state.radius, earlier)
  state.spots.add_approach(id, Approach {
    player: name,
    build,
    kind,
    lead_up: player.trail.lead_up_to(report),
    incident: Waypoint { time: report.time, point: report.point },
  })
}

fn record_travel(edit state: State, edit player: Player, path: Stride) {
  for point in path.points(spacing: state.radius / 2) {
    state.coverage.add_visit(point, player.run.build, state.radius)
  }

  state.traffic.add_crossings(player.footprints.follow(path, state.radius), player.run.build)
}

fn record_crossings(edit state: State, edit player: Player, path: Stride, report: Report) {
  // A crossing is counted only if it was under way and has settled, and only in the player's build.
  claim before spots.Spots.add_clean_crossing(_, id, build) {
    build == old player.run.build and any crossing in old player.crossings.unfinished {
      crossing.spot == id and crossing.has_settled(report, old state.radius)
    }
  }

  for (id, place) in state.spots.entered_by(path, state.radius) {
    invariant every crossing in player.crossings.unfinished {
      crossing.last_near == report.time or (old player.crossings.unfinished).has(crossing)
    }

    player.crossings.enter(id, place.center, report.time)
  }

  for crossing in player.crossings.finish(report, state.radius) {
    state.spots.add_clean_crossing(crossing.spot, player.run.build)
  }
}
