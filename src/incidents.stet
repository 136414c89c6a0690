// Records a new incident: at its spot, and at the others that its player was crossing.
import ./approach { Approach }
import ./datagram { Build, IncidentKind, PlayerName, Report }
import ./grid { Cell }
import ./player { Player }
import ./space { Radius }
import ./spots { SpotId, Spots }
import ./state { State }
import ./trouble { Verdict }
import ./waypoint { Waypoint }

pub fn record(
  edit state: State,
  name: PlayerName,
  player: Player,
  kind: IncidentKind,
  report: Report,
  verdict: Verdict,
) {
  claim state.keeps_records_of(old state)

  build = player.run.build
  state.coverage.add_visit(report.point, build, state.radius)
  spot = add_to_spot(edit state, player, report, verdict)
  state.spots.add_approach(spot, Approach {
    player: name,
    build,
    kind,
    lead_up: player.trail.lead_up_to(report, state.radius),
    incident: Waypoint { time: report.time, point: report.point },
  })

  cut_other_crossings_short(edit state, player, spot)
}

// A new spot begins with the traffic that passed before it was found.
fn add_to_spot(edit state: State, player: Player, report: Report, verdict: Verdict) -> SpotId {
  claim state.keeps_records_of(old state)

  (build, cell) = (player.run.build, grid.cell_of(report.point, state.radius))
  own = if is_in_traffic(player, cell, report, verdict, state.radius) { 1 } else { 0 }
  earlier = max(state.traffic.crossings(cell, build) - own, 0)
  placement = state.spots.add_incident(report.point, build, state.radius, earlier)
  if placement.is_new { add_newer_traffic(edit state, placement.spot, cell, build) }
  placement.spot
}

// Returns whether a cell's traffic already has the crossing that ended in this incident. A fall may
// be reported from well past the cell, but a way that was traveled in trouble isn't in the traffic.
fn is_in_traffic(
  player: Player,
  cell: Cell,
  report: Report,
  verdict: Verdict,
  radius: Radius,
) -> Bool {
  player.footprints.counted.has(cell)
    or (verdict is :first_incident and player.has_just_passed(cell, report.time, radius))
}

// Newer builds may have been played before a spot was found, and its rate will come from one of
// them if it has an incident too.
fn add_newer_traffic(edit state: State, id: SpotId, cell: Cell, found_in: Build) {
  claim before Spots.add_earlier_crossings(_, spot, build, count) {
    spot == id and build > found_in and count == (old state).traffic.crossings(cell, build)
  }

  claim state.keeps_records_of(old state)

  for build in state.traffic.builds_near(cell) {
    invariant state.keeps_records_of(old state)

    count = state.traffic.crossings(cell, build)
    if build > found_in and count > 0 { state.spots.add_earlier_crossings(id, build, count) }
  }
}

// The player got through any other spots that it was crossing.
fn cut_other_crossings_short(edit state: State, player: Player, own_spot: SpotId) {
  claim state.keeps_records_of(old state)

  for crossing in player.crossings.unfinished {
    invariant state.keeps_records_of(old state)

    if crossing.spot != own_spot {
      state.spots.add_cut_short_crossing(crossing.spot, player.run.build)
    }
  }
}
