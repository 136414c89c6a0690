// What a player's travel counts for: the ground that it tests, the traffic that it adds, and the
// spots that it crosses.
import ./crossings { Crossing, Crossings }
import ./datagram { PlayerName, Report }
import ./player { Player }
import ./space { Radius }
import ./spots { Spots }
import ./state { State }
import ./stride { Stride }
import ./trail { Trail }
import ./trouble { Verdict }

// What the stride to a report counts for. One that's unseen counts only where it ends. One that
// can't be clean also spoils the crossings that are under way.
pub table Role      | is_visit: Bool | is_traffic: Bool | enters_spots: Bool | can_be_clean: Bool {
  ordinary          | true           | true             | true               | true
  unseen            | true           | true             | false              | false
  out_of_trouble    | true           | true             | false              | false
  into_incident     | false          | true             | true               | false
  between_incidents | false          | true             | false              | false
  uncounted         | false          | false            | false              | false
}

// `path` is none at a gap, a spawn or the start of a run.
pub fn role_of(path: Stride?, report: Report, verdict: Verdict, trail: Trail) -> Role {
  match verdict {
    :fine => if path is none { :unseen } else { :ordinary }
    :got_away => :out_of_trouble

    // A climb to the next floor is made in trouble, and nobody goes back to where a fall began.
    :in_trouble | :next_floor => :uncounted
    :first_incident | :next_incident if path is none or trail.has_gone_past_fall(report) =>
      :uncounted
    :first_incident => :into_incident
    :next_incident => :between_incidents
  }
}

pub fn record_stride(
  edit state: State,
  name: PlayerName,
  edit player: Player,
  path: Stride,
  report: Report,
  role: Role,
) {
  // A crossing is counted only if it was under way and has settled, and only in the player's build.
  claim before Spots.add_clean_crossing(_, id, build, _) {
    build == old player.run.build and any crossing in old player.crossings.unfinished {
      crossing.spot == id and crossing.has_settled(path.from, report, old state.radius)
    }
  }

  // It's a replay exactly if this stride or an earlier one of it repeated the spot's approach.
  claim before Spots.add_clean_crossing(_, id, _, is_replay) {
    any crossing in old player.crossings.unfinished {
      crossing.spot == id
        and is_replay
          == (crossing.is_replay
            or (old state).spots.has_approach_along(id, path, old state.radius))
    }
  }

  // One begins only at a spot that this path enters.
  claim before Crossings.enter(_, id, center, time) {
    role.enters_spots
      and time == report.time
      and any (entered, place) in (old state).spots.entered_by(path, old state.radius) {
        entered == id and place.center == center
      }
  }

  claim state.keeps_records_of(old state)

  build = player.run.build
  if role.is_visit {
    for point in path.points(spacing: visit_spacing(state.radius)) {
      state.coverage.add_visit(point, build, state.radius)
    }
  }

  if role.is_traffic {
    state.traffic.add_crossings(player.footprints.follow(path, state.radius), build)
  }

  if role.enters_spots {
    for (id, place) in state.spots.entered_by(path, state.radius) {
      invariant every crossing in player.crossings.unfinished {
        crossing.last_near == report.time or (old player.crossings.unfinished).has(crossing)
      }

      player.crossings.enter(id, place.center, report.time)
    }
  }

  if role.can_be_clean {
    count_clean_crossings(edit state, name, edit player, path, report)
  }
}

// Points this close can't skip a tile's height, on the way up or down.
fn visit_spacing(radius: Radius) -> Int { radius / 2 }

fn count_clean_crossings(
  edit state: State,
  name: PlayerName,
  edit player: Player,
  path: Stride,
  report: Report,
) {
  claim state.keeps_records_of(old state)

  player.crossings.note_replays(path, state.spots, state.radius)
  for crossing in player.crossings.finish(path.from, report, state.radius) {
    invariant state.keeps_records_of(old state)

    state.spots.add_clean_crossing(crossing.spot, player.run.build, crossing.is_replay)
    if crossing.is_replay {
      state.jobs.count_replay(name, crossing.spot, player.run.build)
    }
  }
}

spec fn got_through(player: Player, crossing: Crossing, radius: Int) -> Bool {
  player.latest is some(last) and last.point.z + radius >= crossing.center.z
}

// Counts the crossings that a spawn cuts short. A player that's taken from under a spot may have
// fallen there, and then the incident that it has yet to report is its crossing.
pub fn record_spawn(edit state: State, player: Player) {
  // Just those are counted whose spot is at most a radius above the player, in the player's build.
  claim Spots.add_cut_short_crossing.calls.size == player.crossings.unfinished.count(
    crossing => got_through(player, crossing, old state.radius)
  )
  claim before Spots.add_cut_short_crossing(_, id, build) {
    build == player.run.build and any crossing in player.crossings.unfinished {
      crossing.spot == id and got_through(player, crossing, old state.radius)
    }
  }

  claim state.keeps_records_of(old state)

  last = player.latest else return
  for crossing in player.crossings.unfinished {
    invariant state.keeps_records_of(old state)

    if crossing.center.z - last.point.z <= state.radius {
      state.spots.add_cut_short_crossing(crossing.spot, player.run.build)
    }
  }
}
