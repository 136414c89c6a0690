// What we remember of a player between datagrams.
import ./condition { Condition }
import ./crossings { Crossings }
import ./datagram { GameTime, Header, Refusal, Report }
import ./grid { Cell }
import ./runs { Run }
import ./settling { settle_time }
import ./space { Radius }
import ./traffic { Footprints }
import ./trail { Trail }

pub data Player {
  run: Run,
  latest: Report? = none,  // in this run
  condition: Condition = Condition {},
  crossings: Crossings = Crossings {},
  footprints: Footprints = Footprints {},
  trail: Trail = Trail {},
}

// Returns the player that a datagram carries on from.
pub fn resume(saved: Player?, header: Header) -> Player fails Refusal {
  // A new run has no path or crossings behind it, and keeps the trouble only in the same build.
  claim if succeeds and saved is some(was) {
    if was.run.id == header.run {
      result == was
    } else {
      result.latest is none
        and result.crossings.unfinished.is_empty()
        and result.condition
          == if was.run.build == header.build { was.condition } else { Condition {} }
    }
  }

  run = runs.run_for(saved?.run, header)
  player = saved else return Player { run }
  if player.run.id == run.id { return player }

  // A player that's restarted where it was stuck is still stuck, but a new build is a new test.
  if player.run.build == run.build {
    Player { run, condition: player.condition }
  } else {
    Player { run }
  }
}

// Returns the report that the player traveled from, or none if it was put where it is now.
pub fn Player.move(edit self, report: Report) -> Report? {
  previous = replace(edit @latest, report)
  if report.event is not :spawn { return previous }
  @footprints = Footprints {}  // It's a new walk, however near the last one ended.
  none
}

// Returns whether the player has passed near a cell in the time that a fall may take to report.
pub fn Player.has_just_passed(self, cell: Cell, now: GameTime, radius: Radius) -> Bool {
  @trail.strides_since(now - settle_time, radius)
    .any(path => traffic.passes_near(path, cell, radius))
}
