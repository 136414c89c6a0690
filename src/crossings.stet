// Finds a player's clean crossings. A crossing begins when the player travels into a spot, and is
// clean once the player has been away for the settling time, since a fall is noticed late.
import ./datagram { GameTime, Report }
import ./space { Point, Radius }
import ./spots { SpotId }
import ./trouble { is_away, settle_time }

pub data Crossing { spot: SpotId, center: Point, last_near: GameTime }

pub data Crossings { unfinished: List<Crossing> = [] }

// Call this when the player is in trouble, or its path is unknown.
pub fn Crossings.spoil(edit self) { @unfinished.clear() }

// A player that comes back before it has settled is still on the same crossing.
pub fn Crossings.enter(edit self, spot: SpotId, center: Point, time: GameTime) {
  @unfinished.retain(crossing => crossing.spot != spot)
  @unfinished.push(Crossing { spot, center, last_near: time })
}

// Returns the crossings that this report shows to have been clean.
pub fn Crossings.finish(edit self, report: Report, radius: Radius) -> List<Crossing> {
  // The player is away from each of them, and was last near it at least five seconds ago.
  claim every crossing in result {
    space.squared_distance(report.point, crossing.center) > 4 * radius * radius
      and report.time - crossing.last_near >= 5_000
  }

  for edit crossing in @unfinished {
    if not is_away(report.point, crossing.center, radius) { crossing.last_near = report.time }
  }

  clean = @unfinished.filter(crossing => report.time - crossing.last_near >= settle_time)
  @unfinished.retain(crossing => report.time - crossing.last_near < settle_time)
  clean
}
