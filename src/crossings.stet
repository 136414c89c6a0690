// Finds a player's clean crossings. A crossing begins when the player travels into a spot, and is
// clean once the player has been away for the settling time, since a fall is noticed late.
import ./datagram { GameTime, Report }
import ./settling { is_away, settle_time }
import ./space { Point, Radius }
import ./spots { SpotId, Spots }
import ./stride { Stride }

pub data Crossing {
  spot: SpotId,
  center: Point,
  last_near: GameTime,
  is_replay: Bool = false,  // whether a stride so far has repeated the spot's approach
}

// The stride ended within two radii, or began within one.
spec fn Crossing.is_near(self, from: Point, report: Report, radius: Radius) -> Bool {
  space.squared_distance(report.point, @center) <= 4 * radius * radius
    or space.squared_distance(from, @center) <= radius * radius
}

// This stride isn't near, and the last that was ended at least five seconds ago.
pub spec fn Crossing.has_settled(self, from: Point, report: Report, radius: Radius) -> Bool {
  not @is_near(from, report, radius) and report.time - @last_near >= 5_000
}

pub data Crossings { unfinished: List<Crossing> = [] }

// Call this when the player is in trouble, or its path is unknown.
pub fn Crossings.spoil(edit self) { @unfinished.clear() }

// A player that comes back before it has settled is still on the same crossing.
pub fn Crossings.enter(edit self, spot: SpotId, center: Point, time: GameTime) {
  claim @unfinished.count(crossing => crossing.spot == spot) == 1
  claim every crossing in @unfinished {
    if crossing.spot == spot {
      crossing.center == center and crossing.last_near == time
    } else {
      (old @unfinished).has(crossing)
    }
  }

  is_replay = @unfinished.any(crossing => crossing.spot == spot and crossing.is_replay)
  @unfinished.retain(crossing => crossing.spot != spot)
  @unfinished.push(Crossing { spot, center, last_near: time, is_replay })
}

// A stride is judged as it's made, since the spot may have another approach by the crossing's end.
pub fn Crossings.note_replays(edit self, path: Stride, spots: Spots, radius: Radius) {
  claim @unfinished.size == (old @unfinished).size and every at, was in old @unfinished {
    spec is_replay = was.is_replay or spots.has_approach_along(was.spot, path, radius)
    @unfinished[at] == Crossing { ..was, is_replay }
  }

  for edit crossing in @unfinished {
    crossing.is_replay = crossing.is_replay or spots.is_replayed_by(crossing.spot, path, radius)
  }
}

// Returns the crossings that the stride to this report shows to have been clean.
pub fn Crossings.finish(edit self, from: Point, report: Report, radius: Radius) -> List<Crossing> {
  // They're just those that were under way and have settled.
  claim every crossing in result {
    (old @unfinished).has(crossing) and crossing.has_settled(from, report, radius)
  }

  claim every crossing in old @unfinished {
    if crossing.has_settled(from, report, radius) { result.has(crossing) }
  }

  // None is left to be counted again, and a report near one begins its wait again.
  claim every crossing in @unfinished {
    not crossing.has_settled(from, report, radius)
      and (not crossing.is_near(from, report, radius) or crossing.last_near == report.time)
  }

  for edit crossing in @unfinished {
    // A fall could have begun at any time in the stride that leaves a spot.
    was_inside = from.is_within(radius, crossing.center)
    if was_inside or not is_away(report.point, crossing.center, radius) {
      crossing.last_near = report.time
    }
  }

  clean = @unfinished.filter(crossing => report.time - crossing.last_near >= settle_time)
  @unfinished.retain(crossing => report.time - crossing.last_near < settle_time)
  clean
}
