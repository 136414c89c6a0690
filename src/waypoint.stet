// A step of the way that a player came. Steps are spaced in distance, so that standing still
// doesn't push out the way there, and in time, so that there are few in the five seconds that a
// fall may take to be reported.
import ./datagram { GameTime }
import ./space { Point, Radius }

const min_interval = 250  // milliseconds

fn spacing(radius: Radius) -> Int { radius / 2 }

pub data Waypoint { time: GameTime, point: Point }

// These two say whether the next waypoint would be too close to this one.
pub fn Waypoint.is_too_recent(self, time: GameTime) -> Bool { time - @time < min_interval }

pub fn Waypoint.is_too_near(self, point: Point, radius: Radius) -> Bool {
  point.is_within(spacing(radius), @point)
}
