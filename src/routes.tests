// The ways that players go in tests, with a server or without.
import ./datagram { Event }
import ./space { Point }

// A player's reports, which are a second apart.
pub type Route = List<(Event, Point)>

pub fn point(x: Int, y: Int = 0, z: Int = 0) -> Point { Point { x, y, z } }

pub fn moved(from: Point, step: Point, times: Int = 1) -> Point {
  point(from.x + step.x * times, from.y + step.y * times, from.z + step.z * times)
}

// Begins with a spawn, and goes on by equal strides.
pub fn straight(from: Point, stride: Point, reports: Int, last: Event = :at) -> Route {
  List.filled_by(reports, i => {
    event: Event = if i == 0 { :spawn } else if i == reports - 1 { last } else { :at }
    (event, moved(from, stride, i))
  })
}

// A walk comes from the west, is at this point in its third report, and goes on until its crossing
// is clean.
pub fn walk(x: Int = 100, y: Int = 100, z: Int = 0) -> Route {
  straight(point(x - 900, y, z), point(450), reports: 10)
}

// A fall begins as a walk does, and ends at that point.
pub fn fall(y: Int = 100) -> Route { walk(y: y)[..2] + [(:incident(:fell), point(100, y))] }

// Returns the height of a player that takes off at time 0, and again `rest` ms after each landing.
pub fn jump_height(time: Int, peak: Int, rest: Int) -> Int {
  in_air = (8_163 * peak).isqrt()  // under ordinary gravity
  phase = time % (in_air + rest)
  max(4 * peak * phase * (in_air - phase) / (in_air * in_air), 0)
}

// A walk back passes the same way from the east.
pub fn walk_back() -> Route { straight(point(1_000, 100), point(-450), reports: 10) }
