// Takes jumps on the spot out of a way. A stuck player may make so many that they'd push out the
// way there, and one at the end would turn the final leg upward.
import ./space { Point, Radius }
import ./waypoint { Waypoint }

// A jump goes higher than this.
fn min_height(radius: Radius) -> Int { radius / 4 }

// A player that goes this far to the side is no longer on the spot.
fn max_sway(radius: Radius) -> Int { radius / 2 }

pub fn without_jumps(waypoints: [Waypoint], radius: Radius) -> List<Waypoint> {
  var way = List<Waypoint>()
  for waypoint in waypoints {
    take_back_jump(edit way, waypoint.point, radius)
    if way.last()?.is_too_near(waypoint.point, radius) != true { way.push(waypoint) }
  }

  way
}

// Removes the end of a way, as far as the player went straight up and has now come straight down.
pub fn take_back_jump(edit way: List<Waypoint>, landing: Point, radius: Radius) {
  while way.size >= 2 {
    (before, top) = (way[way.size - 2].point, way[way.size - 1].point)
    if not is_over(top, landing, radius) { return }

    // A player can take off between two reports. But it may be at the top of a drop, if that's
    // nearer than the landing to where the ground was heading.
    if not is_over(top, before, radius) {
      ground = height_ahead(way[..way.size - 1], top, radius)
      if top.z - ground <= ground - landing.z { return }
    }

    _ = way.pop()
  }
}

fn is_over(top: Point, bottom: Point, radius: Radius) -> Bool {
  top.z - bottom.z > min_height(radius) and space.flat_distance(top, bottom) < max_sway(radius)
}

// Returns the height that a way would have at a point, if it kept the slope of its last stride. A
// stride that's on the spot says nothing about the slope.
fn height_ahead(way: [Waypoint], point: Point, radius: Radius) -> Int {
  last = way[way.size - 1].point
  before = way.get(way.size - 2)?.point else return last.z
  run = space.flat_distance(before, last)
  if run < max_sway(radius) { return last.z }
  last.z + (last.z - before.z) * space.flat_distance(last, point) / run
}
