// Finds where in a way a fall began. It's reported at that point, but perhaps seconds later, so
// it's put where the point fits best.
import ./datagram { Report }
import ./settling { settle_time }
import ./space { Point }
import ./stride { Stride }
import ./waypoint { Waypoint }

// Returns how many of the waypoints came before a fall began. For any other incident, that's all.
pub fn count_before_fall(waypoints: [Waypoint], incident: Report) -> Size {
  // Only a fall leaves any out, and never the first.
  claim min(waypoints.size, 1) <= result <= waypoints.size
  claim incident.event is :incident(:fell) or result == waypoints.size

  // What's left out is from the last five seconds, or is on the way down and below the fall.
  claim every at in result..waypoints.size {
    incident.time - waypoints[at].time <= 5_000
      or waypoints[at].point.z < min(waypoints[at - 1].point.z, incident.point.z)
  }

  if incident.event is not :incident(:fell) { return waypoints.size }

  fall = incident.point
  last = waypoints.last()?.point else return 0
  var count = waypoints.size, least = space.distance(last, fall) + max(fall.z - last.z, 0)
  for at in reverse 1..waypoints.size {
    (from, to) = (waypoints[at - 1].point, waypoints[at].point)
    is_way_down = to.z < min(from.z, fall.z)
    if incident.time - waypoints[at].time > settle_time and not is_way_down { break }

    here = misfit(Stride { from, to }, fall)
    if here <= least {
      least = here
      count = if to == fall { at + 1 } else { at }
    }

    // A player that heads for the place, and isn't below it, hadn't already fallen there.
    if to.z >= fall.z and space.flat_distance(to, fall) < space.flat_distance(from, fall) { break }
  }

  count
}

// Returns how badly it fits that a fall began during a stride. That's the detour by way of the
// fall, plus how far the stride is to the side of it, and how far all of the stride is below it.
fn misfit(path: Stride, fall: Point) -> Int {
  Stride { from, to } = path
  detour = space.distance(from, fall) + space.distance(fall, to) - space.distance(from, to)
  detour + path.flat_distance_to(fall) + max(fall.z - max(from.z, to.z), 0)
}
