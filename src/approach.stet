// How a player got to an incident, for a designer to walk again.
import ./datagram { Build, IncidentKind, PlayerName, Report }
import ./jumps { take_back_jump, without_jumps }
import ./settling { settle_time }
import ./space { Point, Radius }
import ./stride { Stride }
import ./waypoint { Waypoint }

const max_waypoints = 32

// Where a player has lately been, since its last spawn. That's enough for an approach, besides the
// last five seconds, which may turn out to have been a fall.
pub data Trail { waypoints: List<Waypoint> = [] }

pub data Approach {
  player: PlayerName,
  build: Build,
  kind: IncidentKind,
  lead_up: List<Waypoint>,
  incident: Waypoint,
}

// What's known of a spot's incidents, besides how many there were.
pub data Symptoms { kinds: List<IncidentKind>, approach: Approach }

pub fn Trail.add(edit self, report: Report, radius: Radius) {
  if report.event is :spawn { @waypoints.clear() }
  if @waypoints.last() is some(last) {
    if last.is_too_recent(report.time) or last.is_too_near(report.point, radius) { return }
  }

  @waypoints.push(Waypoint { time: report.time, point: report.point })
  settled = @waypoints.partition_point(waypoint => report.time - waypoint.time > settle_time)
  if settled > max_waypoints {
    way = without_jumps(@waypoints[..settled], radius)
    @waypoints = way.last_items(max_waypoints) + @waypoints[settled..]
  }
}

// Returns the known paths between waypoints that ended at this time or later.
pub fn Trail.strides_since(self, time: Int, radius: Radius) -> List<Stride> {
  var strides = List<Stride>(), previous: Report? = none
  for waypoint in @waypoints {
    report = Report { time: waypoint.time, event: :at, point: waypoint.point }
    if report.time >= time and stride.between(previous, report, radius) is some(path) {
      strides.push(path)
    }

    previous = report
  }

  strides
}

pub fn Trail.lead_up_to(self, incident: Report, radius: Radius) -> List<Waypoint> {
  var way = without_jumps(@waypoints[..@count_before(incident)], radius)
  take_back_jump(edit way, incident.point, radius)
  copy way.last_items(max_waypoints)
}

pub fn Trail.has_gone_past(self, incident: Report) -> Bool {
  @count_before(incident) < @waypoints.size
}

// Returns how many of the waypoints came before an incident. A fall is reported at the point where
// it began, perhaps seconds later, so it's put where that point best fits into the way.
fn Trail.count_before(self, incident: Report) -> Size {
  // Only a fall leaves any out, and never the first.
  claim min(@waypoints.size, 1) <= result <= @waypoints.size
  claim incident.event is :incident(:fell) or result == @waypoints.size

  // What's left out is from the last five seconds, or is on the way down and below the fall.
  claim every at in result..@waypoints.size {
    incident.time - @waypoints[at].time <= 5_000
      or @waypoints[at].point.z < min(@waypoints[at - 1].point.z, incident.point.z)
  }

  if incident.event is not :incident(:fell) { return @waypoints.size }

  fall = incident.point
  last = @waypoints.last()?.point else return 0
  var count = @waypoints.size, least = space.distance(last, fall) + max(fall.z - last.z, 0)
  for at in reverse 1..@waypoints.size {
    (from, to) = (@waypoints[at - 1].point, @waypoints[at].point)
    is_way_down = to.z < min(from.z, fall.z)
    if incident.time - @waypoints[at].time > settle_time and not is_way_down { break }

    here = misfit(Stride { from, to }, fall)
    if here <= least {
      least = here
      count = if to == fall { at + 1 } else { at }
    }

    // A player that heads for the place, and isn't below it, hadn't already fallen there.
    if to.z >= fall.z and space.flat_distance(to, fall) < space.flat_distance(from, fall) { break }
  }

  count
}

// Returns how badly it fits that a fall began during a stride. That's the detour by way of the
// fall, plus how far the stride is to the side of it, and how far all of the stride is below it.
fn misfit(path: Stride, fall: Point) -> Int {
  Stride { from, to } = path
  detour = space.distance(from, fall) + space.distance(fall, to) - space.distance(from, to)
  detour + path.flat_distance_to(fall) + max(fall.z - max(from.z, to.z), 0)
}

// An approach has to show a way there, and then the newest build's is the likeliest to still work.
fn Approach.merit(self) -> (Bool, Build, Size) { (not @lead_up.is_empty(), @build, @lead_up.size) }

pub fn Symptoms.add(edit self, approach: Approach) {
  _ = @kinds.push_unique(approach.kind)
  if approach.merit() > @approach.merit() { @approach = approach }
}
