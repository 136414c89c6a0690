// How a player got to an incident, for a designer to walk again.
import ./datagram { Build, GameTime, IncidentKind, PlayerName, Report }
import ./space { Point, Radius }
import ./stride { Stride }
import ./trouble { settle_time }

// Waypoints are spaced in distance, so that standing still doesn't push out the way there, and in
// time, so that a trail outlasts a fall that's reported late.
const max_waypoints = 32
const min_interval = 250  // milliseconds

pub data Waypoint { time: GameTime, point: Point }

// Where a player has lately been, since its last spawn.
pub data Trail { waypoints: List<Waypoint> = [] }

pub data Approach {
  player: PlayerName,
  build: Build,
  kind: IncidentKind,
  lead_up: List<Waypoint>,
  incident: Waypoint,
}

// What's known of a spot's incidents, besides how many there were.
pub data Symptoms { kinds: List<IncidentKind>, approach: Approach }

pub fn Trail.add(edit self, report: Report, radius: Radius) {
  if report.event is :spawn { @waypoints.clear() }
  if @waypoints.last() is some(last) {
    if report.time - last.time < min_interval or report.point.is_within(radius / 2, last.point) {
      return
    }
  }

  if @waypoints.size >= max_waypoints { _ = @waypoints.remove(0) }
  @waypoints.push(Waypoint { time: report.time, point: report.point })
}

// Returns the known paths between waypoints that ended at this time or later.
pub fn Trail.strides_since(self, time: Int, radius: Radius) -> List<Stride> {
  var strides = List<Stride>(), previous: Report? = none
  for waypoint in @waypoints {
    report = Report { time: waypoint.time, event: :at, point: waypoint.point }
    if report.time >= time and stride.between(previous, report, radius) is some(path) {
      strides.push(path)
    }

    previous = report
  }

  strides
}

// A fall is reported at the point where it began, so the way down from there is left out.
pub fn Trail.lead_up_to(self, incident: Report, radius: Radius) -> List<Waypoint> {
  if incident.event is not :incident(:fell) { return @waypoints }

  var end = @first_drop_below(incident, radius) else @waypoints.size
  while end >= 2 {
    height = @waypoints[end - 1].point.z
    if height >= incident.point.z or height >= @waypoints[end - 2].point.z { break }
    end -= 1
  }

  copy @waypoints[..end]
}

// A player may land and walk on before it reports a fall. If it's still on a lower floor, this
// returns the waypoint at which it came down there, unless that was too long ago to be the fall.
fn Trail.first_drop_below(self, fall: Report, radius: Radius) -> Size? {
  // No waypoint from that one on is on the fall's own floor.
  claim if result is some(drop) {
    every i in drop..@waypoints.size { @waypoints[i].point.z < fall.point.z - radius }
  }

  var first: Size? = none
  for at in reverse 1..@waypoints.size {
    Waypoint { time, point } = @waypoints[at]
    if fall.point.z - point.z <= radius or fall.time - time > settle_time { break }
    if point.z < @waypoints[at - 1].point.z { first = at }
  }

  first
}

// An approach has to show a way there, and then the newest build's is the likeliest to still work.
fn Approach.merit(self) -> (Bool, Build, Size) { (not @lead_up.is_empty(), @build, @lead_up.size) }

pub fn Symptoms.add(edit self, approach: Approach) {
  _ = @kinds.push_unique(approach.kind)
  if approach.merit() > @approach.merit() { @approach = approach }
}
