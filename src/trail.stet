// Where a player has lately been, since its last spawn. That's enough for an approach, besides the
// last five seconds, which may turn out to have been a fall.
import ./datagram { Report }
import ./fall_start { count_before_fall }
import ./jumps { take_back_jump, without_jumps }
import ./settling { settle_time }
import ./space { Radius }
import ./stride { Stride }
import ./waypoint { Waypoint }

const max_waypoints = 32  // in an approach

pub data Trail { waypoints: List<Waypoint> = [] }

pub fn Trail.add(edit self, report: Report, radius: Radius) {
  if report.event is :spawn { @waypoints.clear() }
  if @waypoints.last() is some(last) {
    if last.is_too_recent(report.time) or last.is_too_near(report.point, radius) { return }
  }

  @waypoints.push(Waypoint { time: report.time, point: report.point })
  settled = @waypoints.partition_point(waypoint => report.time - waypoint.time > settle_time)
  if settled > max_waypoints {
    way = without_jumps(@waypoints[..settled], radius)
    @waypoints = way.last_items(max_waypoints) + @waypoints[settled..]
  }
}

// Returns the known paths between waypoints that ended at this time or later.
pub fn Trail.strides_since(self, time: Int, radius: Radius) -> List<Stride> {
  var strides = List<Stride>(), previous: Report? = none
  for waypoint in @waypoints {
    report = Report { time: waypoint.time, event: :at, point: waypoint.point }
    if report.time >= time and stride.between(previous, report, radius) is some(path) {
      strides.push(path)
    }

    previous = report
  }

  strides
}

// Returns the steps of the approach to an incident, apart from the incident itself.
pub fn Trail.lead_up_to(self, incident: Report, radius: Radius) -> List<Waypoint> {
  var way = without_jumps(@waypoints[..count_before_fall(@waypoints, incident)], radius)
  take_back_jump(edit way, incident.point, radius)
  copy way.last_items(max_waypoints)
}

// Returns whether the incident is a fall that began before the last waypoint.
pub fn Trail.has_gone_past_fall(self, incident: Report) -> Bool {
  count_before_fall(@waypoints, incident) < @waypoints.size
}
