// How a player got to an incident, for a designer to walk again.
import ./datagram { Build, GameTime, IncidentKind, PlayerName, Report }
import ./settling { settle_time }
import ./space { Point, Radius }
import ./stride { Stride }

// Waypoints are spaced in distance, so that standing still doesn't push out the way there, and in
// time, so that there are few in the five seconds that a fall may take to be reported.
const max_waypoints = 32
const min_interval = 250  // milliseconds

pub data Waypoint { time: GameTime, point: Point }

// Where a player has lately been, since its last spawn. That's enough for an approach, besides the
// last five seconds, which may turn out to have been a fall.
pub data Trail { waypoints: List<Waypoint> = [] }

pub data Approach {
  player: PlayerName,
  build: Build,
  kind: IncidentKind,
  lead_up: List<Waypoint>,
  incident: Waypoint,
}

// What's known of a spot's incidents, besides how many there were.
pub data Symptoms { kinds: List<IncidentKind>, approach: Approach }

pub fn Trail.add(edit self, report: Report, radius: Radius) {
  if report.event is :spawn { @waypoints.clear() }
  if @waypoints.last() is some(last) {
    if report.time - last.time < min_interval or report.point.is_within(radius / 2, last.point) {
      return
    }
  }

  @waypoints.push(Waypoint { time: report.time, point: report.point })
  settled = @waypoints.partition_point(waypoint => report.time - waypoint.time > settle_time)
  if settled > max_waypoints {
    way = without_jumps(@waypoints[..settled], radius)
    @waypoints = way.last_items(max_waypoints) + @waypoints[settled..]
  }
}

// Returns the known paths between waypoints that ended at this time or later.
pub fn Trail.strides_since(self, time: Int, radius: Radius) -> List<Stride> {
  var strides = List<Stride>(), previous: Report? = none
  for waypoint in @waypoints {
    report = Report { time: waypoint.time, event: :at, point: waypoint.point }
    if report.time >= time and stride.between(previous, report, radius) is some(path) {
      strides.push(path)
    }

    previous = report
  }

  strides
}

pub fn Trail.lead_up_to(self, incident: Report, radius: Radius) -> List<Waypoint> {
  var way = without_jumps(@waypoints[..@count_before(incident)], radius)
  take_back_jump(edit way, incident.point, radius)
  copy way.last_items(max_waypoints)
}

pub fn Trail.has_gone_past(self, incident: Report) -> Bool {
  @count_before(incident) < @waypoints.size
}

// Returns how many of the waypoints came before an incident. A fall is reported at the point where
// it began, perhaps seconds later, so it's put where that point best fits into the way.
fn Trail.count_before(self, incident: Report) -> Size {
  // Only a fall leaves any out, and never the first.
  claim min(@waypoints.size, 1) <= result <= @waypoints.size
  claim incident.event is :incident(:fell) or result == @waypoints.size

  // What's left out is from the last five seconds, or is on the way down and below the fall.
  claim every at in result..@waypoints.size {
    incident.time - @waypoints[at].time <= 5_000
      or @waypoints[at].point.z < min(@waypoints[at - 1].point.z, incident.point.z)
  }

  if incident.event is not :incident(:fell) { return @waypoints.size }

  fall = incident.point
  last = @waypoints.last()?.point else return 0
  var count = @waypoints.size, least = space.distance(last, fall) + max(fall.z - last.z, 0)
  for at in reverse 1..@waypoints.size {
    (from, to) = (@waypoints[at - 1].point, @waypoints[at].point)
    is_way_down = to.z < min(from.z, fall.z)
    if incident.time - @waypoints[at].time > settle_time and not is_way_down { break }

    here = misfit(Stride { from, to }, fall)
    if here <= least {
      least = here
      count = if to == fall { at + 1 } else { at }
    }

    // A player that heads for the place, and isn't below it, hadn't already fallen there.
    if to.z >= fall.z and space.flat_distance(to, fall) < space.flat_distance(from, fall) { break }
  }

  count
}

// Returns how badly it fits that a fall began during a stride. That's the detour by way of the
// fall, plus how far the stride is to the side of it, and how far all of the stride is below it.
fn misfit(path: Stride, fall: Point) -> Int {
  Stride { from, to } = path
  detour = space.distance(from, fall) + space.distance(fall, to) - space.distance(from, to)
  detour + path.flat_distance_to(fall) + max(fall.z - max(from.z, to.z), 0)
}

fn without_jumps(waypoints: [Waypoint], radius: Radius) -> List<Waypoint> {
  var way = List<Waypoint>()
  for waypoint in waypoints {
    take_back_jump(edit way, waypoint.point, radius)
    if way.last()?.point.is_within(radius / 2, waypoint.point) != true { way.push(waypoint) }
  }

  way
}

// Removes the end of a way, as far as the player went straight up and has now come straight down.
fn take_back_jump(edit way: List<Waypoint>, landing: Point, radius: Radius) {
  while way.size >= 2 {
    (before, top) = (way[way.size - 2].point, way[way.size - 1].point)
    if not is_over(top, landing, radius) { return }

    // A player can take off between two reports. But it may be at the top of a drop, if that's
    // nearer than the landing to where the ground was heading.
    if not is_over(top, before, radius) {
      ground = height_ahead(way[..way.size - 1], top, radius)
      if top.z - ground <= ground - landing.z { return }
    }

    _ = way.pop()
  }
}

fn is_over(top: Point, bottom: Point, radius: Radius) -> Bool {
  top.z - bottom.z > radius / 4 and space.flat_distance(top, bottom) < radius / 2
}

// Returns the height that a way would have at a point, if it kept the slope of its last stride. A
// stride that's on the spot says nothing about the slope.
fn height_ahead(way: [Waypoint], point: Point, radius: Radius) -> Int {
  last = way[way.size - 1].point
  before = way.get(way.size - 2)?.point else return last.z
  run = space.flat_distance(before, last)
  if run < radius / 2 { return last.z }
  last.z + (last.z - before.z) * space.flat_distance(last, point) / run
}

// An approach has to show a way there, and then the newest build's is the likeliest to still work.
fn Approach.merit(self) -> (Bool, Build, Size) { (not @lead_up.is_empty(), @build, @lead_up.size) }

pub fn Symptoms.add(edit self, approach: Approach) {
  _ = @kinds.push_unique(approach.kind)
  if approach.merit() > @approach.merit() { @approach = approach }
}
