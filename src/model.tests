// A slow, plain version of clustering and clean crossings, written from README.md. It keeps every
// report and looks back over them, and shares no code with the server. Whether a player is in
// trouble is given to it. It only knows paths that run along an axis.
import ./datagram { Build, Report }
import ./space { Point }

pub data Sighting {
  player: Text,
  run: Int,
  build: Build,
  report: Report,
  is_in_trouble: Bool,
  is_new_incident: Bool,
}

pub data Spot { incidents: List<Sighting>, clean: List<Build> = [] }

// A sighting, and the spots that the player entered on its way there.
data Entry { sighting: Sighting, entered: List<Int> }

pub type Model {
  radius: Int,
  pub readonly spots: List<Spot> = [],

  // Each player's reports since its last trouble, spawn, gap or restart.
  walks: Map<Text, List<Entry>> = Map(),
}

pub fn Model.new(radius: Int) -> Model { Model { radius } }

fn distance(a: Point, b: Point) -> F64 {
  F64((a.x - b.x).pow(2) + (a.y - b.y).pow(2) + (a.z - b.z).pow(2)).sqrt()
}

pub fn Spot.center(self) -> Point { @incidents[0].report.point }

fn Spot.covers(self, point: Point, radius: Int) -> Bool {
  distance(point, @center()) <= F64(radius)
    and @incidents.all(incident => (incident.report.point.z - point.z).abs() <= radius)
}

fn Spot.is_entered(self, from: Point, to: Point, radius: Int) -> Bool {
  nearest = Point {
    x: @center().x.clamp(min(from.x, to.x), max(from.x, to.x)),
    y: @center().y.clamp(min(from.y, to.y), max(from.y, to.y)),
    z: @center().z.clamp(min(from.z, to.z), max(from.z, to.z)),
  }

  not @covers(from, radius) and @covers(nearest, radius)
}

fn carries_on(last: Sighting, next: Sighting, radius: Int) -> Bool {
  elapsed = next.report.time - last.report.time
  last.run == next.run
    and not (last.is_in_trouble or next.is_in_trouble)
    and next.report.event is :at
    and elapsed <= 2_000
    and distance(last.report.point, next.report.point) <= F64(10 * min(radius, elapsed))
}

// Returns whether a walk has entered a spot, and has had five seconds away since it last did.
fn Model.has_crossed(self, walk: [Entry], spot: Int) -> Bool {
  start = walk.find_last_where(entry => entry.entered.has(spot)) else return false
  var last_near = walk[start].sighting.report.time
  center = @spots[spot].center()
  for at in start + 1..walk.size {
    Report { time, point, .. } = walk[at].sighting.report
    if distance(point, center) <= F64(2 * @radius) { last_near = time }
    if distance(walk[at - 1].sighting.report.point, center) <= F64(@radius) { last_near = time }
    if time - last_near >= 5_000 { return true }
  }

  false
}

fn Model.add_incident(edit self, incident: Sighting) {
  point = incident.report.point
  nearest =
    @spots.find_min_by(spot => (not spot.covers(point, @radius), distance(point, spot.center())))
  if nearest is some(at) and @spots[at].covers(point, @radius) {
    @spots[at].incidents.push(incident)
  } else {
    @spots.push(Spot { incidents: [incident] })
  }
}

pub fn Model.add(edit self, sighting: Sighting) {
  if sighting.is_new_incident { @add_incident(sighting) }

  var before = List<Entry>(), entered = List<Int>()
  if @walks.get(sighting.player) is some(walk)
      and walk.last()?.sighting is some(last)
      and carries_on(last, sighting, @radius) {
    before = walk
    for at, spot in @spots {
      if spot.is_entered(last.report.point, sighting.report.point, @radius) { entered.push(at) }
    }
  }

  after = before + [Entry { sighting, entered }]
  for at in 0..@spots.size {
    if @has_crossed(after, at) and not @has_crossed(before, at) {
      @spots[at].clean.push(sighting.build)
    }
  }

  @walks[sighting.player] = after
}
