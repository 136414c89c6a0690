// A slow, plain version of clustering, clean crossings and replays, written from docs/rules.md. It
// keeps every report and looks back over them, and shares no code with the server. It's given the
// spots' approaches, and whether a player is in trouble. It only knows paths along an axis.
import ./datagram { Build, Report }
import ./space { Point }

pub data Sighting {
  player: Text,
  run: Int,
  build: Build,
  report: Report,
  is_in_trouble: Bool,
  is_new_incident: Bool,
  approaches: List<List<Point>>,  // each spot's steps, which end at the incident
}

pub data Spot { incidents: List<Sighting>, clean: List<Build> = [], replays: List<Build> = [] }

// A sighting, and the spots that the player entered on its way there.
data Entry { sighting: Sighting, entered: List<Int> }

pub type Model {
  radius: Int,
  pub readonly spots: List<Spot> = [],

  // Each player's reports since its last trouble, spawn, gap or restart.
  walks: Map<Text, List<Entry>> = Map(),
}

pub fn Model.new(radius: Int) -> Model { Model { radius } }

fn distance(a: Point, b: Point) -> F64 {
  F64((a.x - b.x).pow(2) + (a.y - b.y).pow(2) + (a.z - b.z).pow(2)).sqrt()
}

pub fn Spot.center(self) -> Point { @incidents[0].report.point }

fn Spot.covers(self, point: Point, radius: Int) -> Bool {
  distance(point, @center()) <= F64(radius)
    and @incidents.all(incident => (incident.report.point.z - point.z).abs() <= radius)
}

fn nearest_point(from: Point, to: Point, target: Point) -> Point {
  Point {
    x: target.x.clamp(min(from.x, to.x), max(from.x, to.x)),
    y: target.y.clamp(min(from.y, to.y), max(from.y, to.y)),
    z: target.z.clamp(min(from.z, to.z), max(from.z, to.z)),
  }
}

fn Spot.is_entered(self, from: Point, to: Point, radius: Int) -> Bool {
  not @covers(from, radius) and @covers(nearest_point(from, to, @center()), radius)
}

fn repeats(from: Point, to: Point, steps: [Point], radius: Int) -> Bool {
  (incident, half) = (steps[steps.size - 1], F64(radius) / 2.0)
  if distance(nearest_point(from, to, incident), incident) > half { return false }
  at = steps.find_last_where(step => distance(step, incident) > half) else return true

  // The leg has to go the stride's way by at least as much as it goes across it.
  (a, b) = (steps[at], steps[at + 1])
  ahead = (b.x - a.x) * (to.x - from.x).sign()
    + (b.y - a.y) * (to.y - from.y).sign()
    + (b.z - a.z) * (to.z - from.z).sign()
  F64(ahead) >= (distance(a, b).powi(2) - F64(ahead * ahead)).sqrt() - 0.000_001
}

fn carries_on(last: Sighting, next: Sighting, radius: Int) -> Bool {
  elapsed = next.report.time - last.report.time
  last.run == next.run
    and not (last.is_in_trouble or next.is_in_trouble)
    and next.report.event is :at
    and elapsed <= 2_000
    and distance(last.report.point, next.report.point) <= F64(10 * min(radius, elapsed))
}

// Returns whether a walk has entered a spot, and has had five seconds away since it last did.
fn Model.has_crossed(self, walk: [Entry], spot: Int) -> Bool {
  start = walk.find_last_where(entry => entry.entered.has(spot)) else return false
  var last_near = walk[start].sighting.report.time
  center = @spots[spot].center()
  for at in start + 1..walk.size {
    Report { time, point, .. } = walk[at].sighting.report
    if distance(point, center) <= F64(2 * @radius) { last_near = time }
    if distance(walk[at - 1].sighting.report.point, center) <= F64(@radius) { last_near = time }
    if time - last_near >= 5_000 { return true }
  }

  false
}

// Returns whether the crossing that ends this walk had a stride that repeated the spot's approach.
fn Model.is_replay(self, walk: [Entry], spot: Int) -> Bool {
  for at in reverse 1..walk.size {
    if at < walk.size - 1 and @has_crossed(walk[..at + 1], spot) { return false }
    if not walk[..at + 1].any(entry => entry.entered.has(spot)) { return false }
    (last, next) = (walk[at - 1].sighting, walk[at].sighting)
    if repeats(last.report.point, next.report.point, next.approaches[spot], @radius) { return true }
  }

  false
}

fn Model.add_incident(edit self, incident: Sighting) {
  point = incident.report.point
  nearest =
    @spots.find_min_by(spot => (not spot.covers(point, @radius), distance(point, spot.center())))
  if nearest is some(at) and @spots[at].covers(point, @radius) {
    @spots[at].incidents.push(incident)
  } else {
    @spots.push(Spot { incidents: [incident] })
  }
}

pub fn Model.add(edit self, sighting: Sighting) {
  if sighting.is_new_incident { @add_incident(sighting) }

  var before = List<Entry>(), entered = List<Int>()
  if @walks.get(sighting.player) is some(walk)
      and walk.last()?.sighting is some(last)
      and carries_on(last, sighting, @radius) {
    before = walk
    for at, spot in @spots {
      if spot.is_entered(last.report.point, sighting.report.point, @radius) { entered.push(at) }
    }
  }

  after = before + [Entry { sighting, entered }]
  for at in 0..@spots.size {
    if @has_crossed(after, at) and not @has_crossed(before, at) {
      @spots[at].clean.push(sighting.build)
      if @is_replay(after, at) { @spots[at].replays.push(sighting.build) }
    }
  }

  @walks[sighting.player] = after
}
