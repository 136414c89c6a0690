import random
import ./draw { draw_point }

// Returns the spot that each incident joins, with a radius of 200.
fn cluster(incidents: [Point]) -> List<SpotId> {
  var spots = Spots(), ids = List<SpotId>()
  for point in incidents { ids.push(spots.add_incident(point, 1, 200).spot) }

  ids
}

fn along(xs: [space.Coordinate]) -> List<SpotId> { cluster(xs.map(x => Point { x, y: 0, z: 0 })) }

fn above(zs: [space.Coordinate]) -> List<SpotId> { cluster(zs.map(z => Point { x: 0, y: 0, z })) }

test "an incident joins a spot up to exactly the radius away" {
  expect along([0, 200, -200, 201]) == [1, 1, 1, 2]
  expect above([0, 200]) == [1, 1]
  expect above([0, 201]) == [1, 2]
  expect cluster([Point { x: 0, y: 0, z: 0 }, Point { x: 120, y: 120, z: 120 }]) == [1, 2]
}

test "an incident joins the nearest spot, or the older of two that are as near" {
  expect along([150, -150, -1, 1, 0]) == [1, 2, 2, 1, 1]
}

test "incidents on a staircase don't join two floors" {
  expect above([0, 100, 200, 300, 400]) == [1, 1, 1, 2, 2]
  expect above([150, 0, 300]) == [1, 1, 2]
}

test "spots are found at the ends of the world" {
  expect along([100_000_000, -100_000_000, 99_999_900, -99_999_900]) == [1, 2, 1, 2]
}

// These straddle the corner where eight buckets meet.
type Nearby = Int where -300 <= it <= 300

test "a spot is on one floor, and a new one opens only if no other fits" (
  coordinates: List<(Nearby, Nearby, Nearby)>,
) {
  points = coordinates.map(((x, y, z)) => Point { x, y, z })
  var members = Map<SpotId, List<Point>>()
  for at, id in cluster(points) {
    point = points[at]
    if members.get(id) is some(earlier) {
      expect fits(point, earlier)
    } else {
      expect not members.any((_, earlier) => fits(point, earlier))
    }

    members.get_or_insert(id, []).push(point)
  }
}

fn fits(point: Point, members: [Point]) -> Bool {
  first = members[0]
  distance = (point.x - first.x).pow(2) + (point.y - first.y).pow(2) + (point.z - first.z).pow(2)
  distance <= 200 * 200 and members.all(member => (member.z - point.z).abs() <= 200)
}

test "the store's rule notices a spot that's moved or removed" {
  var before = Spots(), moved = Spots()
  _ = before.add_incident(Point { x: 0, y: 0, z: 0 }, 1, 200)
  _ = moved.add_incident(Point { x: 1, y: 0, z: 0 }, 1, 200)
  expect before.keeps_places_of(Spots())
  expect not Spots().keeps_places_of(before)
  expect not moved.keeps_places_of(before)
}

test "the store's rule notices a history that's removed, or any count that goes down" {
  var before = Spots()
  _ = before.add_incident(Point { x: 0, y: 0, z: 0 }, 7, 200, earlier: 5)
  for build in [7, 9] {
    _ = before.add_incident(Point { x: 0, y: 0, z: 0 }, build, 200)
  }

  before.add_clean_crossing(1, 8)

  (earlier, incident_build, clean_build) = (each(4, 5, 6), each(7, 8), each(8, 9))
  var history = History(7, earlier), after = copy before
  for build in [incident_build, 9] { history.add_incident(build) }
  history.add_clean_crossing(clean_build)
  after.histories.put(1, history)
  expect after.keeps_histories_of(before)
    == (earlier >= 5 and incident_build == 7 and clean_build == 8)

  after.histories.remove(1)
  expect not after.keeps_histories_of(before)
}

test "a spot keeps its number and its history in a later build" {
  var spots = Spots()
  for build in [7, 7, 9] {
    expect spots.add_incident(Point { x: build, y: 0, z: 0 }, build, 200).spot == 1
  }

  history = spots.histories.get(1) else panic("no history")
  expect [7, 8, 9].map(build => history.in_build(build).incidents) == [2, 0, 1]
}

test "a stride at any slant enters a spot just when some point of it is inside" (seed: u64) {
  var rng = random.new(seed), spots = Spots()
  center = Point { x: 0, y: 0, z: 0 }
  for z in [0, rng.below(401) - 200] { _ = spots.add_incident(Point { ..center, z }, 1, 200) }
  place = spots.places.get(1) else panic("no spot")

  for _ in 0..30 {
    path = Stride { from: draw_point(edit rng, 400), to: draw_point(edit rng, 400) }
    if place.covers(path.from) { continue }

    // These steps are under a centimeter long. Rounding blurs a distance by up to three.
    (bottom, top) = (place.highest - 200, place.lowest + 200)
    if spots.entered_by(path, 200).is_empty() {
      for step in 0..=2_000 {
        exact_z = F64(path.from.z) + F64((path.to.z - path.from.z) * step) / 2_000.0
        is_level = F64(bottom) <= exact_z <= F64(top)
        expect not (is_level and path.point_at(step, 2_000).is_within(197, center))
      }
    } else {
      expect path.points(spacing: 1).any(it => bottom <= it.z <= top and it.is_within(203, center))
    }
  }
}
