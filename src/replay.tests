import random
import ./draw { draw_point }
import ./routes { point }
import ./space { Point, squared_distance }
import ./waypoint { Waypoint }

// Returns an approach by these steps to an incident at the origin.
fn by_way_of(steps: [Point]) -> Approach {
  lead_up = steps.map(point => Waypoint { time: 0, point })
  incident = Waypoint { time: 0, point: point(0) }
  Approach { player: "ann", build: 1, kind: :fell, lead_up, incident }
}

fn way(from: Point, to: Point) -> Stride { Stride { from, to } }

test "a final leg begins at the last step that's over half a radius from the incident" {
  expect final_leg(by_way_of([point(-900), point(-101)]), 200) == way(point(-101), point(0))
  expect final_leg(by_way_of([point(-900), point(0, 100), point(50)]), 200)
    == way(point(-900), point(0, 100))
  expect final_leg(by_way_of([point(-900), point(0), point(0, 0, 101)]), 200)
    == way(point(0, 0, 101), point(0))
  expect final_leg(by_way_of([point(-100), point(100)]), 200) is none
  expect final_leg(by_way_of([]), 200) is none
}

test "half of an odd radius isn't rounded" {
  (y, is_within) = each((10, true), (11, false))
  expect (final_leg(by_way_of([point(100, y)]), 201) is none) == is_within
  expect repeats(way(point(-500, y, 100), point(500, y, 100)), by_way_of([]), 201) == is_within
}

test "a stride has to pass within half a radius, between its own ends" {
  from_west = by_way_of([point(-450)])
  (from, to, expected) = each(
    (point(-300, 100), point(300, 100), true),
    (point(-300, 101), point(300, 101), false),
    (point(-300, 60, -80), point(300, 60, -80), true),
    (point(-300, 60, -81), point(300, 60, -81), false),
    (point(-300), point(-100), true),
    (point(-300), point(-101), false),
    (point(100), point(300), true),
    (point(101), point(300), false),
  )

  expect repeats(way(from, to), from_west, 200) == expected
}

test "a stride has to be within 45 degrees of the final leg, if there is one" {
  (to, expected) = each(
    (point(300, 300), true),
    (point(300, 301), false),
    (point(500, -300, 400), true),
    (point(500, -300, 401), false),
    (point(0, 300), false),
    (point(-300), false),
    (point(0), false),
  )

  expect repeats(way(point(0), to), by_way_of([point(-450)]), 200) == expected
  expect repeats(way(point(0), to), by_way_of([point(-100)]), 200)
}

test "a final leg can come from the far corner of the world" {
  far = point(-100_000_000, -100_000_000, -100_000_000)
  expect repeats(way(far, point(100_000_000, 100_000_000, 100_000_000)), by_way_of([far]), 10_000)
}

fn length(path: Stride) -> F64 { F64(squared_distance(path.from, path.to)).sqrt() }

test "a stride at any slant is judged as a walk of small steps and a protractor would" (seed: u64) {
  var rng = random.new(seed)
  for _ in 0..50 {
    (path, start) =
      (way(draw_point(edit rng, 300), draw_point(edit rng, 300)), draw_point(edit rng, 300))
    leg = way(start, point(0))
    if length(leg) <= 100.0 or length(path) == 0.0 { continue }

    // The path and the leg, laid end to end, make a triangle.
    (from, to) = (path.from, path.to)
    third = length(way(start, point(to.x - from.x, to.y - from.y, to.z - from.z)))
    (a, b) = (length(path), length(leg))
    degrees = ((third * third - a * a - b * b) / (2.0 * a * b)).acos().to_degrees()

    // Rounding blurs a distance by up to three.
    steps = path.points(spacing: 1)
    if repeats(path, by_way_of([start]), 200) {
      expect degrees < 45.001 and steps.any(step => step.is_within(103, point(0)))
    } else {
      expect not (degrees < 44.999 and steps.any(step => step.is_within(97, point(0))))
    }
  }
}
