// The path between two reports, which is taken for a straight line if they're close enough.
import ./datagram { Report }
import ./space { Point, Radius }

pub const max_silence = 2_000  // milliseconds
const max_radii = 10
const max_speed = 10  // centimeters a millisecond, or 360 km/h

pub data Stride { from: Point, to: Point }

// **Gaps.** There's one after over two seconds or ten radii, or at over 360 km/h.
pub spec fn is_gap(last: Report, report: Report, radius: Radius) -> Bool {
  elapsed = report.time - last.time
  squared_length = space.squared_distance(report.point, last.point)
  not (0 <= elapsed <= 2_000)
    or squared_length > 100 * radius * radius
    or squared_length > 100 * elapsed * elapsed
}

// Returns none if we can't say which way the player came, as after a teleport that it didn't
// report.
pub fn between(previous: Report?, report: Report, radius: Radius) -> Stride? {
  claim if previous is some(last) and not is_gap(last, report, radius) {
    result == Stride { from: last.point, to: report.point }
  } else {
    result is none
  }

  before = try previous
  elapsed = report.time - before.time
  if not (0 <= elapsed <= max_silence) { return none }
  if not report.point.is_within(min(max_radii * radius, max_speed * elapsed), before.point) {
    return none
  }

  Stride { from: before.point, to: report.point }
}

// Returns the point that's `part` of `whole` of the way along.
pub fn Stride.point_at(self, part: Int, whole: Int) -> Point {
  require 0 <= part <= whole and whole > 0
  claim min(@from.z, @to.z) <= result.z <= max(@from.z, @to.z)

  Point {
    x: @from.x + (@to.x - @from.x) * part / whole,
    y: @from.y + (@to.y - @from.y) * part / whole,
    z: @from.z + (@to.z - @from.z) * part / whole,
  }
}

// Returns points no further apart than `spacing`, which include the end but not the start.
pub fn Stride.points(self, spacing: Int) -> List<Point> {
  count = space.squared_distance(@from, @to).isqrt() / spacing + 1
  List.filled_by(count, i => @point_at(i + 1, count))
}

// Returns the dot product of the two displacements.
pub fn Stride.dot(self, other: Stride) -> Int {
  (@to.x - @from.x) * (other.to.x - other.from.x)
    + (@to.y - @from.y) * (other.to.y - other.from.y)
    + (@to.z - @from.z) * (other.to.z - other.from.z)
}

// Returns the point at which it climbs or drops through a height.
pub fn Stride.at_height(self, z: Int) -> Point? {
  claim if result is some(point) { min(@from.z, @to.z) <= point.z <= max(@from.z, @to.z) }

  if @from.z == @to.z or not (min(@from.z, @to.z) <= z <= max(@from.z, @to.z)) { return none }
  @point_at((z - @from.z).abs(), (@to.z - @from.z).abs())
}

// There are three ways to measure from a stride to a point. Each rounds differently, so one can't
// stand in for another without changing some answers.

// This rounds each coordinate toward the start. It's for entering a spot, and can overflow on a
// stride that's a gap.
pub fn Stride.nearest_to(self, target: Point) -> Point {
  claim min(@from.z, @to.z) <= result.z <= max(@from.z, @to.z)

  whole = space.squared_distance(@from, @to)
  part = @dot(Stride { from: @from, to: target })
  if part <= 0 { @from } else if part >= whole { @to } else { @point_at(part, whole) }
}

// This is exact, since a replay may pass at just half a radius.
pub fn Stride.passes_within_half(self, radius: Radius, target: Point) -> Bool {
  whole = space.squared_distance(@from, @to)
  part = @dot(Stride { from: @from, to: target })
  if part <= 0 { return @from.is_within_half(radius, target) }
  if part >= whole { return @to.is_within_half(radius, target) }

  // This is the squared distance from the stride's line, times `whole`.
  off_line = i128(space.squared_distance(@from, target)) * whole - i128(part) * part
  4 * off_line <= i128(radius * radius) * whole
}

// This is as seen from above, in whole centimeters. It's for finding where a fall began, so the
// stride may be a gap of any length.
pub fn Stride.flat_distance_to(self, target: Point) -> Int {
  (dx, dy, x, y) = (@to.x - @from.x, @to.y - @from.y, target.x - @from.x, target.y - @from.y)
  along = x * dx + y * dy
  if along <= 0 { return space.flat_distance(@from, target) }
  if along >= dx * dx + dy * dy { return space.flat_distance(@to, target) }
  (x * dy - y * dx).abs() / space.flat_distance(@from, @to)
}
