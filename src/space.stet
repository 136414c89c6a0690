// Points in the world. Lengths are whole centimeters, so every comparison is exact, and z is up.

// The world may reach 1,000 km from its origin.
pub type Coordinate = Int where -100_000_000 <= it <= 100_000_000

pub data Point { x: Coordinate, y: Coordinate, z: Coordinate }

// The clustering radius, which is also the scale of the server's grids.
pub type Radius = Int where 10 <= it <= 10_000

pub fn squared_distance(a: Point, b: Point) -> Int {
  // Other claims measure with this.
  claim result == (a.x - b.x) * (a.x - b.x) + (a.y - b.y) * (a.y - b.y) + (a.z - b.z) * (a.z - b.z)

  dx = a.x - b.x
  dy = a.y - b.y
  dz = a.z - b.z
  dx * dx + dy * dy + dz * dz
}

// These two round down.
pub fn distance(a: Point, b: Point) -> Int { squared_distance(a, b).isqrt() }

pub fn flat_distance(a: Point, b: Point) -> Int { distance(a, Point { ..b, z: a.z }) }

pub fn Point.is_within(self, distance: Int, other: Point) -> Bool {
  squared_distance(self, other) <= distance * distance
}

// Half of an odd distance isn't rounded.
pub fn Point.is_within_half(self, distance: Int, other: Point) -> Bool {
  4 * squared_distance(self, other) <= distance * distance
}

pub fn parse_point(x: Str, y: Str, z: Str) -> Point? {
  Point { x: try parse_coordinate(x), y: try parse_coordinate(y), z: try parse_coordinate(z) }
}

fn parse_coordinate(word: Str) -> Coordinate? { Coordinate.of(try word.to_int()) }

expect parse_point("-100000000", "0", "100000000")
  == Point { x: -100_000_000, y: 0, z: 100_000_000 }

expect parse_point("0", "100000001", "0") is none
expect parse_point("0", "0", "1.5") is none
