// Where a spot is. Its center is its first incident and never moves, so a string of incidents along
// a wall or up a staircase can't drag it away, or join two floors.
import server/store
import ./space { Coordinate, Point, Radius }

pub type Place {
  pub readonly center: Point,
  pub readonly radius: Radius,
  pub readonly lowest: Coordinate,  // the height of its lowest incident
  pub readonly highest: Coordinate,
}
  // **Floors.** A spot's incidents are never further apart in height than the radius.
  claim @lowest <= @center.z <= @highest and @highest - @lowest <= @radius

pub Place is store.Row

pub fn Place.new(first_incident: Point, radius: Radius) -> Place {
  claim result.center == first_incident and result.radius == radius
  claim result.lowest == first_incident.z == result.highest

  Place { center: first_incident, radius, lowest: first_incident.z, highest: first_incident.z }
}

// Returns whether an incident at this point could belong here. Being near the center isn't enough,
// since the floors just above and just below it may both be.
pub fn Place.covers(self, point: Point) -> Bool {
  spec dx = point.x - @center.x
  spec dy = point.y - @center.y
  spec dz = point.z - @center.z
  spec is_near = dx * dx + dy * dy + dz * dz <= @radius * @radius
  spec is_level = (point.z - @lowest).abs() <= @radius and (point.z - @highest).abs() <= @radius

  claim result == (is_near and is_level)

  point.is_within(@radius, @center) and max(@highest, point.z) - min(@lowest, point.z) <= @radius
}

pub fn Place.admit(edit self, incident: Point) {
  require @covers(incident)

  // The heights go on spanning every incident, so the claim on Place is about all of them.
  claim @lowest == min(old @lowest, incident.z) and @highest == max(old @highest, incident.z)
  claim @center == old @center and @radius == old @radius

  @lowest = min(@lowest, incident.z)
  @highest = max(@highest, incident.z)
}
