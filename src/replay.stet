// Whether a stride repeats the end of an approach. Lengths are compared by their squares, with no
// rounding, so a stride at exactly half a radius or 45 degrees does.
import ./approach { Approach }
import ./space { Point, Radius, squared_distance }
import ./stride { Stride }

fn is_near(point: Point, incident: Point, radius: Radius) -> Bool {
  4 * squared_distance(point, incident) <= radius * radius
}

// Runs from the last step that's over half a radius from the incident to the next step.
pub fn final_leg(approach: Approach, radius: Radius) -> Stride? {
  incident = approach.incident.point
  at = try approach.lead_up.find_last_where(step => not is_near(step.point, incident, radius))
  next = approach.lead_up.get(at + 1) else approach.incident
  Stride { from: approach.lead_up[at].point, to: next.point }
}

fn passes(path: Stride, incident: Point, radius: Radius) -> Bool {
  whole = squared_distance(path.from, path.to)
  part = path.dot(Stride { from: path.from, to: incident })
  if part <= 0 { return is_near(path.from, incident, radius) }
  if part >= whole { return is_near(path.to, incident, radius) }

  // This is the squared distance from the path's line, times `whole`.
  off_line = i128(squared_distance(path.from, incident)) * whole - i128(part) * part
  4 * off_line <= i128(radius * radius) * whole
}

// The cosine of 45 degrees has a square of one half. A path that goes nowhere has no direction.
fn heads_along(path: Stride, leg: Stride) -> Bool {
  along = path.dot(leg)
  along > 0 and 2 * i128(along) * along >= i128(path.dot(path)) * leg.dot(leg)
}

// Returns whether a clean crossing with this stride is a replay.
pub fn repeats(path: Stride, approach: Approach, radius: Radius) -> Bool {
  if not passes(path, approach.incident.point, radius) { return false }
  leg = final_leg(approach, radius) else return true
  heads_along(path, leg)
}
