// Whether a stride repeats the end of an approach. Lengths are compared by their squares, with no
// rounding, so a stride at exactly half a radius or 45 degrees does.
import ./approach { Approach }
import ./space { Radius }
import ./stride { Stride }

// Runs from the last step that's over half a radius from the incident to the next step.
pub fn final_leg(approach: Approach, radius: Radius) -> Stride? {
  incident = approach.incident.point
  at = try approach.lead_up.find_last_where(step => not step.point.is_within_half(radius, incident))
  next = approach.lead_up.get(at + 1) else approach.incident
  Stride { from: approach.lead_up[at].point, to: next.point }
}

// The cosine of 45 degrees has a square of one half. A path that goes nowhere has no direction.
fn heads_along(path: Stride, leg: Stride) -> Bool {
  along = path.dot(leg)
  along > 0 and 2 * i128(along) * along >= i128(path.dot(path)) * leg.dot(leg)
}

// Returns whether a clean crossing with this stride is a replay.
pub fn repeats(path: Stride, approach: Approach, radius: Radius) -> Bool {
  if not path.passes_within_half(radius, approach.incident.point) { return false }
  leg = final_leg(approach, radius) else return true
  heads_along(path, leg)
}
