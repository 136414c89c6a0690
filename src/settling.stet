// How long and how far a player has to go before we believe that it's clear of a place. That ends
// both its trouble and its crossings.
import ./space { Point, Radius }

// This is in milliseconds. It's also how late a fall may be reported.
pub const settle_time = 5_000

// This is further than the radius, so that jitter at the edge of a spot doesn't leave and return.
pub fn is_away(point: Point, from: Point, radius: Radius) -> Bool {
  not point.is_within(2 * radius, from)
}
