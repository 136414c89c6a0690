// How a player got to an incident, for a designer to walk again, and which one a spot keeps.
import ./datagram { Build, IncidentKind, PlayerName }
import ./waypoint { Waypoint }

pub data Approach {
  player: PlayerName,
  build: Build,
  kind: IncidentKind,
  lead_up: List<Waypoint>,
  incident: Waypoint,
}

// What's known of a spot's incidents, besides how many there were.
pub data Symptoms { kinds: List<IncidentKind>, approach: Approach }

// An approach has to show a way there, and then the newest build's is the likeliest to still work.
fn Approach.merit(self) -> (Bool, Build, Size) { (not @lead_up.is_empty(), @build, @lead_up.size) }

pub fn Symptoms.add(edit self, approach: Approach) {
  _ = @kinds.push_unique(approach.kind)
  if approach.merit() > @approach.merit() { @approach = approach }
}
