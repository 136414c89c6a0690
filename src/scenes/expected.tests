// Replies that several scenes expect, after a fall at y=100 in build 1 and perhaps one at y=5100.

pub const first_fall = "fell at=100,100,0 build=1 incidents=1 crossings=1 rate=100.00%"

// This is the reply to WORST when it lists just spot 1.
pub const only_spot_1: Text = "OK 1\nspot 1 open {first_fall} clean_since=0 needs=20"

// Returns the reply to JOB.
pub fn job(spot: Int, walks: Int) -> Text {
  y = if spot == 1 { 100 } else { 5_100 }
  steps = "step -2000ms -800,{y},0\nstep -1000ms -350,{y},0\nstep 0ms 100,{y},0"
  "OK 4\njob {spot} walks={walks}\n{steps}"
}

// Returns the reply to RETESTS when just spot 1 is due.
pub fn ready(counts: Str) -> Text { "OK 1\nretest 1 ready {counts}" }
