// What a player sends: a header, and then a report on each line. docs/reference.md has the format.
import ./space { Point }

// A larger build is a newer one.
pub type Build = Int where it >= 0

// Milliseconds of game time, from whatever start the player likes.
pub type GameTime = Size

// Names are shown in designers' terminals, so they're printable ASCII.
pub type PlayerName = Text where 1 <= it.size <= 64 and it.bytes.all(byte => byte is '!'..='~')

pub data Header { player: PlayerName, build: Build, run: Int, number: Int }

pub type IncidentKind = stuck | fell | other

pub type Event =
  | at     // The player has traveled here.
  | spawn  // The player was put here, by a spawn or a teleport.
  | incident(IncidentKind)

pub data Report { time: GameTime, event: Event, point: Point }

// Why a datagram wasn't taken. The player is sent the case's name.
pub type Refusal =
  | malformed  // A report can't be read, or there are none.
  | stale      // The player has begun a later run.
  | build      // The run began in another build.
  | time       // A report is earlier than the one before it.

pub const first_word = "REPORT "

pub fn parse_header(line: [u8]) -> Header? {
  ["REPORT", player, build, run, number] = (try line.utf8()).words().list() else return none
  Header {
    player: try PlayerName.of(player),
    build: try parse_build(build),
    run: try parse_positive(run),
    number: try parse_positive(number),
  }
}

pub fn parse_build(word: Str) -> Build? { Build.of(try word.to_int()) }

pub fn parse_positive(word: Str) -> Int? {
  number = try word.to_int()
  if number >= 1 { number } else { none }
}

pub fn parse_reports(body: [u8]) -> List<Report> fails Refusal {
  text = body.utf8() else fail :malformed
  var reports = List<Report>()
  for line in text.lines() { reports.push(parse_report(line) else fail :malformed) }

  if reports.is_empty() { fail :malformed }
  reports
}

fn parse_report(line: Str) -> Report? {
  [time, event, x, y, z] = line.words().list() else return none
  Report {
    time: try GameTime.of(try time.to_int()),
    event: try parse_event(event),
    point: try space.parse_point(x, y, z),
  }
}

fn parse_event(word: Str) -> Event? {
  match word {
    "at" => :at
    "spawn" => :spawn
    else => :incident(try IncidentKind.from_name(word))
  }
}
