// What's sent to the designers' port, a line at a time. docs/reference.md has the format.
import ./coverage { Region }
import ./datagram { Build, PlayerName, parse_build, parse_positive }
import ./space { Point }
import ./spots { SpotId }

const default_count = 20

pub type Query =
  | worst(count: Int)
  | fixed(count: Int)
  | spot(SpotId)
  | untested(Region, since: Build)
  | retests(Build, count: Int)
  | closed

pub type Command = job(PlayerName, Build) | close(SpotId, Build) | reopen(SpotId)

// A query only reads, and a command changes what's saved.
pub type Request = query(Query) | command(Command)

// Why a request has no answer. The designer is sent "ERR" and the case's name.
pub type Rejection =
  | unknown  // There's no such command.
  | args     // Its arguments are wrong.
  | missing  // There's no such spot.
  | build    // The spot has an incident in that build or a newer one.
  | unsaved  // The disk or memory is full or failing.

pub fn parse(line: [u8]) -> Request fails Rejection {
  text = line.utf8() else fail rejection_if_not_text(line)
  match text.words().list() {
    ["WORST"] => :query(:worst(default_count))
    ["WORST", count] => :query(:worst(positive(count)))
    ["FIXED"] => :query(:fixed(default_count))
    ["FIXED", count] => :query(:fixed(positive(count)))
    ["SPOT", id] => :query(:spot(positive(id)))
    ["UNTESTED", a, b] => :query(:untested(region(a, b), since: 0))
    ["UNTESTED", a, b, build] => :query(:untested(region(a, b), since: build_number(build)))
    ["RETESTS", build] => :query(:retests(build_number(build), default_count))
    ["RETESTS", build, count] => :query(:retests(build_number(build), positive(count)))
    ["CLOSED"] => :query(:closed)
    ["JOB", player, build] => :command(:job(player_name(player), build_number(build)))
    ["CLOSE", id, build] => :command(:close(positive(id), build_number(build)))
    ["REOPEN", id] => :command(:reopen(positive(id)))
    ["WORST" | "FIXED" | "SPOT" | "UNTESTED" | "RETESTS" | "CLOSED", ..] => fail :args
    ["JOB" | "CLOSE" | "REOPEN", ..] => fail :args
    else => fail :unknown
  }
}

// A line that isn't UTF-8 is taken for another protocol, which closes the connection. But the
// requests about jobs and closed spots keep it open whatever their arguments are, such as a
// player's name in another encoding.
fn rejection_if_not_text(line: [u8]) -> Rejection {
  first_word = line.words().first()?.utf8()
  if first_word is some("JOB" | "CLOSE" | "REOPEN" | "CLOSED") { :args } else { :unknown }
}

fn positive(word: Str) -> Int fails Rejection { parse_positive(word) else fail :args }

fn build_number(word: Str) -> Build fails Rejection { parse_build(word) else fail :args }

fn player_name(word: Str) -> PlayerName fails Rejection { PlayerName.of(word) else fail :args }

fn region(a: Str, b: Str) -> Region fails Rejection {
  coverage.region_between(corner(a), corner(b)) else fail :args
}

fn corner(word: Str) -> Point fails Rejection {
  [x, y, z] = word.split(',').list() else fail :args
  space.parse_point(x, y, z) else fail :args
}
