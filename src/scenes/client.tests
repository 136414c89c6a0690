// Helpers that play the designers and players of a running server.
import net
import server/scenarios { checkpoint, udp_connect_to, write_bytes }
import ../routes { Route, point, straight }

const players_port: net.Port = 8091

// Sends a query on a new connection, and returns the reply.
pub fn ask(query: Str) -> Text {
  reply = write_bytes("designer", "{query}\n", 10s).bytes().utf8_lossy()
  scenarios.close("designer")
  reply.trim_end()
}

// Sends a line, and returns the reply. The connection stays open for the next.
pub fn say(line: [u8]) -> Text {
  write_bytes("same-designer", concat([line, "\n"]), 10s).bytes().utf8_lossy().trim_end()
}

// Sends a datagram, and returns the reply, which is empty if there wasn't one.
pub fn send(socket: Str, datagram: Str) -> Text {
  udp_connect_to(socket, players_port)
  write_bytes(socket, datagram, 10s).bytes().utf8_lossy().trim_end()
}

pub fn datagram_of(
  player: Str,
  build: Int,
  reports: [Text],
  run: Int = 1,
  number: Int = 1,
) -> Text {
  "REPORT {player} {build} {run} {number}\n{reports.join("\n")}"
}

pub fn reports_of(route: Route) -> List<Text> {
  List.filled_by(route.size, second => {
    (event, at) = route[second]
    word = match event {
      :at => "at"
      :spawn => "spawn"
      :incident(kind) => kind.name
    }

    "{second * 1_000} {word} {at.x} {at.y} {at.z}"
  })
}

pub data Run { player: Text, build: Int, id: Int, sent: Int = 0 }

// It's numbered by the clock, so it's later than any of the player's others.
pub fn begin_run(player: Str, build: Int) -> Run { Run { player, build, id: checkpoint().at + 1 } }

// Returns once all of these reports have been acknowledged.
pub fn Run.send(edit self, reports: [Text]) {
  for some_reports in reports.chunks(1_000) {
    @sent += 1
    expect send(@player, datagram_of(@player, @build, some_reports, @id, @sent))
      == "ACK {@id} {@sent}"
  }
}

pub fn send_run(player: Str, build: Int, reports: [Text]) {
  var run = begin_run(player, build)
  run.send(reports)
}

// Each time is a new run.
pub fn play(player: Str, route: Route, build: Int, times: Int = 1) {
  for _ in 0..times { send_run(player, build, reports_of(route)) }
}

// Returns a datagram in which a player runs through the origin, and on for five seconds.
pub fn crossing(player: Str, build: Int) -> Text {
  datagram_of(player, build, reports_of(straight(point(-300), point(600), reports: 7)))
}
