// Starts the real main on a simulated network, disk and clock. The tests here are of starting and
// stopping, and those in scenes/ are of what it does in between.
import server/scenarios { checkpoint, send_sigterm, start, write_bytes }
import ./routes { fall }
import ./scenes/client { ask, play }
import ./scenes/expected { only_spot_1 }

with scenarios

const addresses: List<Text> = ["--players", "127.0.0.1:8091", "--designers", "127.0.0.1:8090"]

pub fn with_server(options: List<Text>, scenario: fn()) {
  scenarios.run(main, settings: addresses + options, scenario)
}

// Its radius is 100 cm, and any three clean crossings can fix a spot.
pub fn with_small_server(scenario: fn()) {
  with_server(["--min-clean", "3", "--min-replays", "0", "--radius", "100"], scenario)
}

// Runs a server that has had one fall in build 1.
pub fn after_a_fall(options: List<Text>, scenario: fn()) {
  with_server(options, () => {
    play("finder", fall(), build: 1)
    scenario()
  })
}

// Shuts the server down, and starts it with just these options.
pub fn restart(options: List<Text>) { start(addresses + options) }

test "a shutdown doesn't wait for an idle designer" {
  with_small_server(() => {
    expect write_bytes("designer", "WORST\n", 1s).bytes() == "OK 0\n"
    since = checkpoint()
    send_sigterm()
    expect since.exit_codes() == [0] and checkpoint().at - since.at < 1000
  })
}

test "a second server on the same data exits with 3, and the first goes on answering" {
  after_a_fall([], () => {
    second = scenarios.run_command("--players 127.0.0.1:8093 --designers 127.0.0.1:8092")
    expect second.exit_code == 3
    expect ask("WORST") == only_spot_1
  })
}

test "an option that's out of range exits with 2" {
  scenarios.run(main, autostart: false, () => {
    for option in ["--radius 9", "--min-clean 0", "--job-seconds 0"] {
      expect scenarios.run_command("{addresses.join(" ")} {option}").exit_code == 2
    }
  })
}
