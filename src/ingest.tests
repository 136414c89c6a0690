import random
import ./datagram { Event }
import ./draw { pick }
import ./model { Model, Sighting }
import ./playtest { Bot }
import ./routes { point }
import ./space { Point }

// Besides the middle of the world, try its corner.
type Offset = Int where -700 <= it <= 700
type Pause = Int where 0 <= it <= 6_000
type Few = Int where 0 <= it <= 1

type Step = report(bot: Few, Event, Offset, Offset, Pause) | restart(bot: Few, build: Few)

test "whatever players report, every query answers, and no incident is made up" (
  steps: List<Step>,
  is_at_edge: Bool,
) {
  var state = State {}, bots = [Bot { name: "ann" }, Bot { name: "bo" }], reported = 0
  base = if is_at_edge { 100_000_000 - 700 } else { 0 }
  for step in steps {
    match step {
      :report(bot, event, x, z, pause) => {
        bots[bot].report(edit state, event, point(base + x, -base, base + z), after: pause)
        if event is :incident(_) { reported += 1 }
      }
      :restart(bot, build) => bots[bot].restart(build)
    }
  }

  counted = playtest.incidents(state)
  expect counted.sum() <= reported and counted.is_empty() == (reported == 0)

  listed = playtest.ask(state, :worst(1_000), 1).size + playtest.ask(state, :fixed(1_000), 1).size
  expect listed == counted.size
  for id in 1..=listed { expect playtest.ask(state, :spot(id), 1).size >= 4 }
}

// Returns a run in a small yard. Its steps are quarters of a radius, so that they often end exactly
// on a limit. The yard lies across the corner where eight of the index's buckets meet.
fn roam(edit rng: random.Rng, radius: Int) -> List<Report> {
  var reports = List<Report>(), time = 0, place = [0; 3]
  for _ in 0..100 {
    axis = pick(edit rng, [0, 0, 0, 1, 1, 2])
    reach = [24, 8, 5][axis]
    place[axis] = (rng.below(2 * reach + 1) - reach) * radius / 4
    time += if rng.below(20) == 0 {
      pick(edit rng, [0, 20, 2_001])
    } else {
      1_000 + 500 * rng.below(3)
    }

    event: Event = match rng.below(50) {
      0 => :spawn
      1..=3 => :incident(:stuck)
      else => :at
    }

    reports.push(Report { time, event, point: point(place[0], place[1], place[2]) })
  }

  reports
}

// Sends one report, and returns what was made of it.
fn send_one(edit state: State, header: Header, report: Report) -> Sighting {
  counted = playtest.incidents(state).sum()
  expect apply(edit state, header, [report]) == header.number
  Sighting {
    player: header.player,
    run: header.run,
    build: header.build,
    report,
    is_in_trouble: state.players.get(header.player)?.condition.trouble is not none,
    is_new_incident: playtest.incidents(state).sum() > counted,
    approaches: state.spots.symptoms.all().values().map(symptoms => {
      (symptoms.approach.lead_up + [symptoms.approach.incident]).map(step => step.point)
    }),
  }
}

test "spots and their counts agree with a plain model" (seed: u64) {
  var rng = random.new(seed)
  radius = pick(edit rng, [10, 100, 200, 333])
  var state = State { radius }, plain = Model(radius)
  for run in 1..=2 {
    players = ["ann", "bo"].map(name => (name, rng.below(3), roam(edit rng, radius)))
    for number in 1..=100 {
      for (player, build, reports) in players {
        plain.add(send_one(edit state, Header { player, build, run, number }, reports[number - 1]))
      }
    }
  }

  expect state.spots.places.all().values().map(place => place.center)
    == plain.spots.map(spot => spot.center())
  for at, spot in plain.spots {
    for build in 0..3 {
      tally = playtest.tally(state, spot: at + 1, build)
      expect tally.incidents == spot.incidents.count(incident => incident.build == build)
      expect tally.clean == spot.clean.count(each => each == build)
      expect tally.replays == spot.replays.count(each => each == build)
    }
  }
}

fn all_spots(state: State) -> List<List<Text>> {
  state.spots.places.all().keys().map(id => playtest.ask(state, :spot(id), 1))
}

test "a run gives the same spots however it's split up, repeated and reordered" (seed: u64) {
  var rng = random.new(seed), whole = State {}, state = State {}, taken = 0
  reports = roam(edit rng, 200)
  header = Header { player: "ann", build: 1, run: 1, number: 1 }
  expect apply(edit whole, header, reports) == 1

  datagrams = reports.chunks(1 + rng.below(20)).list()
  while taken < datagrams.size {
    number = (taken - 1 + rng.below(5)).clamp(1, datagrams.size)
    if number == taken + 1 { taken = number }
    expect apply(edit state, Header { ..header, number }, datagrams[number - 1]) == taken
  }

  expect all_spots(state) == all_spots(whole)
}

test "reports from anywhere in the world, at any time, are all taken" (
  reports: List<(Event, Point, u32, Bool)>,
) {
  var state = State {}, bot = Bot {}
  for (event, at, pause, is_soon) in reports {
    bot.report(edit state, event, at, after: if is_soon { 250 } else { Int(pause) * 1_000 })
  }
}
