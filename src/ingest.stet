// Applies a datagram to the State. That's a draft, which is discarded if the datagram is refused.
import ./condition { Condition }
import ./datagram { Header, PlayerName, Refusal, Report }
import ./incidents
import ./player { Player, resume }
import ./runs { Run }
import ./spots { Spots }
import ./state { State }
import ./stride { Stride }
import ./travel

// The run that a datagram names, as far as it has got. One that isn't saved has taken nothing.
spec fn run_of(state: State, header: Header) -> Run {
  if state.players.row(header.player)?.run is some(run) and run.id == header.run { return run }
  Run { id: header.run, build: header.build }
}

spec fn is_stale(state: State, header: Header) -> Bool {
  state.players.row(header.player) is some(saved) and saved.run.id > header.run
}

// Returns how many of the run's datagrams have now been taken.
pub fn apply(edit state: State, header: Header, reports: [Report]) -> Int fails Refusal {
  spec run = run_of(old state, header)
  spec is_next = header.number == run.taken + 1

  // **Exactly once.** A datagram that's repeated, early or refused changes nothing.
  claim if fails or not is_next { identical(state, old state) }

  // It's refused for just these reasons. Otherwise the answer is the number that's saved.
  claim if is_stale(old state, header) {
    fails :stale
  } else if header.build != run.build {
    fails :build
  } else if is_next and not runs.is_in_order(reports, since: run.time) {
    fails :time
  } else {
    succeeds
      and result == run_of(state, header).taken
      and result == if is_next { header.number } else { run.taken }
  }

  // Each of the next datagram's reports is followed once, in order and in the datagram's build.
  claim if succeeds and is_next { follow.calls.size == reports.size }
  claim before follow(_, _, sender, report) {
    reports.get(follow.calls.size) == report and sender.run.build == header.build
  }

  // The sender is saved as its last report left it, and no other player is touched.
  claim if succeeds and is_next and reports.last() is some(last) {
    state.players.row(header.player)?.latest == last
  }

  claim state.players.differs_only_at(old state.players, header.player)
  claim state.keeps_records_of(old state)

  var player = resume(state.players.get(header.player), header)
  if not player.run.take_next(header.number, reports) { return player.run.taken }

  for at, report in reports {
    invariant at == 0 or player.latest == reports[at - 1]
    invariant state.keeps_records_of(old state)

    follow(edit state, header.player, edit player, report)
  }

  state.players.put(header.player, player)
  header.number
}

fn follow(edit state: State, name: PlayerName, edit player: Player, report: Report) {
  spec is_uneventful = report.event is :at
    and old player.latest is some(last)
    and not stride.is_gap(last, report, old state.radius)
    and old player.condition.trouble is none

  // **Clean crossings.** None is counted at an incident, a spawn, a gap or the start of a run, or
  // while the player is in trouble, and none that was under way then is left to be counted later.
  claim if not is_uneventful or player.condition.trouble is not none {
    Spots.add_clean_crossing never called and player.crossings.unfinished.is_empty()
  }

  // **Incidents.** One is added, where it was reported, exactly when it's recognized as new.
  claim Condition.observe.calls.size == 1
  claim before Condition.observe(condition, from, seen, radius) {
    condition == old player.condition
      and seen == report
      and radius == old state.radius
      and from == if report.event is :spawn { none } else { old player.latest }
  }

  claim Spots.add_incident.calls.size
    == if any Condition.observe returned verdict { verdict.is_new } { 1 } else { 0 }
  claim before Spots.add_incident(_, point, build, radius, _) {
    point == report.point and build == old player.run.build and radius == old state.radius
  }

  // Crossings are found only on the way from the last report, and only if the player was fine
  // then. The next way begins at this one.
  claim before travel.record_stride(_, _, _, way, end, role) {
    way.to == report.point
      and end == report
      and if role.enters_spots or role.can_be_clean {
        (old player.latest)?.point == way.from and old player.condition.trouble is none
      }
  }

  claim player.latest == report
  claim state.keeps_records_of(old state)

  if report.event is :spawn { travel.record_spawn(edit state, player) }
  previous = player.move(report)
  verdict = player.condition.observe(previous, report, state.radius)
  path = stride.between(previous, report, state.radius)
  role = travel.role_of(path, report, verdict, player.trail)

  known_part = path else Stride { from: report.point, to: report.point }
  travel.record_stride(edit state, name, edit player, known_part, report, role)
  if verdict.is_new and report.event is :incident(kind) {
    incidents.record(edit state, name, player, kind, report, verdict)
  }

  if not role.can_be_clean { player.crossings.spoil() }
  player.trail.add(report, state.radius)
}

// **A late copy.** Only a proof calls this. Once a datagram has been acknowledged, a copy of it
// changes nothing, whatever any player has sent in between.
pub fn late_copy_changes_nothing(
  edit state: State,
  header: Header,
  reports: [Report],
  between: [(Header, List<Report>)],
) -> ProofOnly<Bool> {
  require header.number >= 1
  claim result

  acknowledged = apply(edit state, header, reports) catch _ { 0 }
  if acknowledged < header.number { return proof_only(true) }

  for (other, its_reports) in between {
    invariant is_stale(state, header) or run_of(state, header).taken >= header.number

    _ = apply(edit state, other, its_reports) catch _ {}
  }

  spec before = state
  _ = apply(edit state, header, reports) catch _ {}
  proof_only(identical(state, before))
}
