// Carries out JOB, CLOSE and REOPEN, which change what's saved.
import ./replies
import ./request { Command, Rejection }
import ./retests { Policy }
import ./state { State }

// Fails with the reason that a command would be refused.
pub fn check(state: State, command: Command) fails Rejection {
  match command {
    :job(_, _) => {}
    :close(id, build) => {
      history = state.spots.histories.get(id) else fail :missing
      if not history.can_close(build) { fail :build }
    }
    :reopen(id) => if not state.spots.histories.has(id) { fail :missing }
  }
}

// Returns the lines of the reply.
pub fn carry_out(edit state: State, command: Command, policy: Policy, now: Moment) -> List<Text>
    fails Rejection {
  spec before = (old state).spots.histories

  claim if fails { identical(state, old state) }

  // CLOSE and REOPEN are refused for just these reasons, and otherwise do as they say.
  claim if command is :close(id, build) {
    if before.row(id) is some(history) {
      if history.can_close(build) {
        succeeds and state.spots.histories.row(id)?.closed_as_of == build
      } else {
        fails :build
      }
    } else {
      fails :missing
    }
  }

  claim if command is :reopen(id) {
    if before.row(id) is none {
      fails :missing
    } else {
      succeeds and state.spots.histories.row(id)?.closed_as_of is none
    }
  }

  // They change no other spot, no count and no job.
  claim if command is :close(id, _) | :reopen(id) {
    state.spots.histories.differs_only_at(before, id)
      and identical(state.spots.histories.row(id)?.tallies, before.row(id)?.tallies)
      and identical(state.jobs, (old state).jobs)
  }

  check(state, command)
  match command {
    :job(player, build) => {
      if retests.give_job(edit state, player, build, policy, now) is some(job) {
        return replies.job_lines(state.spots, job)
      }
    }
    :close(id, build) => state.spots.close(id, build)
    :reopen(id) => state.spots.reopen(id)
  }

  []
}
