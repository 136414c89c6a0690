// The stored data, and the rules that every change to it has to follow.
import server/saved_state
import server/store
import ./coverage { Coverage }
import ./datagram { Build, PlayerName }
import ./jobs { Jobs }
import ./player { Player }
import ./space { Radius }
import ./spots { SpotId, Spots }
import ./traffic { Traffic }

pub data State {
  radius: Radius = 200,
  players: store.Table<PlayerName, Player> = store.Table(),
  spots: Spots = Spots(),
  traffic: Traffic = Traffic(),
  coverage: Coverage = Coverage(),
  jobs: Jobs = Jobs(),
}

pub State is store.Tables

pub const database = saved_state.Database<State>.new()

pub State is saved_state.Stored {
  fn rules(before: State, after: State, edit tx: saved_state.Tx) {
    kept_places =
      tx.keeps_rule("a spot is never moved or removed", after.spots.keeps_places_of(before.spots))
    proved require kept_places

    kept_histories =
      tx.keeps_rule("a spot's counts never go down", after.spots.keeps_histories_of(before.spots))
    proved require kept_histories

    kept_runs = tx.keeps_rule("a datagram that was taken stays taken", after.keeps_runs_of(before))
    proved require kept_runs

    kept_visits =
      tx.keeps_rule("a visit is never forgotten", after.coverage.keeps_visits_of(before.coverage))
    proved require kept_visits

    is_same_scale = after.radius == before.radius or before.players.size() == 0
    kept_radius = tx.keeps_rule("the radius is fixed once reports have arrived", is_same_scale)
    proved require kept_radius
  }
}

// A run that was forgotten or set back would take its datagrams a second time.
fn State.keeps_runs_of(self, before: State) -> Bool {
  @players.all_changes(before.players, (_, earlier, later) => {
    was = earlier?.run else return true
    run = later?.run else return false
    run.id > was.id or (run.id == was.id and run.taken >= was.taken)
  })
}

// Returns false if it's too late, because what's saved was measured with another radius.
pub fn State.set_radius(edit self, radius: Radius) -> Bool {
  if @players.size() == 0 { @radius = radius }
  @radius == radius
}

// What holds of the spots at each stage of taking a datagram.
pub spec fn State.keeps_records_of(self, before: State) -> Bool {
  @keeps_counts_of(before) and @keeps_closures_of(before)
}

// No spot has lost its history, or any count. The store's rule is proved from this.
spec fn State.keeps_counts_of(self, before: State) -> Bool {
  every id: SpotId {
    (before.spots.histories.row(id) is none or @spots.histories.row(id) is not none)
      and every build: Build {
        @spots.tally(id, build).is_at_least(before.spots.tally(id, build))
      }
  }
}

// No spot has been closed, and one has been reopened only if it has an incident in the build that
// it was closed as of, or a newer one.
spec fn State.keeps_closures_of(self, before: State) -> Bool {
  every id: SpotId {
    if @spots.histories.row(id) is some(history) {
      was = before.spots.histories.row(id)?.closed_as_of
      history.closed_as_of == was
        or (history.closed_as_of is none and was is some(closed) and history.bad_build >= closed)
    }
  }
}
