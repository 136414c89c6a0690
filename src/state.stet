// The stored data, and the rules that every change to it has to follow.
import server/saved_state
import server/store
import ./coverage { Coverage }
import ./datagram { PlayerName }
import ./player { Player }
import ./space { Radius }
import ./spots { Spots }
import ./traffic { Traffic }

pub data State {
  radius: Radius = 200,
  players: store.Table<PlayerName, Player> = store.Table(),
  spots: Spots = Spots(),
  traffic: Traffic = Traffic(),
  coverage: Coverage = Coverage(),
}

pub State is store.Tables

pub const database = saved_state.Database<State>.new()

pub State is saved_state.Stored {
  fn rules(before: State, after: State, edit tx: saved_state.Tx) {
    tx.guard_rule("a spot is never moved or removed", after.spots.keeps_places_of(before.spots))
  }
}

// Returns false if it's too late, because what's saved was measured with another radius.
pub fn State.set_radius(edit self, radius: Radius) -> Bool {
  if @players.size() == 0 { @radius = radius }
  @radius == radius
}
