// The stored data, and the rules that every change to it has to follow.
import server/saved_state
import server/store
import ./crew { Crew }
import ./district { District }
import ./proposals { Proposals }

pub type State {
  pub crew: Crew = Crew(),
  pub district: District = District(),
  pub proposals: Proposals = Proposals(),
  pub revision: Int = 0,  // How many commands have been accepted.
}

pub State is store.Tables

pub const database = saved_state.Database<State>.new()

pub fn State.new() -> State { State {} }

pub State is saved_state.Stored {
  fn rules(_before: State, _after: State, edit _tx: saved_state.Tx) {}
}
