// The stored data, and the rules that every change to it has to pass.
import server/saved_state { Tx }
import server/store
import ./plan { Plan }

pub type State { pub plan: Plan = Plan() }
pub State is store.Tables

pub const database = saved_state.Database<State>.new()

pub State is saved_state.Stored {
  keeps_members = true

  fn rules(_before: State, _after: State, edit _tx: Tx) {}
}
