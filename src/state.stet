// The stored data, and the rules that every change to it has to pass.
import server/saved_state { Tx }
import server/store
import ./machines { Machine, MachineIndexes }
import ./visits { Visit, VisitIndexes }

pub type State {
  // By name.
  pub machines: store.Table<Text, Machine, store.InMemory, MachineIndexes> = store.Table(),
  // By the ticket's id, which only its patron knows.
  pub visits: store.Table<Text, Visit, store.InMemory, VisitIndexes> = store.Table(),
  pub last_number: Int = 0,
}

pub State is store.Tables

pub const database = saved_state.Database<State>.new()

// The waiting patrons and their ids, from the front.
pub fn State.line(self) -> List<(Text, Visit)> { @visits.all_by(it => it.line).to_list() }

pub State is saved_state.Stored {
  fn rules(_before: State, _after: State, edit _tx: Tx) {}
}
