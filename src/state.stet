// The stored data, and the rules that every change to it has to pass.
import server/saved_state { Tx }
import server/store
import ./machines { Machine, MachineIndexes }

pub type State {
  // By name.
  pub machines: store.Table<Text, Machine, store.InMemory, MachineIndexes> = store.Table(),
}

pub State is store.Tables

pub const database = saved_state.Database<State>.new()

pub State is saved_state.Stored {
  fn rules(_before: State, _after: State, edit _tx: Tx) {}
}
