// The stored data, and the rules that every change to it has to pass.
import error
import server/saved_state { Tx }
import server/store
import ./machines { Machine, MachineIndexes }
import ./visits { Visit, VisitIndexes }

pub type State {
  // By name.
  pub machines: store.Table<Text, Machine, store.InMemory, MachineIndexes> = store.Table(),
  // By the ticket's id, which only its patron knows.
  pub visits: store.Table<Text, Visit, store.InMemory, VisitIndexes> = store.Table(),
  pub last_number: Int = 0,
}

pub State is store.Tables

pub const database = saved_state.Database<State>.new()

// The waiting patrons and their ids, from the front.
pub fn State.line(self) -> List<(Text, Visit)> { @visits.all_by(it => it.line).to_list() }

// The patron that a machine is calling or serving, and their id.
pub fn State.occupant(self, name: Str) -> (Text, Visit)? { @visits.find(it => it.machine, name) }

pub fn State.machine_with_key(self, hash: Str) -> Text? {
  (name, _) = try @machines.find(it => it.key_hash, hash)
  name
}

pub State is saved_state.Stored {
  fn check_caller(self, user: saved_state.AppUser, _now: Moment) {
    hash = user.key_hash else return
    if @machine_with_key(hash) is none { fail error.new(401, code: "key_revoked") }
  }

  fn rules(_before: State, _after: State, edit _tx: Tx) {}
}
