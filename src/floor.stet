// What patrons, machines and librarians can do. Each action is one change to the State.
import error
import ./kinds { Kind }
import ./machines { Machine, MachineName }
import ./state { State }

const max_machines = 1_000

pub fn add_machine(edit state: State, name: MachineName, kind: Kind, key_hash: Str) {
  if state.machines.has(name) {
    fail error.conflict("Another machine has that name.", code: "name_taken")
  }

  if state.machines.size() >= max_machines {
    fail error.conflict("There are too many machines.", code: "too_many_machines")
  }

  state.machines.insert(name, Machine { kind, key_hash })
}
