// What patrons, machines and librarians can do. Each action is one change to the State.
import error
import ./kinds { Kind }
import ./machines { Machine, MachineName }
import ./state { State }
import ./visits { Place, Visit }

const max_machines = 1_000
const max_waiting = 2_000

pub fn add_machine(edit state: State, name: MachineName, kind: Kind, key_hash: Str) {
  if state.machines.has(name) {
    fail error.conflict("Another machine has that name.", code: "name_taken")
  }

  if state.machines.size() >= max_machines {
    fail error.conflict("There are too many machines.", code: "too_many_machines")
  }

  state.machines.insert(name, Machine { kind, key_hash })
}

pub fn join(edit state: State, id: Str, needs: Kind, pin: Str, now: Moment) {
  if not state.machines.all().values().any(machine => machine.kind.suits(needs)) {
    fail error.conflict("No machine here has what you need.", code: "no_suitable_machine")
  }

  if state.line().size >= max_waiting {
    fail error.conflict("The waiting list is full.", code: "line_full")
  }

  state.last_number += 1
  state.visits.insert(id, Visit {
    number: state.last_number,
    pin,
    needs,
    guaranteed: visits.guaranteed_time(needs),
    stage: :waiting(Place { since: now }),
  })
}

pub fn leave(edit state: State, id: Str, now: Moment) {
  var visit = error.found(state.visits.get(id))
  if visit.stage is :ended(_) { return }
  visit.end(:left, now)
  state.visits.put(id, visit)
}
