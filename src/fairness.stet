// What it means to serve the line fairly, in terms of the stored patrons and machines. Only proofs
// use this. Like the promises, it spells out its own times and ranks.
import ./kinds { Kind }
import ./machines { Machine }
import ./state { State }
import ./visits { Visit }

pub spec fn is_ahead(patron: Visit, other: Visit) -> Bool {
  rank(patron) < rank(other) or (rank(patron) == rank(other) and patron.number < other.number)
}

spec fn rank(patron: Visit) -> Int {
  if patron.stage is :waiting(place) and place.is_displaced { return 0 }
  if patron.needs is :scanner | :accessible | :accessible_scanner { 1 } else { 2 }
}

pub spec fn is_free(state: State, name: Str, now: Moment) -> Bool {
  machine = state.machines.row(name) else return false
  not machine.is_paused and is_in_touch(machine, now) and patrons_at(state, name).is_empty()
}

// The machine has a session with at most five guaranteed minutes left.
pub spec fn is_warnable(state: State, name: Str, now: Moment) -> Bool {
  machine = state.machines.row(name) else return false
  is_in_touch(machine, now) and any id: Text {
    state.visits.row(id) is some(visit)
      and visit.stage is :seated(session)
      and session.machine == name
      and visit.guaranteed - session.used <= 5m
  }
}

spec fn patrons_at(state: State, name: Str) -> SpecMap<Text, Visit> {
  state.visits.rows_with(it => it.machine, name)
}

spec fn is_in_touch(machine: Machine, now: Moment) -> Bool {
  machine.last_contact is some(last) and 0s <= now - last <= 1m
}

pub spec fn free_kinds(state: State, now: Moment) -> [Kind] {
  state.machines.entries().filter(each => is_free(state, each.0, now)).map(each => each.1.kind)
}

pub spec fn warnable_kinds(state: State, now: Moment) -> [Kind] {
  state.machines.entries().filter(each => is_warnable(state, each.0, now)).map(each => each.1.kind)
}
