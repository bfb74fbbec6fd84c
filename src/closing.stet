// Closing the library, and opening it again.
import ./hours { Closure, Closures }
import ./state { State }
import ./visits { Visit }

pub fn set_closures(edit state: State, closures: Closures, now: Moment) {
  catch_up(edit state, now)
  state.hours = state.hours.with_closures(closures, now)
}

// Does whatever closing has made due, even if the closure is over by now. A background job calls
// this, but may be late, so an action that depends on it calls it first.
pub fn catch_up(edit state: State, now: Moment) {
  due = state.hours.due(now)
  if due.is_empty() { return }
  waiting = state.visits.all_by(it => it.line).to_list()
  at_machines = state.visits.all_by(it => it.machine).to_list()
  for (id, visit) in waiting + at_machines {
    if outcome(state, visit, due, now) is some(next) { state.visits.put(id, next) }
  }

  state.hours = state.hours.with_closures(state.hours.closures, now)
}

// What these closures do to a visit, if anything.
fn outcome(state: State, visit: Visit, due: [Closure], now: Moment) -> Visit? {
  is_spent = visit.unused() == 0s and due.any(closure => closure.from <= now)
  match visit.stage {
    :waiting(place) if is_spent or not place.is_displaced => visit.ended(:closed, now)
    :seated(session) => {
      machine = try state.machines.get(session.machine)
      closure = try due.first_where(each => machine.seems_switched_off(each, now))

      // However late this is noticed, the patron's wait has to count from the reopening.
      if is_spent { visit.ended(:closed, now) } else { visit.displaced(min(now, closure.until)) }
    }
    :waiting(_) | :called(_) | :ended(_) => none
  }
}
