// Closing the library, and opening it again.
import ./hours { Closure, Closures }
import ./state { State }
import ./visits { Visit }

pub fn set_closures(edit state: State, closures: Closures, now: Moment) {
  catch_up(edit state, now)
  state.hours = state.hours.with_closures(closures, now)
}

// Does whatever closing has made due, even if the closure is over by now. A background job calls
// this, but may be late, so an action that depends on it calls it first.
pub fn catch_up(edit state: State, now: Moment) {
  due = state.hours.due(now)
  if due.is_empty() { return }
  for (id, visit) in state.visits.all_by(it => it.line).to_list() {
    if outcome(visit, due, now) is some(next) { state.visits.put(id, next) }
  }

  state.hours = state.hours.with_closures(state.hours.closures, now)
}

// What these closures do to a visit, if anything.
fn outcome(visit: Visit, due: [Closure], now: Moment) -> Visit? {
  :waiting(place) = visit.stage else return none
  is_spent = visit.unused() == 0s and due.any(closure => closure.from <= now)
  if is_spent or not place.is_displaced { visit.ended(:closed, now) } else { none }
}
