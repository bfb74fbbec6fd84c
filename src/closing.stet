// Closing the library, and opening it again.
import ./hours { Closures }
import ./state { State }

pub fn set_closures(edit state: State, closures: Closures, now: Moment) {
  catch_up(edit state, now)
  state.hours.closures = hours.not_over(closures, now)
}

// Does whatever closing has made due, even if the closure is over by now. A background job calls
// this, but may be late, so an action that depends on it calls it first.
pub fn catch_up(edit state: State, now: Moment) {
  if state.hours.due(now).is_empty() { return }
  for (id, visit) in state.visits.all_by(it => it.line).to_list() {
    if not visit.is_displaced() { state.visits.put(id, visit.ended(:closed, now)) }
  }

  state.hours.closures = hours.not_over(state.hours.closures, now)
}
