// Closing the library, and opening it again.
import ./fairness
import ./hours { Closure, Closures }
import ./state { State }
import ./visits { Visit }

pub fn set_closures(edit state: State, closures: Closures, now: Moment) {
  catch_up(edit state, now)
  state.hours = state.hours.with_closures(closures, now)
}

// Does whatever closing has made due, even if the closure is over by now. A background job calls
// this, but may be late, so an action that depends on it calls it first.
pub fn catch_up(edit state: State, now: Moment) {
  claim every id: Text { is_settled(old state, id, state.visits.row(id), now) }
  claim fairness.is_caught_up(state, now)

  // It drops only the closures that are over.
  claim every closure in state.hours.closures { (old state).hours.closures.has(closure) }
  claim every closure in (old state).hours.closures {
    if now < closure.until { state.hours.closures.has(closure) }
  }

  due = state.hours.due(now)
  if due.is_empty() { return }
  settle_visits(edit state, due, now)
  state.hours = state.hours.with_closures(state.hours.closures, now)
}

// Catching up has to leave this in place of the stored visit.
spec fn is_settled(state: State, id: Str, visit: Visit?, now: Moment) -> Bool {
  was = state.visits.row(id)
  if fairness.is_closed_out(state, id, now) { return visit == was?.ended(:closed, now) }
  if not fairness.has_dead_session(state, id, now) { return visit == was }
  visit?.stage is some(:waiting(place)) and visit == was?.displaced(place.since)
}

fn settle_visits(edit state: State, due: [Closure], now: Moment) {
  proved require due == state.hours.due(now) and not due.is_empty()
  claim every id: Text { is_settled(old state, id, state.visits.row(id), now) }

  waiting = state.visits.all_by(it => it.line).to_list()
  current = waiting + state.visits.all_by(it => it.machine).to_list()
  prove every id: Text {
    if state.visits.row(id)?.stage is some(:waiting(_)) | some(:seated(_)) {
      any entry in current { entry.0 == id }
    }
  }

  for at, (id, visit) in current {
    invariant every other: Text {
      if (any done in 0..at { current[done].0 == other }) {
        is_settled(old state, other, state.visits.row(other), now)
      } else {
        state.visits.row(other) == (old state).visits.row(other)
      }
    }

    prove (old state).visits.row(id) == visit
    match outcome(state, visit, due, now) {
      :unchanged => {}
      :ended => state.end_visit(id, visit, :closed, now)
      :displaced(since) => state.visits.put(id, visit.displaced(since))
    }
  }
}

// What these closures do to a visit.
type Outcome = unchanged | ended | displaced(since: Moment)

fn outcome(state: State, visit: Visit, due: [Closure], now: Moment) -> Outcome {
  is_spent = visit.unused() == 0s and due.any(closure => closure.from <= now)
  match visit.stage {
    :waiting(place) if is_spent or not place.is_displaced => :ended
    :seated(session) => {
      machine = state.machines.get(session.machine) else return :unchanged
      closure =
        due.first_where(each => machine.seems_switched_off(each, now)) else return :unchanged

      // However late this is noticed, the patron's wait has to count from the reopening.
      if is_spent { :ended } else { :displaced(min(now, closure.until)) }
    }
    :waiting(_) | :called(_) | :ended(_) => :unchanged
  }
}
