// What it means to serve the line fairly, in terms of the stored patrons and machines. Only proofs
// use this. Like the promises, it spells out its own times and ranks.
import ./kinds { Kind }
import ./machines { Machine }
import ./plans
import ./state { State }
import ./visits { Session, Visit }

// This patron is the one that this machine should call.
pub spec fn is_next(state: State, name: Str, id: Str, now: Moment) -> Bool {
  machine = state.machines.row(name) else return false
  (is_free(state, name, now) and is_fair_call(state, machine.kind, id, now))
    or (is_warnable(state, name, now) and is_fair_handover(state, name, machine.kind, id, now))
}

// It's this patron's turn for a free machine of this kind.
pub spec fn is_fair_call(state: State, kind: Kind, id: Str, now: Moment) -> Bool {
  opaque
  any at, entry in state.line() {
    entry.0 == id and plans.is_fair_call(kind, needs(state), free_kinds(state, now), at)
  }
}

// It's this patron's turn for this machine, which is of this kind, and its session has to end for
// them.
pub spec fn is_fair_handover(state: State, name: Str, kind: Kind, id: Str, now: Moment) -> Bool {
  opaque
  (free, busy) = (free_kinds(state, now), candidate_kinds(state, name, now))
  any at, entry in state.line() {
    entry.0 == id and plans.is_fair_handover(kind, needs(state), free, busy, at)
  }
}

pub spec fn is_spare(state: State, kind: Kind, now: Moment) -> Bool {
  opaque
  plans.is_spare(kind, needs(state), free_kinds(state, now))
}

spec fn needs(state: State) -> [Kind] { state.line().map(entry => entry.1.needs) }

// The line has every waiting patron and nobody else, each once and in order.
pub spec fn is_line(state: State, line: [(Text, Visit)]) -> Bool {
  all_wait = every entry in line { state.is_waiting(entry.0, entry.1) }
  none_is_missing = every id: Text {
    if state.visits.row(id)?.stage is some(:waiting(_)) {
      any entry in line { entry.0 == id }
    }
  }

  all_wait and none_is_missing and every at, entry in line {
    every ahead in 0..at { is_ahead(line[ahead].1, entry.1) }
  }
}

pub spec fn waiting(state: State, id: Str) -> Visit? {
  visit = try state.visits.row(id)
  if visit.stage is :waiting(_) { visit } else { none }
}

pub spec fn waits_ahead(state: State, id: Str, other: Str) -> Bool {
  waiting(state, id) is some(first)
    and waiting(state, other) is some(second)
    and is_ahead(first, second)
}

pub spec fn is_as_far_up_as_allowed(state: State, patron: Visit) -> Bool {
  every id: Text {
    if waiting(state, id) is some(other) and is_ahead(other, patron) {
      other.stage is :waiting(place)
        and (place.is_displaced or (place.is_moved_up and other.number < patron.number))
    }
  }
}

pub spec fn is_ahead(patron: Visit, other: Visit) -> Bool {
  rank(patron) < rank(other) or (rank(patron) == rank(other) and patron.number < other.number)
}

spec fn rank(patron: Visit) -> Int {
  if patron.stage is :waiting(place) {
    if place.is_displaced {
      return if place.is_moved_up { 0 } else { 1 }
    }

    if place.is_moved_up { return 2 }
  }

  if patron.needs is :scanner | :accessible | :accessible_scanner { 3 } else { 4 }
}

pub spec fn is_free(state: State, name: Str, now: Moment) -> Bool {
  opaque
  machine = state.machines.row(name) else return false
  not machine.is_paused
    and machine.standing is not :set_aside(_)
    and is_in_touch(machine, now)
    and every id: Text { not state.is_at(id, name) }
}

// The machine has a session with at most five guaranteed minutes left.
pub spec fn is_warnable(state: State, name: Str, now: Moment) -> Bool {
  opaque
  machine = state.machines.row(name) else return false
  is_in_touch(machine, now) and any id: Text {
    state.visits.row(id) is some(visit)
      and visit.stage is :seated(session)
      and session.machine == name
      and visit.guaranteed - session.used <= 5m
  }
}

pub spec fn has_stalled(state: State, name: Str) -> Bool {
  opaque
  any id: Text {
    state.visits.row(id)?.stage is some(:seated(session))
      and session.machine == name
      and session.has_stalled
  }
}

// The machine that's asking may count on this one's session to end.
pub spec fn is_candidate(state: State, name: Str, asking: Str, now: Moment) -> Bool {
  is_warnable(state, name, now) and (name == asking or not has_stalled(state, name))
}

// The patron is called to a machine that has been silent for over two minutes of the call.
pub spec fn has_lost_call(state: State, id: Str, now: Moment) -> Bool {
  state.visits.row(id)?.stage is some(:called(call))
    and state.machines.row(call.machine) is some(machine)
    and call.silent_for + silence(machine, now) > 2m
}

pub spec fn has_lost_call_at(state: State, name: Str, id: Str, now: Moment) -> Bool {
  state.is_at(id, name) and has_lost_call(state, id, now)
}

spec fn silence(machine: Machine, now: Moment) -> Duration {
  if machine.last_contact is some(last) and now - last > 1m { now - last } else { 0s }
}

// The patron is seated at a machine that has been silent for over two minutes of a closure.
pub spec fn has_dead_session(state: State, id: Str, now: Moment) -> Bool {
  state.visits.row(id)?.stage is some(:seated(session))
    and state.machines.row(session.machine)?.last_contact is some(last)
    and any closure in state.hours.closures {
      min(now, closure.until) - max(last, closure.from) > 2m
    }
}

// A closure, even one that's over by now, ends this visit with no need of a warning.
pub spec fn is_closed_out(state: State, id: Str, now: Moment) -> Bool {
  visit = state.visits.row(id) else return false
  match visit.stage {
    :waiting(place) if place.is_displaced => visit.guaranteed == 0s
      and any closure in state.hours.closures { closure.from <= now }
    :waiting(_) => any closure in state.hours.closures { closure.from - 15m <= now }
    :seated(session) => session.used >= visit.guaranteed and has_dead_session(state, id, now)
    :called(_) | :ended(_) => false
  }
}

// The guarantee is used up, and the warning is complete.
pub spec fn may_end(visit: Visit, session: Session) -> Bool {
  session.used >= visit.guaranteed and session.warning is :shown_for(time) and time >= 5m
}

// If closing could warn this machine's session then it has, and closing can't yet end it.
pub spec fn is_winding_down(state: State, name: Str, now: Moment) -> Bool {
  every id: Text {
    if state.visits.row(id) is some(visit)
        and visit.stage is :seated(session)
        and session.machine == name {
      needs_warning = closes_within(state, 5m, now) and visit.guaranteed - session.used <= 5m
      not (needs_warning and session.warning is :unwarned)
        and not (is_closed(state, now) and may_end(visit, session))
    }
  }
}

pub spec fn is_caught_up(state: State, now: Moment) -> Bool {
  every id: Text {
    not is_closed_out(state, id, now) and not has_dead_session(state, id, now)
  }
}

// The library is closed, or will be within this time.
pub spec fn closes_within(state: State, time: Duration, now: Moment) -> Bool {
  any closure in state.hours.closures { closure.from - time <= now < closure.until }
}

pub spec fn is_closed(state: State, now: Moment) -> Bool { closes_within(state, 0s, now) }

spec fn is_in_touch(machine: Machine, now: Moment) -> Bool {
  machine.last_contact is some(last) and 0s <= now - last <= 1m
}

pub spec fn free_kinds(state: State, now: Moment) -> [Kind] {
  opaque
  state.machines.entries().filter(each => is_free(state, each.0, now)).map(each => each.1.kind)
}

pub spec fn candidate_kinds(state: State, asking: Str, now: Moment) -> [Kind] {
  opaque
  state.machines.entries()
    .filter(each => is_candidate(state, each.0, asking, now))
    .map(each => each.1.kind)
}
