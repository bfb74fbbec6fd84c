// What patrons and librarians can do. Each action is one change to the State.
import error
import ./closing
import ./fairness
import ./kinds { Kind }
import ./machines { Machine, MachineName }
import ./state { State }
import ./visits { Place, Visit }

const max_machines = 1_000
const max_waiting = 2_000

pub fn add_machine(edit state: State, name: MachineName, kind: Kind, key_hash: Str) {
  claim fails == ((old state).machines.has(name) or (old state).machines.size() >= 1_000)
  claim if succeeds { state.machines.row(name) == Machine { kind, key_hash } }

  if state.machines.has(name) {
    fail error.conflict("Another machine has that name.", code: "name_taken")
  }

  if state.machines.size() >= max_machines {
    fail error.conflict("There are too many machines.", code: "too_many_machines")
  }

  state.machines.insert(name, Machine { kind, key_hash })
}

// Its patron was last charged when it last checked in, so they lose nothing while they find help.
pub fn pause(edit state: State, name: Str, now: Moment) {
  claim if (old state).machines.has(name) {
    succeeds and state.machines.row(name)?.is_paused == true
  }

  closing.catch_up(edit state, now)
  if not state.machines.update(name, machine => { machine.is_paused = true }) {
    fail error.not_found()
  }

  (id, visit) = state.occupant(name) else return
  state.visits.put(id, visit.displaced(now))
}

pub fn resume(edit state: State, name: Str) {
  claim if (old state).machines.has(name) {
    succeeds
      and state.machines.row(name)?.is_paused == false
      and state.machines.row(name)?.standing == :trusted
  }

  machine = error.found(state.machines.get(name))
  state.machines.put(name, Machine {
    ..machine,
    is_paused: false,
    missed_calls: 0,
    standing: :trusted,
  })
}

pub fn remove_machine(edit state: State, name: Str, now: Moment) {
  pause(edit state, name, now)
  state.machines.remove(name)
}

pub fn join(edit state: State, id: Str, needs: Kind, pin: Str, now: Moment) {
  claim if succeeds {
    state.visits.row(id) is some(visit) and visit.needs == needs and visit.pin == pin
  }

  claim if succeeds {
    not fairness.closes_within(old state, 15m, now) and fairness.is_caught_up(state, now)
  }

  closing.catch_up(edit state, now)
  if state.hours.is_past_last_call(now) {
    fail error.conflict("The library is closed, or about to close.", code: "closed")
  }

  if not state.machines.all().values().any(machine => machine.kind.suits(needs)) {
    fail error.conflict("No machine here has what you need.", code: "no_suitable_machine")
  }

  if state.visits.all_by(it => it.line).count() >= max_waiting {
    fail error.conflict("The waiting list is full.", code: "line_full")
  }

  state.last_number += 1
  state.visits.insert(id, Visit {
    number: state.last_number,
    pin,
    needs,
    guaranteed: visits.guaranteed_time(needs),
    stage: :waiting(Place { since: now }),
  })
}

pub fn leave(edit state: State, id: Str, now: Moment) {
  visit = error.found(state.visits.get(id))
  if visit.stage is :ended(_) { return }
  state.end_visit(id, visit, :left, now)
}

pub fn remove_from_line(edit state: State, number: Int, now: Moment) {
  (id, visit) = find_waiting(state, number)
  state.end_visit(id, visit, :removed, now)
}

pub fn move_up(edit state: State, number: Int) {
  claim succeeds == any id: Text { fairness.waiting(old state, id)?.number == number }

  // Only displaced patrons, and earlier tickets that were moved up too, are left ahead of it.
  claim fails or any id: Text {
    fairness.waiting(state, id) is some(moved)
      and moved.number == number
      and fairness.is_as_far_up_as_allowed(state, moved)
  }

  // Nobody loses minutes, or is passed by any other ticket.
  claim every id: Text {
    state.visits.row(id)?.unused() == (old state).visits.row(id)?.unused()
  }

  claim every id: Text {
    every other: Text {
      if fairness.waits_ahead(old state, id, other) and state.visits.row(other)?.number != number {
        fairness.waits_ahead(state, id, other)
      }
    }
  }

  (id, visit) = find_waiting(state, number)
  state.visits.put(id, visit.moved_up())
}

fn find_waiting(state: State, number: Int) -> (Text, Visit) {
  line = state.line()
  line.first_where(((_, each)) => each.number == number) else fail error.not_found()
}

pub fn forget(edit state: State, id: Str) {
  if state.visits.get(id)?.stage is not some(:ended(_)) { panic("only an ended visit comes due") }
  state.visits.remove(id)
}
