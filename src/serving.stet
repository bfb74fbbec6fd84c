// What a machine does: it checks in, and starts and ends its patrons' sessions. Each of those is
// one change to the State.
part proofs/serving

import error
import ./closing
import ./dispatch
import ./duties
import ./fairness
import ./kinds { Kind }
import ./machines { Machine }
import ./promises
import ./state { State }
import ./times
import ./turns
import ./visits { Call, Session, Visit }
import ./waits

// A machine asks what to do next. The service calls, warns and ends only here, and only at the
// machine that's asking, so nothing happens to a patron while their machine can't tell them. The
// exception is what `closing.catch_up` does.
pub fn check_in(edit state: State, name: Str, shows_warning: Bool, now: Moment) {
  claim succeeds == (old state).machines.has(name)
  claim turns.are_kept(old state, state, now)
  claim duties.logs_nobody_out(old state, state)
  claim duties.counts_no_hidden_warning(old state, state, name, shows_warning, now)
  claim duties.calls_unless_spare(old state, state, name, now)
  claim duties.winds_down_for_closing(state, name, now)
  claim fails or duties.leaves_no_lost_call(state, now)
  claim fails or duties.makes_up_for_lost_calls(old state, state, name, now)
  claim fails or duties.catches_up_with_closing(old state, state, name, now)

  // Each call that's taken back counts against its machine, and this one may be trusted again.
  claim every other: Text {
    if succeeds { promises.has_earned_standing(old state, state, other, now) }
  }

  // These come before the contact is recorded, since the silence may have been this machine's own.
  closing.catch_up(edit state, now)
  take_back_lost_calls(edit state, now)
  spec swept = state
  answer_machine(edit state, name, shows_warning, now)
  proof turns.displacing_keeps_turns(old state, swept, state, now)
}

fn answer_machine(edit state: State, name: Str, shows_warning: Bool, now: Moment) {
  proved require every id: Text {
    not fairness.has_lost_call(state, id, now) and not fairness.has_dead_session(state, id, now)
  }

  claim succeeds == (old state).machines.has(name)
  claim every id: Text { is_answered(old state, state, id, name, shows_warning, now) }
  claim state.machines.differs_only_at((old state).machines, name)
  claim match ((old state).machines.row(name), state.machines.row(name)) {
    (some(was), some(machine)) => machine
      == Machine { ..was.after_contact(now), missed_calls: machine.missed_calls }
    (was, machine) => machine == was
  }

  claim turns.are_kept(old state, state, now)
  claim duties.calls_unless_spare(old state, state, name, now)
  claim duties.winds_down_for_closing(state, name, now)

  machine = record_contact(edit state, name, now)
  may_call = is_allowed_to_call(state, machine, now)
  if not machine.is_paused and state.occupant(name) is some((id, visit)) {
    match visit.stage {
      :seated(session) => {
        next = if may_call { dispatch.next_for_busy(state, name, machine.kind, now) } else { none }
        return review_session(edit state, id, visit, session, next, shows_warning, now)
      }
      :called(call) if call.time_left() == 0s => {
        state.end_visit(id, visit, :missed_call, now)
        state.machines.put(name, Machine { ..machine, missed_calls: machine.missed_calls + 1 })
      }
      else => return
    }
  }

  if may_call { call_next(edit state, name, machine.kind, now) }
}

// This is the whole rule, for an empty machine and for one whose session would have to end.
fn is_allowed_to_call(state: State, machine: Machine, now: Moment) -> Bool {
  not machine.is_paused and not machine.is_set_aside() and not state.hours.is_closing_or_closed(now)
}

// A silent machine's call would never run out. A patron who has sat down may still be working, so
// while the library is open, moving them is left to a librarian.
fn take_back_lost_calls(edit state: State, now: Moment) {
  claim every id: Text {
    state.visits.row(id)
      == if fairness.has_lost_call(old state, id, now) {
        (old state).visits.row(id)?.displaced(now)
      } else {
        (old state).visits.row(id)
      }
  }

  claim every name: Text {
    state.machines.row(name)
      == if (any id: Text { fairness.has_lost_call_at(old state, name, id, now) }) {
        (old state).machines.row(name)?.after_lost_call()
      } else {
        (old state).machines.row(name)
      }
  }

  // A proof doesn't know that the walk gives each call only once, so machines are read from a copy.
  machines = copy state.machines
  calls = state.visits.all_by(it => it.called).to_list()
  prove every id: Text {
    if fairness.has_lost_call(state, id, now) {
      any call in calls { call.0 == id }
    }
  }

  for at, (id, visit) in calls {
    invariant every other: Text {
      state.visits.row(other)
        == if fairness.has_lost_call(old state, other, now)
            and (any done in 0..at { calls[done].0 == other }) {
              (old state).visits.row(other)?.displaced(now)
            } else {
              (old state).visits.row(other)
            }
    }

    invariant every name: Text {
      state.machines.row(name)
        == if (any done in 0..at {
          fairness.has_lost_call_at(old state, name, calls[done].0, now)
        }) {
          machines.row(name)?.after_lost_call()
        } else {
          machines.row(name)
        }
    }

    :called(call) = visit.stage else continue
    if machines.get(call.machine) is some(machine) and call.is_lost(machine.time_silent(now)) {
      state.visits.put(id, visit.displaced(now))
      state.machines.put(call.machine, machine.after_lost_call())
    }
  }
}

fn call_next(edit state: State, name: Str, kind: Kind, now: Moment) {
  proved require state.machines.row(name)?.kind == kind and fairness.is_free(state, name, now)
  claim turns.are_kept(old state, state, now)
  claim (any id: Text { state.is_at(id, name) }) or fairness.is_spare(state, kind, now)

  (id, visit) = dispatch.next_for_free(state, kind, now) else return
  call_patron(edit state, id, visit, name, now)
  proof turns.call_keeps_turns(old state, state, name, id, is_handover: false, now)
}

// Extends a session, warns its patron, or ends it, for closing or for `next`, whom it then calls.
fn review_session(
  edit state: State,
  id: Str,
  visit: Visit,
  session: Session,
  next: (Text, Visit)?,
  shows_warning: Bool,
  now: Moment,
) {
  proved require state.visits.row(id) == visit and visit.stage == :seated(session)
  proved require not fairness.has_dead_session(state, id, now)
  proved require if next is some((next_id, patron)) {
    state.is_waiting(next_id, patron)
      and fairness.is_next(state, session.machine, next_id, now)
      and state.machines.row(session.machine) is some(machine)
      and turns.wrongs_nobody(state, machine.kind, next_id, patron, is_handover: true, now)
  }

  claim turns.are_kept(old state, state, now)

  // A warning stands only while someone needs the machine or the library is closing, and counts
  // only while it's shown.
  claim if state.visits.row(id)?.stage is some(:seated(kept)) and kept.warning is not :unwarned {
    (shows_warning or kept.warning is :requested)
      and ((fairness.closes_within(state, 5m, now) and visit.guaranteed - session.used <= 5m)
        or any other: Text { fairness.is_next(old state, session.machine, other, now) })
  }

  is_wanted = next is not none or (state.hours.is_closing_or_closed(now) and visit.may_be_warned())
  warning = visits.next_warning(session.warning, is_wanted, shows_warning)
  may_end = visit.unused() == 0s and warning.time_left() == 0s
  if may_end and state.hours.is_closed(now) {
    state.end_visit(id, visit, :closed, now)
  } else if may_end and next is some((next_id, next_visit)) {
    // The call comes first, since it's judged by the sessions as they were when it was chosen.
    call_patron(edit state, next_id, next_visit, session.machine, now)
    state.end_visit(id, visit, :time_up, now)
    proof turns.call_keeps_turns(old state, state, session.machine, next_id, is_handover: true, now)
  } else {
    state.visits.put(id, Visit { ..visit, stage: :seated(session.with_warning(warning, now)) })
  }
}

// The patron who was called sits down, and only now do their minutes begin.
pub fn start_session(edit state: State, name: Str, pin: Str, now: Moment) {
  claim every id: Text {
    if (old state).machines.has(name)
        and (old state).is_at(id, name)
        and not fairness.has_dead_session(old state, id, now) {
      succeeds == ((old state).visits.row(id)?.pin == pin)
        and (fails or state.visits.row(id)?.stage is some(:seated(_)))
    }
  }

  claim if succeeds {
    identical(state.machines, (old state).machines) or any id: Text {
      (old state).visits.row(id)?.stage is some(:called(_))
        and state.visits.row(id)?.stage == :seated(Session { machine: name })
    }
  }

  closing.catch_up(edit state, now)
  (id, visit) = state.occupant(name)
    else fail error.conflict("This machine isn't calling anyone.", code: "not_calling")
  if pin != visit.pin {
    fail error.forbidden("That isn't this ticket's PIN.", code: "wrong_pin")
  }

  if visit.stage is :called(_) {
    machine = record_contact(edit state, name, now)
    guaranteed = visit.guarantee_now(state.hours, now)
    state.visits.put(id, Visit { ..visit, guaranteed, stage: :seated(Session { machine: name }) })
    state.machines.put(name, Machine { ..machine, missed_calls: 0, standing: :trusted })
  }
}

// The patron logs out. This takes their number so that a late request can't end the next session.
pub fn finish_session(edit state: State, name: Str, number: Int, now: Moment) {
  claim if succeeds {
    identical(state, old state)
      or any id: Text { (old state).is_at(id, name) and not state.is_at(id, name) }
  }

  (id, visit) = state.occupant(name) else return
  if visit.number != number or visit.stage is not :seated(_) {
    fail error.conflict("That ticket has no session on this machine.", code: "not_in_session")
  }

  _ = record_contact(edit state, name, now)
  state.end_visit(id, visit, :finished, now)
}

// The line waits for a machine that's in touch. So this is only for a check-in, or for the start or
// end of a session: a machine that sends nothing but repeats calls and warns nobody.
fn record_contact(edit state: State, name: Str, now: Moment) -> Machine {
  machine = error.found(state.machines.get(name))
  if state.occupant(name) is some((id, _)) {
    _ = state.visits.update(
      id,
      visit => visit.count_time(machine.time_worked(now), machine.time_silent(now)),
    )
  }

  heard = machine.after_contact(now)
  state.machines.put(name, heard)
  heard
}

fn call_patron(edit state: State, id: Str, visit: Visit, name: Str, now: Moment) {
  proved require fairness.is_next(state, name, id, now)

  waits.record_call(edit state, visit, now)
  state.visits.put(id, Visit { ..visit, stage: :called(Call { machine: name }) })
}
