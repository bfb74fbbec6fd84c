// What the library promises its patrons, as tests of one change to the State. They spell out their
// own times and sums, so that a slip in the actions or their helpers isn't repeated here. They're
// in the order of NOTES.md's rules, and rules 6 and 7 are in turns.stet.
import ./access { Actor }
import ./machines { Machine }
import ./state { State }
import ./visits { Place, Session, Visit }

// Rule 1: minutes.

pub fn keeps_minutes(before: State, after: State, now: Moment) -> Bool {
  after.visits.all_changes(before.visits, (_, old_visit, new_visit) => {
    visit = new_visit else return old_visit?.stage is none | some(:ended(_))
    was = old_visit else return owed(visit) == usual_time(visit)
    if is_yet_to_sit(was) and visit.stage is :seated(_) {
      return is_first_guarantee(before, owed(visit), usual_time(was), now)
    }

    still_owed = max(owed(was) - time_seated(before, after, was), 0s)
    if is_cut_off(before, after, was, visit, now) and still_owed > 0s { return false }
    :ended(ending) = visit.stage else return owed(visit) == still_owed
    match ending.reason {
      :left => true
      :finished | :time_up => was.stage is :seated(_)
      :removed => was.stage is :waiting(_)
      :missed_call => was.stage is :called(_)
      :closed => is_cut_off(before, after, was, visit, now) or is_closed_out(before, was, now)
    }
  })
}

// Rule 2: warnings.

pub fn warns_in_full(before: State, after: State, now: Moment) -> Bool {
  after.visits.all_changes(before.visits, (_, was, visit) => {
    elapsed = time_seated(before, after, was)
    shown = if time_warned(was) is some(earlier) { earlier + elapsed } else { 0s }
    if is_cut_off(before, after, was, visit, now) { return shown >= 5m }
    time_warned(visit) is none or time_warned(visit) == shown
  })
}

// Rule 3: ending a session.

pub fn ends_only_for_someone(before: State, after: State, now: Moment) -> Bool {
  after.visits.all_changes(before.visits, (_, was, visit) => {
    if not is_cut_off(before, after, was, visit, now) { return true }
    if visit?.stage is some(:ended(ending)) and ending.reason is :closed {
      return is_closed(before, now)
    }

    name = machine_of(was) else return false
    machine = before.machines.get(name) else return false
    (id, _) = after.occupant(name) else return false
    next = before.visits.get(id) else return false
    (next.stage is :waiting(_) or is_called_again(before, next, after.visits.get(id), now))
      and machine.kind.suits(next.needs)
  })
}

// A stall lets another patron's session end in this one's place, so it has to be a real one.
pub fn stalls_only_when_behind(before: State, after: State, now: Moment) -> Bool {
  after.visits.all_changes(before.visits, (_, was, visit) => {
    some(:seated(session)) = visit?.stage else return true
    some(:seated(earlier)) =
      was?.stage else return session.warned_at is none and not session.has_stalled
    if session == Session { ..earlier, used: session.used } { return true }
    warned_at = session.warned_at else return session.has_stalled == earlier.has_stalled
    is_behind = now - warned_at > (time_warned(visit) else 0s) + 2m
    session.warning is not :unwarned
      and warned_at == (earlier.warned_at else now)
      and (session.has_stalled == earlier.has_stalled or (session.has_stalled and is_behind))
  })
}

// Rule 4: failures.

pub fn makes_up_for_faults(before: State, after: State, now: Moment) -> Bool {
  after.machines.all_changes(before.machines, (name, old_machine, machine) => {
    if old_machine?.is_paused == true or machine?.is_paused == false { return true }
    (id, was) = before.occupant(name) else return true
    visit = after.visits.get(id) else return false
    if visit.stage is :ended(ending) and ending.reason is :closed {
      return is_closed_out(before, was, now)
    }

    visit.stage is :waiting(place) and place.is_displaced and owed(visit) == owed(was)
  })
}

// A patron keeps their place for as long as they wait, except that they may be moved up, and only a
// fault puts one at the front. Nothing else takes a call back either, since that would cost a
// displaced patron their place.
pub fn keeps_places_in_line(before: State, after: State, now: Moment) -> Bool {
  after.visits.all_changes(before.visits, (_, was, visit) => {
    some(:waiting(place)) = visit?.stage else return true
    match was?.stage {
      none => not place.is_displaced
      some(:waiting(earlier)) =>
        place == earlier or place == (Place { ..earlier, is_moved_up: true })
      some(:called(call)) => place.is_displaced
        and (not is_in_service(after, call.machine) or has_lost_call(before, was, now))
      some(:seated(session)) => place.is_displaced
        == (not is_in_service(after, session.machine) or has_dead_session(before, was, now))
      some(:ended(_)) => false
    }
  })
}

// Silence gets a call taken back, so a call is charged with just the silences that it has had.
pub fn adds_up_silences(before: State, after: State, now: Moment) -> Bool {
  after.visits.all_changes(before.visits, (_, was, visit) => {
    some(:called(call)) = visit?.stage else return true
    if was?.stage is some(:called(earlier)) and not has_lost_call(before, was, now) {
      from = before.machines.get(earlier.machine)?.last_contact
      to = after.machines.get(earlier.machine)?.last_contact
      return call.silent_for == earlier.silent_for + silence(from, to)
    }

    call.silent_for == 0s
  })
}

// Rule 5: usable machines.

pub fn calls_to_usable_machines(before: State, after: State, now: Moment) -> Bool {
  after.visits.all_changes(before.visits, (_, was, visit) => {
    name = machine_of(visit) else return true
    if not is_new_call(before, was, visit, now) {
      return machine_of(was) == name and visit?.needs == was?.needs
    }

    machine = after.machines.get(name) else return false
    not machine.is_paused
      and machine.standing is not :set_aside(_)
      and visit is some(patron)
      and machine.kind.suits(patron.needs)
  })
}

// An unsteady machine that isn't set aside keeps patrons from the sound ones, and a sound one that
// is goes unused. So its standing has to follow its lost calls and its check-ins.
pub fn sets_aside_while_unsteady(before: State, after: State, now: Moment) -> Bool {
  after.machines.all_changes(
    before.machines,
    (name, _, _) => has_earned_standing(before, after, name, now),
  )
    and after.visits.all_changes(before.visits, (_, was, _) => {
      some(:called(call)) = was?.stage else return true
      has_earned_standing(before, after, call.machine, now)
    })
}

pub fn has_earned_standing(before: State, after: State, name: Str, now: Moment) -> Bool {
  machine = after.machines.get(name) else return true
  was = before.machines.get(name) else return machine.standing is :trusted
  worked = time_worked(before, after, name)
  if starts_session(before, after, name) {
    machine.standing is :trusted
  } else if takes_back_lost_call(before, after, name, now) {
    counts_lost_call(was, machine, worked)
  } else if machine.last_contact != was.last_contact {
    counts_steady_time(was, machine, worked)
  } else {
    // With no contact, it can only be resumed.
    machine.standing == was.standing or machine.standing is :trusted
  }
}

fn starts_session(before: State, after: State, name: Str) -> Bool {
  before.occupant(name) is some((id, was))
    and was.stage is :called(_)
    and after.visits.get(id)?.stage is some(:seated(_))
}

fn takes_back_lost_call(before: State, after: State, name: Str, now: Moment) -> Bool {
  (id, was) = before.occupant(name) else return false
  visit = after.visits.get(id)
  has_lost_call(before, was, now)
    and visit?.stage is some(:waiting(_)) | some(:called(_))
    and not has_lost_call(after, visit, now)
}

// The second sets the machine aside. One that a pause takes back doesn't count.
fn counts_lost_call(was: Machine, machine: Machine, worked: Duration) -> Bool {
  is_counted = if was.standing is :trusted {
    machine.standing is :lost_a_call
  } else {
    machine.standing is :set_aside(time) and time <= worked
  }

  is_counted or (machine.is_paused and machine.standing == was.standing)
}

// One that's set aside is trusted again after ten minutes with no silence.
fn counts_steady_time(was: Machine, machine: Machine, worked: Duration) -> Bool {
  :set_aside(earlier) = was.standing else return machine.standing == was.standing
  is_steady = silence(was.last_contact, machine.last_contact) == 0s
  steady_for = if is_steady { earlier + worked } else { 0s }
  if machine.standing is :set_aside(time) {
    time == steady_for and time < 10m
  } else {
    machine.standing is :trusted and steady_for >= 10m
  }
}

// Rule 8: time to sit down.

// A missed call costs a patron all of their minutes, so they get the whole time to answer it.
pub fn holds_calls(before: State, after: State, now: Moment) -> Bool {
  after.visits.all_changes(before.visits, (_, was, visit) => {
    held = if was?.stage is some(:called(call)) and not has_lost_call(before, was, now) {
      call.held_for + time_worked(before, after, call.machine)
    } else {
      0s
    }

    match visit?.stage {
      some(:called(call)) => call.held_for == held
      some(:ended(ending)) => ending.reason is not :missed_call or held >= 5m
      some(:waiting(_)) | some(:seated(_)) | none => true
    }
  })
}

// Rule 9: records.

// The other promises rest on these facts, so a change could get around them by rewriting one. A
// ticket starts in the line with a higher number than any before it, and is never reopened.
pub fn keeps_records(before: State, after: State) -> Bool {
  are_kinds_kept = after.machines.all_changes(before.machines, (_, was, machine) => {
    was is none or machine is none or machine?.kind == was?.kind
  })

  are_tickets_kept = after.visits.all_changes(before.visits, (_, old_visit, new_visit) => {
    visit = new_visit else return true
    was = old_visit
      else return visit.stage is :waiting(_)
        and not visit.has_lost_seat
        and before.last_number < visit.number <= after.last_number
    loses_seat = was.stage is :seated(_) and visit.stage is :waiting(_) | :called(_)
    was.stage is not :ended(_)
      and visit.needs == was.needs
      and visit.number == was.number
      and visit.pin == was.pin
      and visit.has_lost_seat == (was.has_lost_seat or loses_seat)
  })

  are_kinds_kept and are_tickets_kept and after.last_number >= before.last_number
}

// Rule 10: roles.

// The other promises let off a patron who leaves, a ticket that's moved up and a machine that's
// paused, and trust a contact. So each of those has to come from the right kind of caller.
pub fn respects_roles(before: State, after: State, actor: Actor, now: Moment) -> Bool {
  are_machines_allowed = after.machines.all_changes(before.machines, (name, was, machine) => {
    is_managed = machine?.is_paused != was?.is_paused or machine?.key_hash != was?.key_hash
    is_heard_from = machine is not none and machine?.last_contact != was?.last_contact
    is_resumed =
      not is_heard_from and was?.standing is some(:set_aside(_)) and machine?.standing == :trusted
    (not (is_managed or is_resumed) or actor is :librarian)
      and (not is_heard_from or actor == :machine(name))
  })

  are_machines_allowed and after.visits.all_changes(before.visits, (_, was, visit) => {
    if gets_moved_up(was, visit) { return actor is :librarian }
    some(:ended(ending)) = visit?.stage else return true
    match ending.reason {
      :left => actor is :anonymous
      :removed => actor is :librarian
      // The closure decides this, whoever's request finds that it's due.
      :closed if was is some(earlier) and is_closed_out(before, earlier, now) => true
      :finished | :missed_call | :time_up | :closed =>
        actor is :machine(name) and machine_of(was) == name
    }
  })
}

pub fn keeps_closures(before: State, after: State, actor: Actor, now: Moment) -> Bool {
  (was, closures) = (before.hours.closures[..], after.hours.closures[..])
  actor is :librarian or closures == was or closures == was.filter(closure => now < closure.until)
}

// Rule 12: closing.

// Nobody joins during a closure. Nobody is called from five minutes before one, when they may have
// been sent home, or after one that should have ended their visit.
pub fn keeps_hours(before: State, after: State, now: Moment) -> Bool {
  after.visits.all_changes(before.visits, (_, old_visit, visit) => {
    was = old_visit else return not is_closed(before, now)
    if not is_new_call(before, was, visit, now) { return true }
    not closes_within(before, 5m, now) and not is_closed_out(before, was, now)
  })
}

// Rule 13: moving up.

// A wait never begins moved up, and the change that moves one up does nothing else to any ticket.
// So everyone keeps their minutes, and the others keep their order.
pub fn moves_up_alone(before: State, after: State) -> Bool {
  after.visits.all_changes(before.visits, (id, old_visit, visit) => {
    if not gets_moved_up(old_visit, visit) { return true }
    was = old_visit else return false
    :waiting(place) = was.stage else return false
    visit == (Visit { ..was, stage: :waiting(Place { ..place, is_moved_up: true }) })
      and after.visits.all_changes(before.visits, (changed, _, _) => changed == id)
  })
}

// What rules 1, 2, 4 and 8 rest on.

// Minutes, warnings, calls and silences are all measured between a machine's contacts. So each
// contact has to be recorded when it happens, and a call, a session or a warning has to begin at
// one.
pub fn counts_real_time(before: State, after: State, now: Moment) -> Bool {
  are_contacts_true = after.machines.all_changes(before.machines, (_, was, machine) => {
    machine is none or machine?.last_contact == was?.last_contact or machine?.last_contact == now
  })

  are_contacts_true and after.visits.all_changes(before.visits, (_, was, visit) => {
    name = machine_of(visit) else return true
    is_called = is_new_call(before, was, visit, now)
    sits_down = was?.stage is not some(:seated(_)) and visit?.stage is some(:seated(_))
    sees_warning = time_warned(was) is none and time_warned(visit) is not none
    not (is_called or sits_down or sees_warning) or after.machines.get(name)?.last_contact == now
  })
}

// Terms that the promises share.

fn gets_moved_up(was: Visit?, visit: Visit?) -> Bool {
  visit?.stage is some(:waiting(place))
    and place.is_moved_up
    and not (was?.stage is some(:waiting(earlier)) and earlier.is_moved_up)
}

fn usual_time(visit: Visit) -> Duration {
  if visit.needs is :short_stay { 15m } else { 60m }
}

fn is_yet_to_sit(visit: Visit) -> Bool {
  visit.stage is not :seated(_) and not visit.has_lost_seat and owed(visit) == usual_time(visit)
}

// A first session is guaranteed the usual time or the time until closing, whichever is less.
fn is_first_guarantee(state: State, given: Duration, usual: Duration, now: Moment) -> Bool {
  if is_closed(state, now) { return given == 0s }
  closures = state.hours.closures
  (given == usual or (0s < given < usual and closures.any(closure => closure.from - now == given)))
    and not closures.any(closure => 0s < closure.from - now < given)
}

fn owed(visit: Visit) -> Duration {
  match visit.stage {
    :waiting(_) | :called(_) => visit.guaranteed
    :seated(session) if session.used < visit.guaranteed => visit.guaranteed - session.used
    :seated(_) | :ended(_) => 0s
  }
}

fn time_seated(before: State, after: State, was: Visit?) -> Duration {
  some(:seated(session)) = was?.stage else return 0s
  time_worked(before, after, session.machine)
}

// How long a machine worked during this change. A gap of over a minute isn't work.
fn time_worked(before: State, after: State, name: Str) -> Duration {
  from = before.machines.get(name)?.last_contact else return 0s
  to = after.machines.get(name)?.last_contact else return 0s
  if 0s <= to - from <= 1m { to - from } else { 0s }
}

// A gap of over a minute is silence, in full.
fn silence(from: Moment?, to: Moment?) -> Duration {
  gap = (to else return 0s) - (from else return 0s)
  if gap > 1m { gap } else { 0s }
}

fn time_warned(visit: Visit?) -> Duration? {
  some(:seated(session)) = visit?.stage else return none
  if session.warning is :shown_for(time) { time } else { none }
}

// Whether a patron loses their seat in this change, other than by their own choice or a fault.
fn is_cut_off(before: State, after: State, was: Visit?, visit: Visit?, now: Moment) -> Bool {
  some(:seated(session)) = was?.stage else return false
  is_dead = has_dead_session(before, was, now)
  match visit?.stage {
    some(:seated(next)) => next.machine != session.machine
    some(:waiting(_)) => is_in_service(after, session.machine) and not is_dead
    some(:called(_)) => not is_dead
    some(:ended(ending)) if ending.reason is :closed => not is_dead
    some(:ended(ending)) => ending.reason is not :left | :finished
    none => true
  }
}

// Whether the patron is called to a machine that has been silent for over two minutes of the call.
fn has_lost_call(state: State, visit: Visit?, now: Moment) -> Bool {
  some(:called(call)) = visit?.stage else return false
  machine = state.machines.get(call.machine) else return false
  call.silent_for + silence(machine.last_contact, now) > 2m
}

// Whether the patron is seated at a machine that has been silent for over two minutes of a closure.
fn has_dead_session(state: State, visit: Visit?, now: Moment) -> Bool {
  some(:seated(session)) = visit?.stage else return false
  last = state.machines.get(session.machine)?.last_contact else return false
  state.hours.closures.any(closure => min(now, closure.until) - max(last, closure.from) > 2m)
}

// Whether this change sends the patron to a machine.
fn is_new_call(before: State, was: Visit?, visit: Visit?, now: Moment) -> Bool {
  machine_of(visit) is not none
    and (machine_of(was) is none or is_called_again(before, was, visit, now))
}

// One change may give up on a lost call or a dead session and make the next call, which is then
// judged as any new call is.
fn is_called_again(before: State, was: Visit?, visit: Visit?, now: Moment) -> Bool {
  (has_lost_call(before, was, now) or has_dead_session(before, was, now))
    and visit?.stage is some(:called(_))
}

// Whether a closure, even one that's over by now, ends this visit with no need of a warning.
fn is_closed_out(state: State, visit: Visit, now: Moment) -> Bool {
  match visit.stage {
    :waiting(place) if place.is_displaced => owed(visit) == 0s and has_closed_by(state, now)
    :waiting(_) => state.hours.closures.any(closure => closure.from - 15m <= now)
    :seated(_) => owed(visit) == 0s and has_dead_session(state, visit, now)
    :called(_) | :ended(_) => false
  }
}

fn has_closed_by(state: State, now: Moment) -> Bool {
  state.hours.closures.any(closure => closure.from <= now)
}

fn is_closed(state: State, now: Moment) -> Bool { closes_within(state, 0s, now) }

fn closes_within(state: State, time: Duration, now: Moment) -> Bool {
  state.hours.closures.any(closure => closure.from - time <= now < closure.until)
}

fn is_in_service(state: State, name: Str) -> Bool { state.machines.get(name)?.is_paused == false }

fn machine_of(visit: Visit?) -> Text? {
  match (try visit).stage {
    :called(call) => call.machine
    :seated(session) => session.machine
    :waiting(_) | :ended(_) => none
  }
}
