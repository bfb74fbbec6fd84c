// Decides whom a machine should serve next. No plan is stored: it's worked out afresh at each
// check-in, so it follows patrons who leave and machines that go quiet.
import ./fairness
import ./kinds { Kind }
import ./matching
import ./state { State }
import ./turns
import ./visits { Visit }

// Returns the patron, and their id, that a free machine of this kind should call.
pub fn next_for_free(state: State, kind: Kind, now: Moment) -> (Text, Visit)? {
  claim if result is some((id, visit)) { state.is_waiting(id, visit) and kind.suits(visit.needs) }
  claim if result is some((id, _)) { fairness.is_fair_call(state, kind, id, now) }
  claim if result is some((id, visit)) {
    turns.wrongs_nobody(state, kind, id, visit, is_handover: false, now)
  }

  claim if result is none and fairness.free_kinds(state, now).has(kind) {
    fairness.is_spare(state, kind, now)
  }

  line = state.line()
  needs = line.map(((_, visit)) => visit.needs)
  at = try matching.next_for_free(kind, needs, free_kinds(state, now))
  proof turns.fair_call_wrongs_nobody(state, line, kind, at, now)
  line[at]
}

// Returns the patron, and their id, for whom the session on this machine has to end.
pub fn next_for_busy(state: State, name: Str, kind: Kind, now: Moment) -> (Text, Visit)? {
  proved require state.machines.row(name)?.kind == kind
  claim if result is some((id, visit)) { state.is_waiting(id, visit) and kind.suits(visit.needs) }
  claim if result is not none { fairness.is_warnable(state, name, now) }
  claim if result is some((id, _)) { fairness.is_fair_handover(state, name, kind, id, now) }
  claim if result is some((id, visit)) {
    turns.wrongs_nobody(state, kind, id, visit, is_handover: true, now)
  }

  sessions = candidates(state, name, now)
  ahead = try in_order_of_ending(sessions.filter(each => each.kind == kind))
    .find_where(each => each.machine == name)
  line = state.line()
  needs = line.map(((_, visit)) => visit.needs)
  busy = sessions.map(each => each.kind)
  warned = sessions.filter(each => each.is_warned).map(each => each.kind)
  at = try matching.next_for_busy(kind, ahead, needs, free_kinds(state, now), busy, warned)
  proof turns.fair_handover_wrongs_nobody(state, line, name, kind, at, now)
  line[at]
}

fn free_kinds(state: State, now: Moment) -> List<Kind> {
  claim result == fairness.free_kinds(state, now)

  var kinds = List<Kind>()
  machines = state.machines.all().to_list()
  for at, (name, machine) in machines {
    invariant kinds == machines[..at]
      .filter(each => fairness.is_free(state, each.0, now))
      .map(each => each.1.kind)

    prove state.machines.row(name) == machine
    if machine.is_working(now) and state.occupant(name) is none { kinds.push(machine.kind) }
  }

  kinds
}

// Each session's time is counted only up to its own machine's last contact, so sessions are
// compared by moments. By their counts, whichever machine was asking would seem to be ahead.
data Candidate {
  machine: Text,
  kind: Kind,
  is_warned: Bool,
  is_warning_stalled: Bool,  // Unlike `Session.has_stalled`, this ends with the warning.
  warning_ends: Moment,
  extra_time_from: Moment,
}

// A warning stays where it is once it's been given, and the next goes to whoever has had the most
// extra time. A stalled one is the last to be withdrawn, so hiding it doesn't get rid of it.
fn in_order_of_ending(sessions: [Candidate]) -> List<Candidate> {
  sessions.sorted_by(each => {
    urgency = if each.is_warning_stalled { 2 } else if each.is_warned { 1 } else { 0 }
    (-urgency, each.warning_ends, each.extra_time_from)
  })
}

// The sessions that could end for the line. One whose warning has stalled is counted only by its
// own machine, so another is warned as well, and the patron gets whichever finishes first.
fn candidates(state: State, asking: Str, now: Moment) -> List<Candidate> {
  claim result.map(each => each.kind) == fairness.candidate_kinds(state, asking, now)
  claim every each in result { fairness.is_warnable(state, each.machine, now) }

  var found = List<Candidate>()
  machines = state.machines.all().to_list()
  for at, (name, machine) in machines {
    invariant found.map(each => each.kind)
      == machines[..at]
        .filter(each => fairness.is_candidate(state, each.0, asking, now))
        .map(each => each.1.kind)

    prove state.machines.row(name) == machine
    (_, visit) = state.occupant(name) else continue
    :seated(session) = visit.stage else continue
    last_contact = machine.last_contact else continue
    if session.has_stalled and name != asking { continue }
    if machine.is_in_touch(now) and visit.may_be_warned() {
      is_warned = session.warning is not :unwarned
      counted_until = if session.warning is :shown_for(_) { last_contact } else { now }
      found.push(Candidate {
        machine: session.machine,
        kind: machine.kind,
        is_warned,
        is_warning_stalled: is_warned and session.has_stalled,
        warning_ends: counted_until + session.warning.time_left(),
        extra_time_from: last_contact + (visit.guaranteed - session.used),
      })
    }
  }

  found
}
