// Carries what a fair call rules out from lists of kinds over to the stored patrons and machines.
part of turns

pub proof fn fair_call_wrongs_nobody(
  state: State,
  line: [(Text, Visit)],
  kind: Kind,
  at: Int,
  now: Moment,
) {
  require fairness.is_line(state, line)
  require plans.is_fair_call(
    kind,
    line.map(entry => entry.1.needs),
    fairness.free_kinds(state, now),
    at,
  )
  claim wrongs_nobody(state, kind, line[at].0, line[at].1, false, now)

  plans.fair_call_wrongs_nobody(
    kind,
    line.map(entry => entry.1.needs),
    fairness.free_kinds(state, now),
    at,
  )
  free_kinds_match_the_machines(state, now)
  prove every ahead in 0..at {
    if kind.suits(line[ahead].1.needs) {
      line[ahead].1.needs != line[at].1.needs
        and has_alternative(state, kind, line[ahead].1.needs, false, now)
    }
  }

  prove jumps_nobody(state, kind, line[at].1, false, now)
  another_in_line_is_waiting(state, line, at)
}

pub proof fn fair_handover_wrongs_nobody(
  state: State,
  line: [(Text, Visit)],
  asking: Str,
  kind: Kind,
  at: Int,
  now: Moment,
) {
  require state.machines.row(asking)?.kind == kind
  require fairness.is_line(state, line)
  require plans.is_fair_handover(
    kind,
    line.map(entry => entry.1.needs),
    fairness.free_kinds(state, now),
    fairness.candidate_kinds(state, asking, now),
    at,
  )
  claim wrongs_nobody(state, kind, line[at].0, line[at].1, true, now)

  plans.fair_handover_wrongs_nobody(
    kind,
    line.map(entry => entry.1.needs),
    fairness.free_kinds(state, now),
    fairness.candidate_kinds(state, asking, now),
    at,
  )
  free_kinds_match_the_machines(state, now)
  candidates_are_machines(state, asking, now)
  prove every ahead in 0..at {
    if kind.suits(line[ahead].1.needs) {
      line[ahead].1.needs != line[at].1.needs
        and has_alternative(state, kind, line[ahead].1.needs, true, now)
    }
  }

  prove jumps_nobody(state, kind, line[at].1, true, now)
  another_in_line_is_waiting(state, line, at)
}

// A call is judged before it's made, and making it changes nothing for the other patrons and
// machines.
pub proof fn call_keeps_turns(
  before: State,
  after: State,
  name: Str,
  id: Str,
  is_handover: Bool,
  now: Moment,
) {
  require before.machines.row(name) is some(machine)
    and waiting(before, id) is some(patron)
    and wrongs_nobody(before, machine.kind, id, patron, is_handover, now)
  require is_handover == has_session(before, name, now) and after.is_at(id, name)
  require identical(after.machines, before.machines)
  require every other: Text {
    other == id
      or after.visits.row(other) == before.visits.row(other)
      or (before.is_at(other, name) and after.visits.row(other)?.stage is some(:ended(_)))
  }

  claim are_kept(before, after, now)

  prove every other: Text {
    is_free(after, other, now) == (other != name and is_free(before, other, now))
  }

  prove every other: Text {
    if other != name and is_warnable(before, other, now) { is_warnable(after, other, now) }
  }

  prove every other: Text {
    if has_stalled(after, other) and other != name { has_stalled(before, other) }
  }

  if before.machines.row(name) is some(machine) and waiting(before, id) is some(patron) {
    prove wrongs_nobody(after, machine.kind, id, patron, is_handover, now)
  }
}

// Sending the patrons of lost calls and dead sessions to the front first doesn't change how a call
// is judged.
pub proof fn displacing_keeps_turns(before: State, swept: State, after: State, now: Moment) {
  require are_kept(swept, after, now)
  require every id: Text {
    if in_line(before, after, id, now) is some(patron)
        and after.visits.row(id)?.stage is some(:called(_)) | some(:seated(_)) {
      waiting(swept, id) is some(visit)
        and visit.needs == patron.needs
        and visit.number == patron.number
        and visit.is_displaced() == patron.is_displaced()
        and visit.is_moved_up() == patron.is_moved_up()
    }
  }

  require every name: Text {
    has_session(before, name, now) == has_session(swept, name, now)
  }

  claim are_kept(before, after, now)
}

proof fn free_kinds_match_the_machines(state: State, now: Moment) {
  claim every name: Text {
    if is_free(state, name, now) and state.machines.row(name) is some(machine) {
      fairness.free_kinds(state, now).has(machine.kind)
    }
  }

  claim every kind in fairness.free_kinds(state, now) {
    any name: Text {
      is_free(state, name, now) and state.machines.row(name)?.kind == kind
    }
  }
}

proof fn candidates_are_machines(state: State, asking: Str, now: Moment) {
  claim every kind in fairness.candidate_kinds(state, asking, now) {
    any name: Text {
      fairness.is_candidate(state, name, asking, now) and state.machines.row(name)?.kind == kind
    }
  }
}

proof fn another_in_line_is_waiting(state: State, line: [(Text, Visit)], at: Int) {
  require fairness.is_line(state, line), 0 <= at < line.size
  claim every kind: Kind {
    if plans.suits_another(kind, line.map(entry => entry.1.needs), at) {
      suits_another(state, kind, line[at].0)
    }
  }
}
