// The wrongs that calling a patron must never do. This is said from the other patrons' side and
// without the matching's plans, so it doesn't share a mistake in those. Only proofs use it.
part proofs/turns

import ./fairness {
  is_ahead, is_free, has_lost_call, has_dead_session, has_stalled, is_warnable, waiting,
}
import ./kinds { Kind }
import ./plans
import ./state { State }
import ./visits { Place, Visit }

// Whoever is taken from the line to a machine in this change wrongs nobody who is left in it.
pub spec fn are_kept(before: State, after: State, now: Moment) -> Bool {
  every id: Text {
    every name: Text {
      if in_line(before, after, id, now) is some(patron) and after.is_at(id, name) {
        after.machines.row(name) is some(machine)
          and wrongs_nobody(after, machine.kind, id, patron, has_session(before, name, now), now)
      }
    }
  }
}

// A patron whose lost call or dead session is replaced by a live call passes through the front of
// the line.
spec fn in_line(before: State, after: State, id: Str, now: Moment) -> Visit? {
  visit = try before.visits.row(id)
  is_called_again = (has_lost_call(before, id, now) or has_dead_session(before, id, now))
    and after.visits.row(id)?.stage is some(:called(_))
    and not has_lost_call(after, id, now)
  if not is_called_again { return waiting(before, id) }
  Visit { ..visit, stage: :waiting(Place { since: now, is_displaced: true }) }
}

pub spec fn wrongs_nobody(
  state: State,
  kind: Kind,
  id: Str,
  patron: Visit,
  is_handover: Bool,
  now: Moment,
) -> Bool {
  opaque
  jumps_nobody(state, kind, patron, is_handover, now)
    and wastes_nothing(state, kind, id, patron.needs, is_handover, now)
}

// Anyone ahead who could use this machine has other needs, and another machine to go to.
spec fn jumps_nobody(
  state: State,
  kind: Kind,
  patron: Visit,
  is_handover: Bool,
  now: Moment,
) -> Bool {
  every id: Text {
    if waiting(state, id) is some(other) and is_ahead(other, patron) and kind.suits(other.needs) {
      other.needs != patron.needs and has_alternative(state, kind, other.needs, is_handover, now)
    }
  }
}

spec fn has_alternative(
  state: State,
  kind: Kind,
  needs: Kind,
  is_handover: Bool,
  now: Moment,
) -> Bool {
  any name: Text {
    state.machines.row(name) is some(machine)
      and machine.kind.suits(needs)
      and if is_handover {
        is_free(state, name, now)
          or (machine.kind != kind
            and is_warnable(state, name, now)
            and not has_stalled(state, name))
      } else {
        machine.kind != kind and is_free(state, name, now)
      }
  }
}

// Equipment isn't taken, nor a session ended, while a free machine that would do is of no use to
// anyone else.
spec fn wastes_nothing(
  state: State,
  kind: Kind,
  id: Str,
  needs: Kind,
  is_handover: Bool,
  now: Moment,
) -> Bool {
  every name: Text {
    if state.machines.row(name) is some(machine)
        and is_free(state, name, now)
        and machine.kind.suits(needs)
        and (is_handover or machine.kind.scarcity < kind.scarcity) {
      suits_another(state, machine.kind, id)
    }
  }
}

spec fn suits_another(state: State, kind: Kind, id: Str) -> Bool {
  any other: Text {
    other != id and waiting(state, other) is some(visit) and kind.suits(visit.needs)
  }
}

spec fn has_session(state: State, name: Str, now: Moment) -> Bool {
  any id: Text {
    state.visits.row(id)?.stage is some(:seated(session))
      and session.machine == name
      and not has_dead_session(state, id, now)
  }
}
