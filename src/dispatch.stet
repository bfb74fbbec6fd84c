// Decides whom a machine should serve next. No plan is stored: it's worked out afresh at each
// check-in, so it follows patrons who leave and machines that go quiet.
import ./kinds { Kind }
import ./matching
import ./state { State }
import ./visits { Visit }

// Returns the patron, and their id, that a free machine of this kind should call.
pub fn next_for_free(state: State, kind: Kind, now: Moment) -> (Text, Visit)? {
  line = state.line()
  needs = line.map(((_, visit)) => visit.needs)
  line[try matching.next_for_free(kind, needs, free_kinds(state, now))]
}

fn free_kinds(state: State, now: Moment) -> List<Kind> {
  var kinds = List<Kind>()
  for row in state.machines.all() {
    machine = row.value()
    if machine.is_in_touch(now) and state.occupant(row.key()) is none { kinds.push(machine.kind) }
  }

  kinds
}
