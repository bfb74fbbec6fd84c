// What a machine's check-in has to do, beyond the promises that every change keeps. Only proofs use
// this, and it calls none of the check-in's code.
import ./fairness
import ./state { State }
import ./visits { Call, Place }

// The promises ask for no warning if the patron logged out, so a check-in must never say they did.
pub spec fn logs_nobody_out(before: State, after: State) -> Bool {
  every id: Text {
    if after.visits.row(id)?.stage is some(:ended(ending)) {
      ending.reason is :time_up | :missed_call | :closed
        or after.visits.row(id) == before.visits.row(id)
    }
  }
}

// Unless the machine shows a warning that it was asked for, its patron stays, with none counted.
pub spec fn counts_no_hidden_warning(
  before: State,
  after: State,
  name: Str,
  shows_warning: Bool,
  now: Moment,
) -> Bool {
  every id: Text {
    if before.machines.row(name)?.is_paused == false
        and before.visits.row(id)?.stage is some(:seated(was))
        and was.machine == name
        and not fairness.has_dead_session(before, id, now)
        and (was.warning is :unwarned or not shows_warning) {
      after.visits.row(id)?.stage is some(:seated(session)) and session.warning is not :shown_for(_)
    }
  }
}

// Nobody is left waiting on a call from any machine that has gone silent.
pub spec fn leaves_no_lost_call(after: State, now: Moment) -> Bool {
  every id: Text { not fairness.has_lost_call(after, id, now) }
}

// Such a patron waits again at the front, unless this machine gives them a whole new call.
pub spec fn makes_up_for_lost_calls(before: State, after: State, name: Str, now: Moment) -> Bool {
  every id: Text {
    if fairness.has_lost_call(before, id, now) {
      after.visits.row(id)?.stage == :waiting(Place { since: now, is_displaced: true })
        or after.visits.row(id)?.stage == :called(Call { machine: name, held_for: 0s })
    }
  }
}

// While it may call, it's left with nobody only if there's another free machine for everyone who
// could use it.
pub spec fn calls_unless_spare(before: State, after: State, name: Str, now: Moment) -> Bool {
  if after.machines.row(name) is some(machine)
      and not machine.is_paused
      and machine.standing is not :set_aside(_)
      and not fairness.closes_within(before, 5m, now) {
    return (any id: Text { after.is_at(id, name) }) or fairness.is_spare(after, machine.kind, now)
  }

  true
}

// Whatever a closure has made due is done, even if the service missed all of it.
pub spec fn catches_up_with_closing(before: State, after: State, name: Str, now: Moment) -> Bool {
  every id: Text {
    stage = after.visits.row(id)?.stage
    if fairness.is_closed_out(before, id, now) {
      stage is some(:ended(ending)) and ending.reason is :closed
    } else if fairness.has_dead_session(before, id, now) {
      (stage is some(:waiting(place)) and place.is_displaced)
        or stage == :called(Call { machine: name, held_for: 0s })
    } else {
      true
    }
  }
}

// Its own session is warned for closing as soon as it can be, and ended as soon as it can be.
pub spec fn winds_down_for_closing(after: State, name: Str, now: Moment) -> Bool {
  after.machines.row(name)?.is_paused != false or fairness.is_winding_down(after, name, now)
}
