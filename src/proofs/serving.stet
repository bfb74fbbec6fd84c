// All that `answer_machine` can do to a visit, so that proofs about a whole check-in needn't follow
// it through the matching.
part of serving

spec fn is_answered(
  before: State,
  after: State,
  id: Str,
  name: Str,
  shows_warning: Bool,
  now: Moment,
) -> Bool {
  was = before.visits.row(id) else return after.visits.row(id) is none
  visit = after.visits.row(id) else return false
  machine = before.machines.row(name) else return visit == was
  if visit != (Visit { ..was, stage: visit.stage }) { return false }

  is_closed = fairness.is_closed(before, now)
  worked = machine.time_worked(now)
  match was.stage {
    :waiting(_) => visit == was
      or (visit.stage == :called(Call { machine: name })
        and not fairness.closes_within(before, 5m, now)
        and not machine.is_paused
        and not machine.after_contact(now).is_set_aside()
        and machine.kind.suits(was.needs))
    :called(call) if call.machine == name => {
      held_for = call.held_for + worked
      silent_for = call.silent_for + machine.time_silent(now)
      visit.stage == :called(Call { ..call, held_for, silent_for })
        or (visit == was.ended(:missed_call, now) and held_for >= 5m)
    }
    :seated(earlier) if earlier.machine == name => {
      session = after_working(earlier, worked)
      if machine.is_paused { return visit.stage == :seated(session) }
      if visit.stage is :seated(kept) {
        warning = visits.next_warning(session.warning, kept.warning is not :unwarned, shows_warning)
        return kept == session.with_warning(warning, now)
      }

      is_handed_over = any next: Text {
        before.visits.row(next)?.stage is some(:waiting(_)) and after.is_at(next, name)
      }

      shows_warning
        and fairness.may_end(was, session)
        and visit == was.ended(if is_closed { :closed } else { :time_up }, now)
        and (is_closed or is_handed_over)
    }
    :called(_) | :seated(_) | :ended(_) => visit == was
  }
}

spec fn after_working(session: Session, time: times.Span) -> Session {
  Session {
    ..session,
    used: session.used + time,
    warning: if session.warning is :shown_for(shown) {
      :shown_for(shown + time)
    } else {
      session.warning
    },
  }
}
