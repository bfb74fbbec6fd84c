// How long patrons wait, by the kind of machine that they need.
import json { Json }
import time
import server/store
import ./kinds { Kind }
import ./state { State }
import ./times { Span }
import ./visits { Visit }

const report_period = 24h

// A wait that ended with a call, or that of a ticket that was never called. A displaced patron has
// one for each call.
pub data Wait { needs: Kind, length: Span, ended_at: Moment, was_called: Bool = true }

pub data WaitIndexes { forgotten: store.Due }

pub WaitIndexes is store.Indexes<Int, Wait> {
  fn add_keys(edit self, _id: Int, wait: Wait) { @forgotten.add(wait.ended_at + report_period) }
}

pub fn record_call(edit state: State, visit: Visit, now: Moment) {
  length = time_waited(state, visit, now)
  record(edit state, Wait { needs: visit.needs, length, ended_at: now })
}

// For a visit that's about to end. Anyone who isn't waiting, or is displaced, has been called.
pub fn record_if_never_called(edit state: State, visit: Visit, now: Moment) {
  if visit.stage is :waiting(place) and not place.is_displaced {
    // A closure stays in the list until it has ended these tickets, even if it's over.
    length = state.hours.cut_at_closing(max(now - place.since, 0s), place.since)
    record(edit state, Wait { needs: visit.needs, length, ended_at: now, was_called: false })
  }
}

fn record(edit state: State, wait: Wait) {
  state.last_wait += 1
  state.waits.insert(state.last_wait, wait)
}

// A wait that runs through a closure counts from the reopening, unless the clock has since been set
// back to before that.
pub fn start(state: State, visit: Visit, now: Moment) -> Moment {
  since = visit.place().since
  reopening = state.hours.last_reopening(now) else return since
  if since < reopening <= now { reopening } else { since }
}

// If the clock was set back during a wait, its length is unknown, but can't be negative.
fn time_waited(state: State, visit: Visit, now: Moment) -> Span {
  max(now - start(state, visit, now), 0s)
}

pub data KindReport is Json {
  needs: Kind,
  working_machines: Int,  // of any kind that will do
  waiting_now: Summary,
  called_in_last_day: Summary,
  never_called_in_last_day: Summary,
}

pub data Summary { count: Int, average_seconds: time.Seconds?, longest_seconds: time.Seconds? }
pub Summary is Json { writes_null = true }

pub fn report(state: State, now: Moment) -> List<KindReport> {
  line = state.line().map(((_, visit)) => visit)
  working = state.machines.all().values().filter(machine => machine.is_working(now))
  recent = state.waits.all().values().filter(wait => now - wait.ended_at < report_period)
  Kind.all.map(needs => KindReport {
    needs,
    working_machines: working.count(machine => machine.kind.suits(needs)),
    waiting_now: summarize(
      line.filter(visit => visit.needs == needs).map(visit => time_waited(state, visit, now))
    ),
    called_in_last_day: summarize(
      recent.filter(wait => wait.needs == needs and wait.was_called).map(wait => wait.length)
    ),
    never_called_in_last_day: summarize(
      recent.filter(wait => wait.needs == needs and not wait.was_called).map(wait => wait.length)
    ),
  })
}

fn summarize(lengths: [Span]) -> Summary {
  average = if lengths.is_empty() {
    none
  } else {
    some(Duration.from_ms(lengths.sum(length => length.ms()) / lengths.size))
  }

  Summary { count: lengths.size, average_seconds: average, longest_seconds: lengths.max() }
}
