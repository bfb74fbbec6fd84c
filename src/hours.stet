// When the library is closed.
import json { Json }
import ./times { Span, warning_time }

// How long before closing the line stops taking patrons.
const last_call = 15m

// It's closed from `from` up to, but not including, `until`.
pub data Closure { from: Moment, until: Moment } where from < until, "must end after it starts"
pub Closure is Json

pub type Closures = List<Closure>
  where is_schedule(it), "must be at most 400, each starting after the one before has ended"

fn is_schedule(closures: [Closure]) -> Bool {
  closures.size <= 400
    and every at in 1..closures.size { closures[at - 1].until < closures[at].from }
}

pub data Hours {
  // One that's over stays here until the service has caught up with it.
  closures: List<Closure> = [],
  // The end of the last closure that's no longer in the list.
  reopened_at: Moment? = none,
}

pub fn Hours.is_closed(self, now: Moment) -> Bool { @closes_within(0s, now) }

// Sessions are warned from this point, and nobody is called, so a patron can safely be sent home.
pub fn Hours.is_closing_or_closed(self, now: Moment) -> Bool { @closes_within(warning_time, now) }

pub fn Hours.is_past_last_call(self, now: Moment) -> Bool { @closes_within(last_call, now) }

fn Hours.closes_within(self, notice: Duration, now: Moment) -> Bool {
  @closures.any(closure => closure.from - notice <= now < closure.until)
}

// As much of this time as there is before closing.
pub fn Hours.cut_at_closing(self, time: Span, now: Moment) -> Span {
  claim result <= time and every closure in @closures {
    if now < closure.until { result <= max(closure.from - now, 0s) }
  }

  claim result == time or any closure in @closures {
    now < closure.until and result == max(closure.from - now, 0s)
  }

  next = not_over(@closures, now).map(closure => closure.from).min() else return time
  min(time, max(next - now, 0s))
}

// The closures whose last call has come, including any that are over.
pub fn Hours.due(self, now: Moment) -> List<Closure> {
  @closures.filter(closure => closure.from - last_call <= now)
}

pub fn Hours.last_reopening(self, now: Moment) -> Moment? {
  @closures.last_where(closure => closure.until <= now)?.until else @reopened_at
}

// Cancelling a closure that has begun reopens the library.
pub fn Hours.with_closures(self, closures: [Closure], now: Moment) -> Hours {
  var next = Hours { closures: not_over(closures, now), reopened_at: @last_reopening(now) }
  if @is_closed(now) and not next.is_closed(now) { next.reopened_at = now }
  next
}

pub fn not_over(closures: [Closure], now: Moment) -> List<Closure> {
  closures.filter(closure => now < closure.until)
}
