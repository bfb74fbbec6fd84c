// A patron's visit, from taking a ticket to leaving.
import json { Json }
import server/store
import ./hours { Hours }
import ./kinds { Kind }
import ./times { Span, warning_time }

// How long a machine waits for the patron that it has called.
const arrival_time = 5m

// A machine whose silences add up to more than this can't keep a patron waiting on its call.
const max_silence_in_call = 2m

// How far a warning may fall behind before the line stops waiting for it.
const max_warning_delay = 2m

// How long a patron can still look up why their visit ended.
const memory_time = 1h

pub table guaranteed_time(needs: Kind) -> Duration {
  :short_stay => 15m
  :ordinary or :scanner or :accessible or :accessible_scanner => 60m
}

pub data Visit {
  number: Int,  // Shown on screens. It counts up in the order that patrons join.
  pin: Text,    // Typed at the machine, so that nobody else can take the patron's turn.
  needs: Kind,
  guaranteed: Span,  // of the session that's running, or else of the next
  stage: Stage,
  has_lost_seat: Bool = false,  // A session of theirs has failed, and not just a call.
}

pub type Stage = waiting(Place) | called(Call) | seated(Session) | ended(Ending)

// A patron is displaced if they're waiting again because their machine failed. A librarian may move
// them up, which lasts only for this wait.
pub data Place { since: Moment, is_displaced: Bool = false, is_moved_up: Bool = false }

// The time up to the machine's last contact is either held for the patron, or lost to silence.
pub data Call { machine: Text, held_for: Span = 0s, silent_for: Span = 0s }

pub fn Call.time_left(self) -> Span { max(arrival_time - @held_for, 0s) }

// A call is lost when its machine has been silent for too much of it. The next check-in from any
// machine takes it back.
pub fn Call.is_lost(self, current_silence: Span) -> Bool {
  @silent_for + current_silence > max_silence_in_call
}

// A session has no end time. Whatever it uses beyond the guarantee is extra time.
pub data Session {
  machine: Text,
  used: Span = 0s,
  warning: Warning = :unwarned,
  // When the warning was first requested, however often it has restarted.
  warned_at: Moment? = none,
  // This outlasts the warning, or two faulty machines could take turns to keep a patron waiting.
  has_stalled: Bool = false,
}

// A warning falls behind when its machine hides it or goes silent, and then it may never finish.
pub fn Session.with_warning(self, warning: Warning, now: Moment) -> Session {
  if warning is :unwarned { return Session { ..self, warning, warned_at: none } }
  warned_at = @warned_at else now
  counted = if warning is :shown_for(time) { time } else { 0s }
  has_stalled = @has_stalled or now - warned_at > counted + max_warning_delay
  Session { ..self, warning, warned_at, has_stalled }
}

// A warning counts only while the machine says that it's on the screen, since the reply that asked
// for it may have been lost.
pub type Warning = unwarned | requested | shown_for(Span)

pub fn Warning.time_left(self) -> Span {
  if self is :shown_for(time) { max(warning_time - time, 0s) } else { warning_time }
}

// The warning after a check-in. One that's withdrawn or interrupted has to start again.
pub table next_warning(warning: Warning, is_wanted: Bool, is_shown: Bool) -> Warning {
  _                | false | _     => :unwarned
  :unwarned        | true  | _     => :requested
  _                | true  | false => :requested
  :requested       | true  | true  => :shown_for(0s)
  :shown_for(time) | true  | true  => :shown_for(time)
}

pub data Ending { reason: EndReason, at: Moment }

pub type EndReason = left | removed | missed_call | finished | time_up | closed
pub EndReason is Json

// The guaranteed time that the patron hasn't had yet.
pub fn Visit.unused(self) -> Span {
  match @stage {
    :waiting(_) | :called(_) => @guaranteed
    :seated(session) => max(@guaranteed - session.used, 0s)
    :ended(_) => 0s
  }
}

// The guaranteed time that the patron has left, or would have if they sat down now. Closing
// shortens only a first session.
pub fn Visit.guarantee_now(self, hours: Hours, now: Moment) -> Span {
  // Older data lacks `has_lost_seat`, but there any missing minutes show that they've sat down.
  is_yet_to_sit = @stage is :waiting(_) | :called(_)
    and not @has_lost_seat
    and @guaranteed == guaranteed_time(@needs)
  if is_yet_to_sit { hours.cut_at_closing(@guaranteed, now) } else { @unused() }
}

// A warning may run during the last guaranteed minutes, so that the line waits no longer than
// those.
pub fn Visit.may_be_warned(self) -> Bool { @unused() <= warning_time }

// Counts time for which the patron's machine was working, and time for which it was silent.
pub fn Visit.count_time(edit self, worked: Span, silent: Span) {
  match edit @stage {
    :called(call) => {
      call.held_for += worked
      call.silent_for += silent
    }
    :seated(session) => {
      session.used += worked
      if session.warning is :shown_for(shown) { session.warning = :shown_for(shown + worked) }
    }
    :waiting(_) | :ended(_) => {}
  }
}

pub fn Visit.ended(self, reason: EndReason, now: Moment) -> Visit {
  Visit { ..self, stage: :ended(Ending { reason, at: now }) }
}

pub fn Visit.displaced(self, now: Moment) -> Visit {
  Visit {
    ..self,
    guaranteed: @unused(),
    stage: :waiting(Place { since: now, is_displaced: true }),
    has_lost_seat: @has_lost_seat or @stage is :seated(_),
  }
}

pub fn Visit.moved_up(self) -> Visit {
  Visit { ..self, stage: :waiting(Place { ..@place(), is_moved_up: true }) }
}

pub fn Visit.place(self) -> Place {
  :waiting(place) = @stage else panic("only a waiting patron has a place in the line")
  place
}

pub fn Visit.is_displaced(self) -> Bool { @stage is :waiting(place) and place.is_displaced }
pub fn Visit.is_moved_up(self) -> Bool { @stage is :waiting(place) and place.is_moved_up }

// Displaced patrons come first, whoever else is moved up. Those who need equipment come before the
// rest, since fewer machines will do for them. That costs the rest nothing on the machines that
// have none.
table priority(is_displaced: Bool, is_moved_up: Bool, needs: Kind) -> Int {
  true  | true  | _                        => 0
  true  | false | _                        => 1
  false | true  | _                        => 2
  false | false | :scanner or :accessible or :accessible_scanner => 3
  false | false | :short_stay or :ordinary => 4
}

pub data VisitIndexes {
  line: store.Index<(Int, Int)>,
  machine: store.Index<Text>,
  called: store.Index<Int>,
  forgotten: store.Due,
}

pub VisitIndexes is store.Indexes<Text, Visit> {
  fn add_keys(edit self, _id: Text, visit: Visit) {
    match visit.stage {
      :waiting(place) =>
        @line.add((priority(place.is_displaced, place.is_moved_up, visit.needs), visit.number))
      :called(call) => {
        @machine.add_unique(call.machine)
        @called.add(visit.number)
      }
      :seated(session) => @machine.add_unique(session.machine)
      :ended(ending) => @forgotten.add(ending.at + memory_time)
    }
  }
}
