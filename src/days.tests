// Plays days at a small library, for the tests that need no server. Each test selects the kinds of
// event that it can judge.
import error
import ./api/screens { Screen }
import ./closing
import ./floor
import ./hours { Closure, Closures }
import ./kinds { Kind }
import ./serving
import ./state { State }
import ./visits { Visit }

pub const tick = 30s

pub type Event =
  | join(Kind)
  | give_up(Patron)
  | remove(Patron)
  | move_up(Patron)
  | check_in(Desk)
  | turn_up(Desk)  // The right PIN is typed, whatever the screen shows.
  | log_out(Desk)
  | pause(Desk)
  | resume(Desk)
  | announce(Plan)
  | catch_up                // The background job runs.
  | lapse(Gap)              // Only the clock moves.
  | outage(Stretch)         // Only the clock moves, a minute at a time.
  | steady(Stretch, Awake)  // These machines check in once a minute.
  | unsteady(Spell)         // These check in after each gap.
  | sound(SoundTime)        // All check in at each tick, and whoever is called sits down at once.

// A test selects from a long draw. A `where` on Event would be neater, but the lists that are
// generated of such a type are too short to reach the later stages of a day.
pub type Draw = List<Event> where it.size <= 150

pub fn select(drawn: Draw, at_most: Size, is_wanted: fn(Event) -> Bool) -> List<Event> {
  var events = drawn.filter(is_wanted)
  events.truncate(at_most)
  events
}

// In a library with fewer machines, this wraps around.
pub type Desk = Int where 0 <= it < 4
pub type Awake = [Bool; 4]

// This counts from the front of the line, and then goes on to the tickets that aren't in it.
pub type Patron = Int where 0 <= it < 8

// Only its whole minutes count, so that events often fall just on a closure's limits.
pub type Stretch = Duration where 1m <= it <= 40m
pub type SoundTime = Duration where tick <= it <= 65m

// How long the library is open and then closed, starting a quarter of an hour ago.
pub type Plan = List<(Stretch, Stretch)> where it.size <= 3

pub data Spell { awake: Awake, gap: Gap, rounds: RoundCount }
pub type RoundCount = Int where 1 <= it <= 12

// These lie on either side of the limits on silence.
pub table Gap | length: Duration {
  usual       | 10s
  slow        | 1m
  too_slow    | 1m + 1ms
  at_limit    | 2m
  over_limit  | 2m + 1ms
}

// The lapses and check-ins that make up an event, for a test that looks at the day after each.
pub fn Event.steps(self) -> List<Event> {
  match self {
    :outage(length) => rounds(length / 1m, :slow, [false; 4])
    :steady(length, awake) => rounds(length / 1m, :slow, awake)
    :unsteady(spell) => rounds(spell.rounds, spell.gap, spell.awake)
    else => [self]
  }
}

fn rounds(count: Int, gap: Gap, awake: Awake) -> List<Event> {
  var steps = List<Event>()
  for _ in 0..count {
    steps.push(:lapse(gap))
    for desk, is_awake in awake {
      if is_awake { steps.push(:check_in(desk)) }
    }
  }

  steps
}

// A machine is named for its desk, and a ticket's id is its number.
pub data Day {
  state: State = State {},
  now: Moment = Moment.epoch(),
  refusals: Int = 0,
  // While all is sound, each patron is timed by a stopwatch that goes only by what the screens
  // show.
  shown: List<Screen> = [],          // by desk
  warned_for: List<Duration> = [],   // by desk
  owed: Map<Int, Duration> = Map(),  // by ticket number
}

pub fn Day.open(kinds: [Kind]) -> Day {
  var day = Day {}
  for desk, kind in kinds {
    floor.add_machine(edit day.state, "{desk}", kind, "key {desk}")
    day.shown.push(:free)
    day.warned_for.push(0s)
  }

  day
}

pub fn Day.play(edit self, event: Event) {
  match event {
    :join(needs) => {
      number = @state.last_number + 1
      if @attempt(409, (state, now) => floor.join(edit state, "{number}", needs, "pin", now)) {
        @owed[number] = if needs is :short_stay { 15m } else { 60m }
      }
    }
    :give_up(patron) => if @visit_of(patron) is some(visit) {
      floor.leave(edit @state, "{visit.number}", @now)
      for edit screen in @shown {
        if seated_number(screen) == visit.number { screen = :free }
      }
    }
    :remove(patron) => if @visit_of(patron) is some(visit) {
      expect @attempt(404, (state, now) => floor.remove_from_line(edit state, visit.number, now))
        == (visit.stage is :waiting(_))
    }
    :move_up(patron) => if @visit_of(patron) is some(visit) {
      expect @attempt(404, (state, _) => floor.move_up(edit state, visit.number))
        == (visit.stage is :waiting(_))
    }
    :check_in(desk) => serving.check_in(edit @state, @name(desk), shows_warning: true, @now)
    :turn_up(desk) => {
      (name, is_calling) = (@name(desk), @screen(desk) is :calling(_))
      is_accepted =
        @attempt(409, (state, now) => serving.start_session(edit state, name, "pin", now))
      expect is_accepted or not is_calling
    }
    :log_out(desk) => if seated_number(@screen(desk)) is some(number) {
      serving.finish_session(edit @state, @name(desk), number, @now)
      @shown[desk % @shown.size] = :free
    }
    :pause(desk) => {
      floor.pause(edit @state, @name(desk), @now)
      @shown[desk % @shown.size] = :paused
    }
    :resume(desk) => floor.resume(edit @state, @name(desk))
    :announce(plan) => closing.set_closures(edit @state, closures_of(plan, @now), @now)
    :catch_up => closing.catch_up(edit @state, @now)
    :lapse(gap) => @now += gap.length
    :outage(_) | :steady(_, _) | :unsteady(_) => for step in event.steps() { @play(step) }
    :sound(length) => for _ in 0..length / tick { @advance() }
  }
}

// Returns false if the action is refused with this status. As in the service, nothing then changes.
pub fn Day.attempt(
  edit self,
  refusal: Int,
  action: fn(edit State, Moment) fails error.Error,
) -> Bool {
  var state = copy @state
  action(edit state, @now) catch refused {
    expect refused.status == refusal
    @refusals += 1
    return false
  }

  @state = state
  true
}

fn Day.name(self, desk: Int) -> Text { "{desk % @shown.size}" }

pub fn Day.screen(self, desk: Int) -> Screen { screens.screen(@state, @name(desk), @now) }

fn Day.visit_of(self, patron: Patron) -> Visit? {
  others = @state.visits.all().values().filter(visit => visit.stage is not :waiting(_))
  patrons = @state.line().map(((_, visit)) => visit) + others
  patrons.get(patron)
}

fn closures_of(plan: Plan, now: Moment) -> Closures {
  var closures = List<Closure>(), until = now - 15m
  for (open_for, closed_for) in plan {
    from = until + open_for.round_down(1m)
    until = from + closed_for.round_down(1m)
    closures.push(Closure { from, until })
  }

  closures
}

pub fn Day.advance(edit self) {
  @now += tick
  for desk in 0..@shown.size { @visit_desk(desk) }
}

pub fn Day.visit_desk(edit self, desk: Int) {
  was_seated = seated_number(@shown[desk])
  was_warned = @shown[desk] is :warning(_)
  @warned_for[desk] = if was_warned { @warned_for[desk] + tick } else { 0s }
  serving.check_in(edit @state, "{desk}", was_warned, @now)
  if @screen(desk) is :calling(_) { serving.start_session(edit @state, "{desk}", "pin", @now) }

  @shown[desk] = @screen(desk)

  if was_seated is some(number) {
    owed = max(@owed_to(number) - tick, 0s)
    @owed[number] = owed
    if seated_number(@shown[desk]) != number { expect owed == 0s and @warned_for[desk] >= 5m }
  }

  if @shown[desk] is :session(session) {
    expect session.guaranteed_seconds_left == @owed_to(session.number)
  }
}

pub fn Day.owed_to(self, number: Int) -> Duration {
  @owed.get(number) else panic("an unknown ticket")
}

pub fn seated_number(screen: Screen) -> Int? {
  match screen {
    :session(session) => session.number
    :warning(warned) => warned.number
    :free | :closed | :paused | :calling(_) => none
  }
}
