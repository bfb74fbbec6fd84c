// Plays generated days on which machines go silent, and patrons sit down only when they turn up. An
// onlooker keeps notes of its own on each machine, and judges every check-in by them.
import ./days { Day, Draw, Event, Spell, seated_number }
import ./kinds { Kind }
import ./serving
import ./state { State }
import ./visits { Call, Place, Visit }

fn unsteady_events(drawn: Draw) -> List<Event> {
  days.select(
    drawn,
    at_most: 30,
    event => event is :join(_)
      | :move_up(_)
      | :turn_up(_)
      | :log_out(_)
      | :pause(_)
      | :resume(_)
      | :unsteady(_),
  )
}

// The crowd joins, and then every machine checks in.
fn opening(crowd: [Kind]) -> List<Event> {
  crowd.map(needs => Event.join(needs)) + [:check_in(0), :check_in(1), :check_in(2), :check_in(3)]
}

// What the onlooker has noted of one machine. A day begins at the epoch.
data Notes {
  heard_at: Moment = Moment.epoch(),
  steady_since: Moment = Moment.epoch(),  // its first check-in after a gap
  past_silence: Duration = 0s,            // the silences that have ended, in its call
  lost_calls: Int = 0,
  missed_calls: Int = 0,
}

fn Notes.is_set_aside(self) -> Bool { @lost_calls >= 2 }
fn Notes.is_silent(self, now: Moment) -> Bool { now - @heard_at > 1m }

// Silences of over a minute add up, each in full, including one that's still under way.
fn Notes.silence_in_call(self, now: Moment) -> Duration {
  @past_silence + if @is_silent(now) { now - @heard_at } else { 0s }
}

fn Notes.has_lost_call(self, now: Moment) -> Bool { @silence_in_call(now) > 2m }

fn Notes.hear_check_in(edit self, keeps_call: Bool, now: Moment) {
  @past_silence = if keeps_call { @silence_in_call(now) } else { 0s }
  if @is_silent(now) { @steady_since = now }
  if @is_set_aside() and now - @steady_since >= 10m { @lost_calls = 0 }
  @heard_at = now
}

fn Notes.start_afresh(edit self) {
  @lost_calls = 0
  @missed_calls = 0
}

data Onlooker { desks: List<Notes> = List.filled(4, Notes {}) }

fn desk_of(name: Str) -> Int { name.to_int() else panic("a machine is named for its desk") }

fn Onlooker.watch(edit self, edit day: Day, event: Event) {
  for step in event.steps() {
    before = copy day
    day.play(step)
    match step {
      :check_in(desk) => {
        pairs = visits_across(before.state, day.state)
        for (was, visit) in pairs { @judge(was, visit, asking: desk, day.now) }
        @note_check_in(pairs, asking: desk, day.now)
      }
      :turn_up(desk) if before.screen(desk) is :calling(_) => {
        @desks[desk].heard_at = day.now
        @desks[desk].start_afresh()
      }
      :log_out(desk) if seated_number(before.screen(desk)) is not none =>
        @desks[desk].heard_at = day.now
      :resume(desk) => @desks[desk].start_afresh()
      else => {}
    }
  }
}

// Every visit as it was and as it is, whether or not it has changed.
fn visits_across(before: State, after: State) -> List<(Visit, Visit)> {
  before.visits.all().to_list().map(((id, was)) => {
    (was, after.visits.get(id) else panic("a check-in forgets no visit"))
  })
}

// A check-in takes back every lost call, moves nobody at another machine, and charges no silence.
fn Onlooker.judge(self, was: Visit, visit: Visit, asking: Int, now: Moment) {
  name = "{asking}"
  match was.stage {
    :called(call) if @desks[desk_of(call.machine)].has_lost_call(now) => {
      front = Visit { ..was, stage: :waiting(Place { since: now, is_displaced: true }) }
      expect visit == front or visit == Visit { ..was, stage: :called(Call { machine: name }) }
    }
    :called(call) if call.machine != name => expect visit == was
    :called(call) => expect visit.unused() == was.unused() or call.time_left() <= 1m
    :seated(session) if session.machine != name => expect visit == was
    :seated(_) if @desks[asking].is_silent(now) =>
      expect visit.stage is :seated(_) and visit.unused() == was.unused()
    :seated(_) | :waiting(_) | :ended(_) => {}
  }
}

fn Onlooker.note_check_in(edit self, pairs: [(Visit, Visit)], asking: Int, now: Moment) {
  var keeps_call = false
  for (was, visit) in pairs {
    if visit != was and visit.stage is :ended(ending) and ending.reason is :missed_call {
      @desks[asking].missed_calls += 1
    }

    :called(call) = was.stage else continue
    desk = desk_of(call.machine)
    if @desks[desk].has_lost_call(now) {
      @desks[desk].lost_calls += 1
    } else if desk == asking and visit.stage is :called(_) {
      keeps_call = true
    }
  }

  @desks[asking].hear_check_in(keeps_call, now)
}

test "whichever machines go silent, their calls are taken back, and nobody else is moved" (
  kinds: [Kind; 4],
  crowd: [Kind; 6],
  drawn: Draw,
) {
  var day = Day.open(kinds), onlooker = Onlooker {}
  for event in opening(crowd) + unsteady_events(drawn) { onlooker.watch(edit day, event) }
}

test "a machine is set aside from its second lost call until it's resumed or steady for ten minutes" (
  kinds: [Kind; 4],
  crowd: [Kind; 6],
  drawn: Draw,
) {
  var day = Day.open(kinds), onlooker = Onlooker {}
  outage = Event.unsteady(Spell { awake: [true; 4], gap: :over_limit, rounds: 1 })
  for event in opening(crowd) + [outage] + unsteady_events(drawn) {
    onlooker.watch(edit day, event)
    for desk, machine in day.state.machines.all().values() {
      expect machine.is_set_aside() == onlooker.desks[desk].is_set_aside()
      if machine.is_set_aside() { expect day.screen(desk) is :free | :paused }
    }
  }
}

test "each machine counts its own run of missed calls, and nobody's visit depends on that" (
  kinds: [Kind; 4],
  crowd: [Kind; 6],
  drawn: Draw,
) {
  // This is the same library, except that its first machine starts with a long run.
  var day = Day.open(kinds), twin = Day.open(kinds), onlooker = Onlooker {}
  expect twin.state.machines.update("0", machine => { machine.missed_calls = 100 })

  five_minutes = Event.unsteady(Spell { awake: [true; 4], gap: :slow, rounds: 5 })
  for event in opening(crowd) + [five_minutes] + unsteady_events(drawn) {
    for step in event.steps() {
      onlooker.watch(edit day, step)
      twin.play(step)
      expect twin.state.visits.all().to_list() == day.state.visits.all().to_list()
    }

    for desk, machine in day.state.machines.all().values() {
      expect machine.missed_calls == onlooker.desks[desk].missed_calls
    }
  }
}

// Sends each start and finish that can't start or end a session here.
fn Day.send_stray_requests(edit self, desk: Int) {
  screen = @screen(desk)
  for pin in ["pin", "guess"] {
    if pin == "pin" and screen is :calling(_) { continue }
    refusal = if screen is :free | :paused { 409 } else { 403 }
    _ = @attempt(refusal, (state, now) => serving.start_session(edit state, "{desk}", pin, now))
  }

  for number in 0..=@state.last_number {
    if number == seated_number(screen) { continue }
    _ = @attempt(409, (state, now) => serving.finish_session(edit state, "{desk}", number, now))
  }
}

test "requests that start or end no session make no difference to any patron or machine" (
  kinds: [Kind; 4],
  crowd: [Kind; 6],
  drawn: Draw,
) {
  // This is the same library, except that only its machines keep sending such requests.
  var day = Day.open(kinds), twin = Day.open(kinds), onlooker = Onlooker {}
  for event in opening(crowd) + unsteady_events(drawn) {
    if event is :turn_up(desk) and day.screen(desk) is not :calling(_) { continue }
    onlooker.watch(edit day, event)
    twin.play(event)
    for desk in 0..4 { twin.send_stray_requests(desk) }
    expect twin.state.visits.all().to_list() == day.state.visits.all().to_list()
    expect twin.state.machines.all().to_list() == day.state.machines.all().to_list()
  }
}
