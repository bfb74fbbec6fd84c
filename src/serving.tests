// The promises are proved, but a service that never called anyone would keep them too. So these
// play generated days, and check that the line moves.
import ./api/screens
import ./days { Day, Desk, Event, Position, seated_number, tick }
import ./floor

type Events = List<Event> where it.size <= 40

// How many are waiting who could use a machine that isn't paused.
fn Day.servable(self) -> Int {
  open = @state.machines.all().values().filter(machine => not machine.is_paused)
  @state.line().count(((_, visit)) => open.any(machine => machine.kind.suits(visit.needs)))
}

test "everyone gets their minutes and their warning, and the line clears" (
  kinds: [Kind; 4],
  crowd: [Kind; 6],
  events: Events,
) {
  set_time_limit(120s)
  var day = Day.open(kinds)
  for needs in crowd { day.play(:join(needs)) }
  for event in events { day.play(event) }

  // Someone is called at least once in each guaranteed hour.
  while day.servable() > 0 {
    (waiting, since) = (day.servable(), day.now)
    while day.servable() == waiting {
      day.advance()
      expect day.now - since <= 60m + tick
    }
  }

  day.advance()
  expect not day.shown.any(screen => screen is :warning(_))
}

type LineSize = Int where 0 <= it <= 5
type GapMs = Int where 1 <= it <= 5_000
data Round { waiting: LineSize, gaps: [GapMs; 4] }
type Rounds = List<Round> where it.size <= 12  // These are over before any warning is.

test "however check-ins are timed, one session is warned for each patron, longest first" (
  rounds: Rounds,
) {
  // The higher the desk, the more extra time its patron has had.
  var day = Day.open([:short_stay; 4])
  for desk in reverse 0..4 {
    day.play(:join(:short_stay))
    day.now += 1s
    day.visit_desk(desk)
  }

  for _ in 0..20 {
    day.now += 50s
    for desk in 0..4 { _ = day.gets_warning(desk) }
  }

  var warned = List<Int>()
  for round in rounds {
    while day.state.line().size < round.waiting { day.play(:join(:short_stay)) }
    while day.state.line().size > round.waiting { day.play(:give_up) }

    // Desks ask in order, so that's the order in which new warnings begin.
    warned.truncate(round.waiting)
    unwarned = [3, 2, 1, 0].filter(desk => not warned.has(desk))
    warned.append(unwarned.first_items(round.waiting - warned.size).sorted())
    for desk, gap in round.gaps {
      day.now += Duration.from_ms(gap)
      expect day.gets_warning(desk) == warned.has(desk)
    }
  }
}

// Checks in, and again at once to report any warning that went up.
fn Day.gets_warning(edit self, desk: Int) -> Bool {
  for _ in 0..2 { check_in(edit @state, "{desk}", shows_warning: true, @now) }

  screens.screen(@state, "{desk}", @now) is :warning(_)
}

type StartTick = Int where 0 <= it < 20

// Starts a short stay at each desk at its own time, so that they can be warned one after another.
fn Day.staggered(kinds: [Kind], starts: [StartTick]) -> Day {
  var day = Day.open(kinds)
  for desk in 0..kinds.size { floor.pause(edit day.state, "{desk}", day.now) }
  for ticks in 0..20 {
    for desk, start in starts {
      if start != ticks { continue }
      floor.resume(edit day.state, "{desk}")
      day.play(:join(:short_stay))
    }

    day.advance()
  }

  day
}

type Crowd = List<Kind> where 1 <= it.size <= 4

test "while nobody gives up, a warning is withdrawn only for a plainer machine" (
  others: [Kind; 2],
  starts: [StartTick; 4],
  crowd: Crowd,
  moved: Position?,
) {
  kinds: List<Kind> = [:scanner, :accessible, others[0], others[1]]
  var day = Day.staggered(kinds, starts)
  for needs in crowd { day.play(:join(needs)) }
  if moved is some(at) { day.play(:move_up(at)) }
  for _ in 0..40 {
    before = copy day.shown
    day.advance()
    for desk, kind in kinds {
      :warning(warned) = before[desk] else continue
      if day.shown[desk] is :session(session) and session.number == warned.number {
        expect [0, 1, 2, 3].any(
          other => kinds[other].scarcity < kind.scarcity and day.is_in_last_minutes(other)
        )
      }
    }
  }
}

fn Day.is_in_last_minutes(self, desk: Int) -> Bool {
  seated_number(@shown[desk]) is some(number) and @owed_to(number) <= 5m
}

// What a machine does at each tick, over and over.
type Conduct = shows_warning | hides_warning | stays_silent
type Habit = List<Conduct> where 1 <= it.size <= 12

test "whatever the other machines do, extra time on a sound one ends for a patron who needs it" (
  kinds: [Kind; 4],
  starts: [StartTick; 4],
  habits: [Habit; 3],
  crowd: Crowd,
) {
  expect_sound_desk_serves(kinds, starts, habits, crowd)
}

test "two machines that hide their warnings can't take turns to keep a patron waiting" {
  hides: Habit = [:hides_warning]
  expect_sound_desk_serves(
    kinds: [:scanner, :accessible, :scanner, :accessible],
    starts: [0, 0, 0, 0],
    habits: [hides, hides, [:stays_silent, :stays_silent, :hides_warning]],
    crowd: [:ordinary],
  )
}

// The last desk is sound, and the others each have a habit.
fn expect_sound_desk_serves(kinds: [Kind], starts: [StartTick], habits: [Habit], crowd: [Kind]) {
  sound = habits.size
  var day = Day.staggered(kinds, starts)
  day.play(:pass(30))
  in_extra_time = seated_number(day.shown[sound])
  for needs in crowd { day.play(:join(needs)) }

  // The others may each use up most of a warning before they're given up on.
  for ticks in 0..40m / tick {
    day.now += tick
    day.visit_desk(sound)
    for desk, habit in habits {
      conduct = habit[ticks % habit.size]
      if conduct is :stays_silent { continue }
      check_in(edit day.state, "{desk}", conduct is :shows_warning, day.now)
    }
  }

  is_needed = day.state.line().any(((_, visit)) => kinds[sound].suits(visit.needs))
  expect not is_needed or seated_number(day.shown[sound]) != in_extra_time
}

// Machines check in only when they're awake, and patrons sit down only when they turn up.
type Incident =
  | join(Kind)
  | move_up(Position)
  | turn_up(Desk)
  | log_out(Desk)
  | pause(Desk)
  | resume(Desk)
  | pass(Spell)

type Incidents = List<Incident> where it.size <= 30
data Spell { awake: [Bool; 4], gap: Gap, rounds: RoundCount }
type RoundCount = Int where 1 <= it <= 12

table Gap    | length: Duration {
  usual      | 10s
  slow       | 1m
  too_slow   | 1m + 1ms
  at_limit   | 2m
  over_limit | 2m + 1ms
}

// A day, and what an onlooker has noted of it.
type Watch {
  day: Day,
  heard_at: Map<Text, Moment> = Map(),  // by machine
  missed: Map<Text, Int> = Map(),  // by machine
  lapses: Map<Text, Duration> = Map(),  // by machine: the silences that have ended, in its call
  lost: Map<Text, Int> = Map(),  // by machine: the calls that were taken back for silence
  steady_since: Map<Text, Moment> = Map(),  // by machine: its first check-in after a gap
}

fn Watch.open(kinds: [Kind], crowd: [Kind]) -> Watch {
  var watch = Watch { day: Day.open(kinds) }
  for needs in crowd { watch.play(:join(needs)) }
  for desk in 0..kinds.size { watch.hear_from("{desk}") }
  watch
}

fn Watch.play(edit self, incident: Incident) {
  match incident {
    :join(needs) => @day.play(:join(needs))
    :move_up(at) => @day.play(:move_up(at))
    :turn_up(desk) => if screens.screen(@day.state, "{desk}", @day.now) is :calling(_) {
      start_session(edit @day.state, "{desk}", "pin", @day.now)
      @heard_at["{desk}"] = @day.now
      @missed["{desk}"] = 0
      @lost["{desk}"] = 0
    }
    :log_out(desk) => if seated_number(screens.screen(@day.state, "{desk}", @day.now))
        is some(number) {
      finish_session(edit @day.state, "{desk}", number, @day.now)
      @heard_at["{desk}"] = @day.now
    }
    :pause(desk) => @day.play(:pause(desk))
    :resume(desk) => {
      @day.play(:resume(desk))
      @missed["{desk}"] = 0
      @lost["{desk}"] = 0
    }
    :pass(spell) => for _ in 0..spell.rounds {
      @day.now += spell.gap.length
      for desk, is_awake in spell.awake {
        if is_awake { @hear_from("{desk}") }
      }
    }
  }
}

fn Watch.hear_from(edit self, name: Str) {
  before = @day.state.visits.all().to_list()
  check_in(edit @day.state, name, shows_warning: true, @day.now)
  for (id, was) in before {
    visit = @day.state.visits.get(id) else panic("a check-in forgets no visit")
    if visit != was and visit.stage is :ended(ending) and ending.reason is :missed_call {
      @missed.increment(name)
    }

    match was.stage {
      :called(call) if @silence_in_call(call.machine) > 2m => {
        @lost.increment(call.machine)
        front = Visit {
          ..was,
          stage: :waiting(visits.Place { since: @day.now, is_displaced: true }),
        }

        expect visit == front or visit == Visit { ..was, stage: :called(Call { machine: name }) }
      }
      :called(call) if call.machine != name => expect visit == was
      :called(call) => expect visit.unused() == was.unused() or call.time_left() <= 1m
      :seated(session) if session.machine != name => expect visit == was
      :seated(_) if @silence_of(name) > 1m =>
        expect visit.stage is :seated(_) and visit.unused() == was.unused()
      :seated(_) | :waiting(_) | :ended(_) => {}
    }
  }

  keeps_call = before.any(
    ((id, was)) => was.stage is :called(call)
      and call.machine == name
      and @silence_in_call(name) <= 2m
      and @day.state.visits.get(id)?.stage is some(:called(_))
  )
  @lapses[name] = if keeps_call { @silence_in_call(name) } else { 0s }
  if not @heard_at.has(name) or @silence_of(name) > 1m { @steady_since[name] = @day.now }
  if @is_set_aside(name) and @day.now - (@steady_since.get(name) else @day.now) >= 10m {
    @lost[name] = 0
  }

  @heard_at[name] = @day.now
}

fn Watch.is_set_aside(self, name: Str) -> Bool { (@lost.get(name) else 0) >= 2 }

// Silences of over a minute add up, each in full, including one that's still under way.
fn Watch.silence_in_call(self, name: Str) -> Duration {
  silence = @silence_of(name)
  (@lapses.get(name) else 0s) + if silence > 1m { silence } else { 0s }
}

fn Watch.silence_of(self, name: Str) -> Duration {
  @day.now - (@heard_at.get(name) else panic("a machine with a patron has been heard from"))
}

test "whichever machines go silent, their calls are taken back, and nobody else is moved" (
  kinds: [Kind; 4],
  crowd: [Kind; 6],
  incidents: Incidents,
) {
  var watch = Watch.open(kinds, crowd)
  for incident in incidents { watch.play(incident) }
}

// The gaps between a machine's check-ins, in tens of seconds, over and over.
type Tens = Int where 1 <= it <= 30
type Pace = List<Tens> where 1 <= it.size <= 6

fn checks_in_at(pace: [Tens], tens: Int) -> Bool {
  List.filled_by(pace.size, count => pace[..count].sum(gap => gap)).has(tens % pace.sum(gap => gap))
}

// That's five minutes to arrive, two of silence, and one before the next gap counts as silence.
test "however its machine's check-ins are spaced, no call lasts over eight minutes" (pace: Pace) {
  var day = Day.open([:ordinary, :short_stay])
  day.play(:join(:ordinary))
  var tens = 0

  // Each call records a wait, so the first is over if there's a second.
  while tens == 0 or (day.state.occupant("0") is not none and day.state.waits.size() == 1) {
    expect 10s * tens <= 8m
    if checks_in_at(pace, tens) { check_in(edit day.state, "0", shows_warning: false, day.now) }

    check_in(edit day.state, "1", shows_warning: false, day.now)
    day.now += 10s
    tens += 1
  }
}

// A machine that's steady for five minutes costs the ticket, as a broken keyboard does. Each of the
// others may have two calls of eight minutes, with a warning wasted before each.
test "however some empty machines come and go, they can't keep a patron from a sound one" (
  kinds: [Kind; 4],
  paces: [Pace; 3],
  starts: [Tens; 3],
) {
  sound = paces.size
  var day = Day.open(kinds)
  day.play(:join(:short_stay))
  for _ in 0..20m / tick {
    day.now += tick
    day.visit_desk(sound)
  }

  day.play(:join(:short_stay))
  var tens = 0
  while day.state.visits.get("2")?.stage is some(:waiting(_)) | some(:called(_)) {
    expect 10s * tens <= (8m + 5m) * 2 * paces.size + 6m
    for desk, pace in paces {
      if checks_in_at(pace, tens + starts[desk]) {
        check_in(edit day.state, "{desk}", shows_warning: false, day.now)
      }
    }

    _ = day.gets_warning(sound)
    if day.state.occupant("{sound}")?.0 == "2" { return }
    day.now += 10s
    tens += 1
  }

  expect day.state.visits.get("2")?.stage is some(:ended(ending)) and ending.reason is :missed_call
}

test "a machine is set aside from its second lost call until it's resumed or steady for ten minutes" (
  kinds: [Kind; 4],
  crowd: [Kind; 6],
  incidents: Incidents,
) {
  var watch = Watch.open(kinds, crowd)
  outage = Incident.pass(Spell { awake: [true; 4], gap: :over_limit, rounds: 1 })
  for incident in [outage] + incidents {
    watch.play(incident)
    for (name, machine) in watch.day.state.machines.all().to_list() {
      expect machine.is_set_aside() == watch.is_set_aside(name)
      if machine.is_set_aside() {
        expect screens.screen(watch.day.state, name, watch.day.now) is :free | :paused
      }
    }
  }
}

test "each machine counts its own run of missed calls, and nobody's visit depends on that" (
  kinds: [Kind; 4],
  crowd: [Kind; 6],
  incidents: Incidents,
) {
  // This is the same library, except that its first machine starts with a long run.
  var watch = Watch.open(kinds, crowd), twin = Watch.open(kinds, crowd)
  expect twin.day.state.machines.update("0", machine => { machine.missed_calls = 100 })

  five_minutes = Incident.pass(Spell { awake: [true; 4], gap: :slow, rounds: 5 })
  for incident in [five_minutes] + incidents {
    watch.play(incident)
    twin.play(incident)
    expect twin.day.state.visits.all().to_list() == watch.day.state.visits.all().to_list()
    for (name, machine) in watch.day.state.machines.all().to_list() {
      expect machine.missed_calls == (watch.missed.get(name) else 0)
    }
  }
}

// Sends each start and finish that can't start or end a session here. As in the service, one that's
// refused changes nothing.
fn Day.send_stray_requests(edit self, name: Str) {
  screen = screens.screen(@state, name, @now)
  for pin in ["pin", "guess"] {
    if pin == "pin" and screen is :calling(_) { continue }
    @attempt((state, now) => start_session(edit state, name, pin, now))
  }

  for number in 0..=@state.last_number {
    if number == seated_number(screen) { continue }
    @attempt((state, now) => finish_session(edit state, name, number, now))
  }
}

fn Day.attempt(edit self, action: fn(edit State, Moment) fails error.Error) {
  var state = copy @state
  action(edit state, @now) catch error.Error { status: 403 | 409, .. } { return }
  @state = state
}

test "requests that start or end no session make no difference to any patron or machine" (
  kinds: [Kind; 4],
  crowd: [Kind; 6],
  incidents: Incidents,
) {
  // This is the same library, except that its machines keep sending such requests.
  var watch = Watch.open(kinds, crowd), twin = Watch.open(kinds, crowd)
  for incident in incidents {
    watch.play(incident)
    twin.play(incident)
    for desk in 0..4 { twin.day.send_stray_requests("{desk}") }
    expect twin.day.state.visits.all().to_list() == watch.day.state.visits.all().to_list()
    expect twin.day.state.machines.all().to_list() == watch.day.state.machines.all().to_list()
  }
}
