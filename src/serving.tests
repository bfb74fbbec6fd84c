// The promises are proved, but a service that never called anyone would keep them too. So these
// play generated days, and check that the line moves.
import ./days { Day, Draw, Event, Patron, seated_number, tick }
import ./floor

fn sound_events(drawn: Draw) -> List<Event> {
  days.select(
    drawn,
    at_most: 40,
    event => event is :join(_)
      | :give_up(_)
      | :move_up(_)
      | :log_out(_)
      | :pause(_)
      | :resume(_)
      | :sound(_),
  )
}

// How many are waiting who could use a machine that isn't paused.
fn Day.servable(self) -> Int {
  open = @state.machines.all().values().filter(machine => not machine.is_paused)
  @state.line().count(((_, visit)) => open.any(machine => machine.kind.suits(visit.needs)))
}

test "everyone gets their minutes and their warning, and the line clears" (
  kinds: [Kind; 4],
  crowd: [Kind; 6],
  drawn: Draw,
) {
  set_time_limit(120s)
  var day = Day.open(kinds)
  for needs in crowd { day.play(:join(needs)) }
  for event in sound_events(drawn) { day.play(event) }

  // Someone is called at least once in each guaranteed hour.
  while day.servable() > 0 {
    (waiting, since) = (day.servable(), day.now)
    while day.servable() == waiting {
      day.advance()
      expect day.now - since <= 60m + tick
    }
  }

  day.advance()
  expect not day.shown.any(screen => screen is :warning(_))
}

type LineSize = Int where 0 <= it <= 5
type Delay = Duration where 1ms <= it <= 5s
data Round { waiting: LineSize, delays: [Delay; 4] }
type Rounds = List<Round> where it.size <= 12  // These are over before any warning is.

test "however check-ins are timed, one session is warned for each patron, longest first" (
  rounds: Rounds,
) {
  // The higher the desk, the more extra time its patron has had.
  var day = Day.open([:short_stay; 4])
  for desk in reverse 0..4 {
    day.play(:join(:short_stay))
    day.now += 1s
    day.visit_desk(desk)
  }

  for _ in 0..20 {
    day.now += 50s
    for desk in 0..4 { _ = day.gets_warning(desk) }
  }

  var warned = List<Int>()
  for round in rounds {
    while day.state.line().size < round.waiting { day.play(:join(:short_stay)) }
    while day.state.line().size > round.waiting { day.play(:give_up(0)) }

    // Desks ask in order, so that's the order in which new warnings begin.
    warned.truncate(round.waiting)
    unwarned = [3, 2, 1, 0].filter(desk => not warned.has(desk))
    warned.append(unwarned.first_items(round.waiting - warned.size).sorted())
    for desk, delay in round.delays {
      day.now += delay
      expect day.gets_warning(desk) == warned.has(desk)
    }
  }
}

// Checks in, and again at once to report any warning that went up.
fn Day.gets_warning(edit self, desk: Int) -> Bool {
  for _ in 0..2 { check_in(edit @state, "{desk}", shows_warning: true, @now) }

  @screen(desk) is :warning(_)
}

type Start = Duration where 0s <= it < 10m

// Starts a short stay at each desk at its own time, so that they can be warned one after another.
fn Day.staggered(kinds: [Kind], starts: [Start]) -> Day {
  var day = Day.open(kinds)
  for desk in 0..kinds.size { floor.pause(edit day.state, "{desk}", day.now) }
  for ticks in 0..10m / tick {
    for desk, start in starts {
      if start / tick != ticks { continue }
      floor.resume(edit day.state, "{desk}")
      day.play(:join(:short_stay))
    }

    day.advance()
  }

  day
}

type Crowd = List<Kind> where 1 <= it.size <= 4

test "while nobody gives up, a warning is withdrawn only for a plainer machine" (
  others: [Kind; 2],
  starts: [Start; 4],
  crowd: Crowd,
  moved: Patron?,
) {
  kinds: List<Kind> = [:scanner, :accessible, others[0], others[1]]
  var day = Day.staggered(kinds, starts)
  for needs in crowd { day.play(:join(needs)) }
  if moved is some(patron) { day.play(:move_up(patron)) }
  for _ in 0..40 {
    before = copy day.shown
    day.advance()
    for desk, kind in kinds {
      :warning(warned) = before[desk] else continue
      if day.shown[desk] is :session(session) and session.number == warned.number {
        expect [0, 1, 2, 3].any(
          other => kinds[other].scarcity < kind.scarcity and day.is_in_last_minutes(other)
        )
      }
    }
  }
}

fn Day.is_in_last_minutes(self, desk: Int) -> Bool {
  seated_number(@shown[desk]) is some(number) and @owed_to(number) <= 5m
}

// What a machine does at each tick, over and over.
type Conduct = shows_warning | hides_warning | stays_silent
type Habit = List<Conduct> where 1 <= it.size <= 12

test "whatever the other machines do, extra time on a sound one ends for a patron who needs it" (
  kinds: [Kind; 4],
  starts: [Start; 4],
  habits: [Habit; 3],
  crowd: Crowd,
) {
  expect_sound_desk_serves(kinds, starts, habits, crowd)
}

test "two machines that hide their warnings can't take turns to keep a patron waiting" {
  hides: Habit = [:hides_warning]
  expect_sound_desk_serves(
    kinds: [:scanner, :accessible, :scanner, :accessible],
    starts: [0s, 0s, 0s, 0s],
    habits: [hides, hides, [:stays_silent, :stays_silent, :hides_warning]],
    crowd: [:ordinary],
  )
}

// The last desk is sound, and the others each have a habit.
fn expect_sound_desk_serves(kinds: [Kind], starts: [Start], habits: [Habit], crowd: [Kind]) {
  sound = habits.size
  var day = Day.staggered(kinds, starts)
  day.play(:sound(15m))
  in_extra_time = seated_number(day.shown[sound])
  for needs in crowd { day.play(:join(needs)) }

  // The others may each use up most of a warning before they're given up on.
  for ticks in 0..40m / tick {
    day.now += tick
    day.visit_desk(sound)
    for desk, habit in habits {
      conduct = habit[ticks % habit.size]
      if conduct is :stays_silent { continue }
      check_in(edit day.state, "{desk}", conduct is :shows_warning, day.now)
    }
  }

  is_needed = day.state.line().any(((_, visit)) => kinds[sound].suits(visit.needs))
  expect not is_needed or seated_number(day.shown[sound]) != in_extra_time
}

const usual_interval = 10s

// The times between a machine's check-ins, over and over. Each is rounded down to a multiple of the
// usual one.
type Interval = Duration where usual_interval <= it <= 5m
type Pace = List<Interval> where 1 <= it.size <= 6

fn checks_in_at(pace: [Interval], elapsed: Duration) -> Bool {
  target = elapsed.round_down(usual_interval)
  var due = 0s, count = 0
  while due < target {
    due += pace[count % pace.size].round_down(usual_interval)
    count += 1
  }

  due == target
}

// That's five minutes to arrive, two of silence, and one before the next gap counts as silence.
test "however its machine's check-ins are spaced, no call lasts over eight minutes" (pace: Pace) {
  var day = Day.open([:ordinary, :short_stay])
  day.play(:join(:ordinary))
  var elapsed = 0s

  // Each call records a wait, so the first is over if there's a second.
  while elapsed == 0s or (day.state.occupant("0") is not none and day.state.waits.size() == 1) {
    expect elapsed <= 8m
    if checks_in_at(pace, elapsed) { check_in(edit day.state, "0", shows_warning: false, day.now) }

    check_in(edit day.state, "1", shows_warning: false, day.now)
    day.now += usual_interval
    elapsed += usual_interval
  }
}

// A machine that's steady for five minutes costs the ticket, as a broken keyboard does. Each of the
// others may have two calls of eight minutes, with a warning wasted before each.
test "however some empty machines come and go, they can't keep a patron from a sound one" (
  kinds: [Kind; 4],
  paces: [Pace; 3],
  starts: [Interval; 3],
) {
  sound = paces.size
  var day = Day.open(kinds)
  day.play(:join(:short_stay))
  for _ in 0..20m / tick {
    day.now += tick
    day.visit_desk(sound)
  }

  day.play(:join(:short_stay))
  var elapsed = 0s
  while day.state.visits.get("2")?.stage is some(:waiting(_)) | some(:called(_)) {
    expect elapsed <= (8m + 5m) * 2 * paces.size + 6m
    for desk, pace in paces {
      if checks_in_at(pace, elapsed + starts[desk]) {
        check_in(edit day.state, "{desk}", shows_warning: false, day.now)
      }
    }

    _ = day.gets_warning(sound)
    if day.state.occupant("{sound}")?.0 == "2" { return }
    day.now += usual_interval
    elapsed += usual_interval
  }

  expect day.state.visits.get("2")?.stage is some(:ended(ending)) and ending.reason is :missed_call
}
