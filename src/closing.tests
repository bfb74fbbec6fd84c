// Plays the same generated day at two libraries. The background job runs promptly at one, and never
// at the other, and nobody should be able to tell them apart.
import error
import ./api/screens
import ./floor
import ./serving
import ./kinds { Kind }
import ./waits

const desks = ["a", "b", "c"]

type Desk = Int where 0 <= it < 3
type Minutes = Int where 1 <= it <= 40

// How long the library is open and then closed, starting a quarter of an hour ago.
type Plan = List<(Minutes, Minutes)> where it.size <= 3

type Event =
  | join(Kind)
  | turn_up(Desk)
  | pause(Desk)
  | resume(Desk)
  | announce(Plan)
  | pass(minutes: Minutes, awake: [Bool; 3])
  | outage(Minutes)

type Events = List<Event> where it.size <= 30

type Twins { prompt: State = State {}, late: State = State {}, now: Moment = Moment.epoch() }

fn Twins.act(edit self, action: fn(edit State, Moment) fails error.Error) {
  expect is_accepted(() => action(edit @prompt, @now))
    == is_accepted(() => action(edit @late, @now))
}

fn is_accepted(action: fn() fails error.Error) -> Bool {
  action() catch error.Error { status: 409, .. } { return false }
  true
}

fn Twins.play(edit self, event: Event) {
  match event {
    :join(needs) =>
      @act((state, now) => floor.join(edit state, "{state.last_number}", needs, "pin", now))
    :turn_up(desk) =>
      @act((state, now) => serving.start_session(edit state, desks[desk], "pin", now))
    :pause(desk) => @act((state, now) => floor.pause(edit state, desks[desk], now))
    :resume(desk) => @act((state, _) => floor.resume(edit state, desks[desk]))
    :announce(plan) => @act((state, now) => set_closures(edit state, closures_of(plan, now), now))
    :pass(minutes, awake) => for _ in 0..minutes { @advance(awake) }
    :outage(minutes) => for _ in 0..minutes { @advance([]) }
  }
}

fn Twins.advance(edit self, awake: [Bool]) {
  @now += 1m
  catch_up(edit @prompt, @now)
  for desk, is_awake in awake {
    if not is_awake { continue }
    @act((state, now) => serving.check_in(edit state, desks[desk], shows_warning: true, now))
    expect screens.screen(@prompt, desks[desk], @now) == screens.screen(@late, desks[desk], @now)
  }
}

fn closures_of(plan: Plan, now: Moment) -> Closures {
  var closures = List<Closure>(), until = now - 15m
  for (open_for, closed_for) in plan {
    from = until + 1m * open_for
    until = from + 1m * closed_for
    closures.push(Closure { from, until })
  }

  closures
}

fn fates(state: State) -> List<(Duration, visits.EndReason?)> {
  state.visits.all()
    .values()
    .map(
      visit => (
        visit.unused(),
        if visit.stage is :ended(ending) { some(ending.reason) } else { none },
      )
    )
}

fn waits_of(state: State, was_called: Bool) -> List<waits.Wait> {
  state.waits.all().values().filter(wait => wait.was_called == was_called)
}

test "catching up late gives the same screens, minutes, endings and waits as keeping up" (
  plan: Plan,
  events: Events,
) {
  var twins = Twins {}
  for name in desks {
    twins.act((state, _) => floor.add_machine(edit state, name, :accessible_scanner, name))
  }

  // The first of these three sessions is in extra time when the day begins.
  for desk in 0..3 {
    for event in [
      Event.join(:short_stay),
      :pass(1, [true; 3]),
      :turn_up(desk),
      :pass(5, [true; 3]),
    ] {
      twins.play(event)
    }
  }

  for event in [Event.join(:ordinary), :announce(plan)] + events { twins.play(event) }
  twins.act((state, now) => catch_up(edit state, now))
  expect fates(twins.prompt) == fates(twins.late)
  expect waits_of(twins.prompt, was_called: true) == waits_of(twins.late, was_called: true)

  // A ticket that last call ends late has waited longer, but only until closing.
  (prompt, late) =
    (waits_of(twins.prompt, was_called: false), waits_of(twins.late, was_called: false))
  expect prompt.map(wait => wait.needs) == late.map(wait => wait.needs)
  for at, wait in prompt { expect wait.length <= late[at].length <= wait.length + 15m }
}
