// Plays the same generated day at two libraries. The background job runs promptly at one, and never
// at the other, and nobody should be able to tell them apart.
import ./days { Day, Draw, Event, Plan }
import ./waits

fn closing_events(drawn: Draw) -> List<Event> {
  days.select(
    drawn,
    at_most: 30,
    event => event is :join(_)
      | :turn_up(_)
      | :pause(_)
      | :resume(_)
      | :announce(_)
      | :steady(_, _)
      | :outage(_),
  )
}

// Four sessions begin in turn, and the first is in extra time when a fifth patron joins.
fn opening() -> List<Event> {
  var events = List<Event>()
  for desk in 0..4 {
    events += [:join(:short_stay), :steady(1m, [true; 4]), :turn_up(desk), :steady(4m, [true; 4])]
  }

  events + [:join(:ordinary)]
}

fn fates(state: State) -> List<(Duration, visits.EndReason?)> {
  state.visits.all()
    .values()
    .map(
      visit => (
        visit.unused(),
        if visit.stage is :ended(ending) { some(ending.reason) } else { none },
      )
    )
}

fn waits_of(state: State, was_called: Bool) -> List<waits.Wait> {
  state.waits.all().values().filter(wait => wait.was_called == was_called)
}

test "catching up late gives the same screens, minutes, endings and waits as keeping up" (
  plan: Plan,
  drawn: Draw,
) {
  var prompt = Day.open([:accessible_scanner; 4]), late = Day.open([:accessible_scanner; 4])
  for event in opening() + [:announce(plan)] + closing_events(drawn) + [:catch_up] {
    for step in event.steps() {
      prompt.play(step)
      late.play(step)
      expect prompt.refusals == late.refusals
      if step is :lapse(_) { prompt.play(:catch_up) }
      if step is :check_in(desk) { expect prompt.screen(desk) == late.screen(desk) }
    }
  }

  expect fates(prompt.state) == fates(late.state)
  expect waits_of(prompt.state, was_called: true) == waits_of(late.state, was_called: true)

  // A ticket that last call ends late has waited longer, but only until closing.
  on_time = waits_of(prompt.state, was_called: false)
  delayed = waits_of(late.state, was_called: false)
  expect on_time.map(wait => wait.needs) == delayed.map(wait => wait.needs)
  for at, wait in on_time {
    expect wait.length <= delayed[at].length <= wait.length + 15m
  }
}
