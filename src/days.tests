// Plays days at a small library, for the tests that need no server. It also times each patron with
// a stopwatch of its own, going only by what the screens show.
import error
import ./api/screens { Screen }
import ./floor
import ./kinds { Kind }
import ./serving
import ./state { State }

pub const tick = 30s

pub type Desk = Int where 0 <= it < 4
pub type Position = Int where 0 <= it < 6

pub type Event =
  | join(Kind)
  | give_up
  | move_up(Position)
  | check_in(Desk)
  | turn_up(Desk)  // A patron types their PIN.
  | log_out(Desk)
  | pause(Desk)
  | resume(Desk)
  | lapse(Gap)        // Only the clock moves.
  | sound(SoundTime)  // Every machine checks in at each tick, and whoever is called sits down.
  | unsteady(Spell)   // Only the machines that are awake check in, and nobody sits down.

pub type SoundTime = Duration where tick <= it <= 65m
pub data Spell { awake: [Bool; 4], gap: Gap, rounds: RoundCount }
pub type RoundCount = Int where 1 <= it <= 12

// These lie on either side of the limits on silence.
pub table Gap | length: Duration {
  usual       | 10s
  slow        | 1m
  too_slow    | 1m + 1ms
  at_limit    | 2m
  over_limit  | 2m + 1ms
}

// The lapses and check-ins that make up an event, for a test that looks at the day after each.
pub fn Event.steps(self) -> List<Event> {
  if self is :unsteady(spell) { rounds(spell.rounds, spell.gap, spell.awake) } else { [self] }
}

fn rounds(count: Size, gap: Gap, awake: [Bool; 4]) -> List<Event> {
  var steps = List<Event>()
  for _ in 0..count {
    steps.push(:lapse(gap))
    for desk, is_awake in awake {
      if is_awake { steps.push(:check_in(desk)) }
    }
  }

  steps
}

pub data Day {
  state: State = State {},
  now: Moment = Moment.epoch(),
  shown: List<Screen> = [],          // by desk
  warned_for: List<Duration> = [],   // by desk
  owed: Map<Int, Duration> = Map(),  // by ticket number
}

pub fn Day.open(kinds: [Kind]) -> Day {
  var day = Day {}
  for desk, kind in kinds {
    floor.add_machine(edit day.state, "{desk}", kind, "key {desk}")
    day.shown.push(:free)
    day.warned_for.push(0s)
  }

  day
}

pub fn Day.play(edit self, event: Event) {
  match event {
    :join(needs) => {
      number = @state.last_number + 1
      floor.join(
        edit @state,
        "{number}",
        needs,
        "pin",
        @now,
      ) catch error.Error { status: 409, .. } {
        return
      }

      @owed[number] = if needs is :short_stay { 15m } else { 60m }
    }
    :give_up => if @state.line().first() is some((id, _)) { floor.leave(edit @state, id, @now) }
    :move_up(at) => if @state.line().get(at) is some((_, visit)) {
      floor.move_up(edit @state, visit.number)
    }
    :check_in(desk) => serving.check_in(edit @state, "{desk}", shows_warning: true, @now)
    :turn_up(desk) => if @screen(desk) is :calling(_) {
      serving.start_session(edit @state, "{desk}", "pin", @now)
    }
    :log_out(desk) => if seated_number(@screen(desk)) is some(number) {
      serving.finish_session(edit @state, "{desk}", number, @now)
      @shown[desk] = :free
    }
    :pause(desk) => {
      floor.pause(edit @state, "{desk}", @now)
      @shown[desk] = :paused
    }
    :resume(desk) => floor.resume(edit @state, "{desk}")
    :lapse(gap) => @now += gap.length
    :sound(length) => for _ in 0..length / tick { @advance() }
    :unsteady(_) => for step in event.steps() { @play(step) }
  }
}

pub fn Day.screen(self, desk: Int) -> Screen { screens.screen(@state, "{desk}", @now) }

pub fn Day.advance(edit self) {
  @now += tick
  for desk in 0..@shown.size { @visit_desk(desk) }
}

pub fn Day.visit_desk(edit self, desk: Int) {
  was_seated = seated_number(@shown[desk])
  was_warned = @shown[desk] is :warning(_)
  @warned_for[desk] = if was_warned { @warned_for[desk] + tick } else { 0s }
  serving.check_in(edit @state, "{desk}", was_warned, @now)
  if @screen(desk) is :calling(_) { serving.start_session(edit @state, "{desk}", "pin", @now) }

  @shown[desk] = @screen(desk)

  if was_seated is some(number) {
    owed = max(@owed_to(number) - tick, 0s)
    @owed[number] = owed
    if seated_number(@shown[desk]) != number { expect owed == 0s and @warned_for[desk] >= 5m }
  }

  if @shown[desk] is :session(session) {
    expect session.guaranteed_seconds_left == @owed_to(session.number)
  }
}

pub fn Day.owed_to(self, number: Int) -> Duration {
  @owed.get(number) else panic("an unknown ticket")
}

pub fn seated_number(screen: Screen) -> Int? {
  match screen {
    :session(session) => session.number
    :warning(warned) => warned.number
    :free | :closed | :paused | :calling(_) => none
  }
}
