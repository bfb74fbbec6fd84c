// Plays days at a small library, for the tests that need no server. It also times each patron with
// a stopwatch of its own, going only by what the screens show.
import error
import ./api/screens { Screen }
import ./floor
import ./kinds { Kind }
import ./serving
import ./state { State }

pub const tick = 30s

pub type Desk = Int where 0 <= it < 4
pub type Ticks = Int where 1 <= it <= 130
pub type Position = Int where 0 <= it < 6

pub type Event =
  | join(Kind)
  | give_up
  | move_up(Position)
  | log_out(Desk)
  | pause(Desk)
  | resume(Desk)
  | pass(Ticks)

pub data Day {
  state: State = State {},
  now: Moment = Moment.epoch(),
  shown: List<Screen> = [],          // by desk
  warned_for: List<Duration> = [],   // by desk
  owed: Map<Int, Duration> = Map(),  // by ticket number
}

pub fn Day.open(kinds: [Kind]) -> Day {
  var day = Day {}
  for desk, kind in kinds {
    floor.add_machine(edit day.state, "{desk}", kind, "key {desk}")
    day.shown.push(:free)
    day.warned_for.push(0s)
  }

  day
}

pub fn Day.play(edit self, event: Event) {
  match event {
    :join(needs) => {
      number = @state.last_number + 1
      floor.join(
        edit @state,
        "{number}",
        needs,
        "pin",
        @now,
      ) catch error.Error { status: 409, .. } {
        return
      }

      @owed[number] = if needs is :short_stay { 15m } else { 60m }
    }
    :give_up => if @state.line().first() is some((id, _)) { floor.leave(edit @state, id, @now) }
    :move_up(at) => if @state.line().get(at) is some((_, visit)) {
      floor.move_up(edit @state, visit.number)
    }
    :log_out(desk) => if seated_number(@shown[desk]) is some(number) {
      serving.finish_session(edit @state, "{desk}", number, @now)
      @shown[desk] = :free
    }
    :pause(desk) => {
      floor.pause(edit @state, "{desk}", @now)
      @shown[desk] = :paused
    }
    :resume(desk) => floor.resume(edit @state, "{desk}")
    :pass(ticks) => for _ in 0..ticks { @advance() }
  }
}

pub fn Day.advance(edit self) {
  @now += tick
  for desk in 0..@shown.size { @visit_desk(desk) }
}

pub fn Day.visit_desk(edit self, desk: Int) {
  was_seated = seated_number(@shown[desk])
  was_warned = @shown[desk] is :warning(_)
  @warned_for[desk] = if was_warned { @warned_for[desk] + tick } else { 0s }
  serving.check_in(edit @state, "{desk}", was_warned, @now)
  if screens.screen(@state, "{desk}", @now) is :calling(_) {
    serving.start_session(edit @state, "{desk}", "pin", @now)
  }

  @shown[desk] = screens.screen(@state, "{desk}", @now)

  if was_seated is some(number) {
    owed = max(@owed_to(number) - tick, 0s)
    @owed[number] = owed
    if seated_number(@shown[desk]) != number { expect owed == 0s and @warned_for[desk] >= 5m }
  }

  if @shown[desk] is :session(session) {
    expect session.guaranteed_seconds_left == @owed_to(session.number)
  }
}

pub fn Day.owed_to(self, number: Int) -> Duration {
  @owed.get(number) else panic("an unknown ticket")
}

pub fn seated_number(screen: Screen) -> Int? {
  match screen {
    :session(session) => session.number
    :warning(warned) => warned.number
    :free | :closed | :paused | :calling(_) => none
  }
}
