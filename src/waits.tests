import error
import ./closing
import ./floor
import ./serving
import ./hours { Closure }

const opening = Moment.epoch()
const nobody = Summary { count: 0, average_seconds: none, longest_seconds: none }

test "waits count under what the patron needs, once for each time in the line, for a day" {
  var state = State {}
  floor.add_machine(edit state, "scan", :scanner, "key")
  floor.join(edit state, "ann", :ordinary, "1", opening)
  serving.check_in(edit state, "scan", false, opening + 6m)
  floor.join(edit state, "bo", :scanner, "2", opening + 6m)
  floor.pause(edit state, "scan", opening + 7m)
  expect report(state, opening + 7m).all(kind => kind.working_machines == 0)

  floor.resume(edit state, "scan")
  serving.check_in(edit state, "scan", false, opening + 9m)
  kinds = report(state, opening + 10m)
  (ordinary, scanner) = (kinds[Int(Kind.ordinary)], kinds[Int(Kind.scanner)])
  expect kinds.map(kind => kind.working_machines) == [1, 1, 1, 0, 0]
  expect ordinary.called_in_last_day
    == Summary { count: 2, average_seconds: 4m, longest_seconds: 6m }
  expect scanner.waiting_now == Summary { count: 1, average_seconds: 4m, longest_seconds: 4m }
  expect ordinary.waiting_now == nobody and scanner.called_in_last_day == nobody

  expect report(state, opening + 24h + 7m)[Int(Kind.ordinary)].called_in_last_day.count == 1
  expect report(state, opening)[Int(Kind.scanner)].waiting_now.longest_seconds == 0s
}

type Minutes = Int where 1 <= it <= 40
type Ticket = Int where 1 <= it <= 8

type Event =
  | join(Kind)
  | give_up(Ticket)
  | remove(Ticket)
  | move_up(Ticket)
  | check_in
  | turn_up
  | pause
  | catch_up
  | pass(Minutes)

type Events = List<Event> where it.size <= 30  // These take less than a day.

fn play(edit state: State, event: Event, now: Moment) {
  match event {
    :join(needs) => floor.join(edit state, "{state.last_number + 1}", needs, "pin", now)
    :give_up(number) => floor.leave(edit state, "{number}", now)
    :remove(number) => floor.remove_from_line(edit state, number, now)
    :move_up(number) => floor.move_up(edit state, number)
    :check_in => serving.check_in(edit state, "pc", shows_warning: true, now)
    :turn_up => serving.start_session(edit state, "pc", "pin", now)
    :pause => {
      floor.pause(edit state, "pc", now)
      floor.resume(edit state, "pc")
    }
    :catch_up => closing.catch_up(edit state, now)
    :pass(_) => {}
  }
}

test "however a ticket ends, the report has its wait as never called unless it has been called" (
  open_for: Minutes,
  closed_for: Minutes,
  crowd: [Kind; 4],
  events: Events,
) {
  from = opening + 30m + 1m * open_for
  closure = Closure { from, until: from + 1m * closed_for }
  var state = State {}, now = opening
  floor.add_machine(edit state, "pc", :accessible_scanner, "key")
  closing.set_closures(edit state, [closure], now)

  var joined_at = Map<Text, Moment>(), called = Set<Text>()
  for event in crowd.map(needs => Event.join(needs)) + events {
    if event is :pass(minutes) { now += 1m * minutes }
    play(edit state, event, now) catch error.Error { status: 404 | 409, .. } { continue }
    for (id, visit) in state.visits.all().to_list() {
      if not joined_at.has(id) { joined_at[id] = now }
      if visit.stage is :called(_) { called.add(id) }
    }
  }

  for needs in Kind.all {
    var lengths = List<Span>()
    for id, joined in joined_at {
      visit = state.visits.get(id) else panic("no ticket is forgotten here")
      if visit.needs == needs and visit.stage is :ended(ending) and not called.has(id) {
        end = if joined < from { min(ending.at, from) } else { ending.at }
        lengths.push(end - joined)
      }
    }

    expect report(state, now)[Int(needs)].never_called_in_last_day == summarize(lengths)
  }
}

test "a wait that began after a late closure's start, or before the clock was set back, is no time" {
  var state = State {}
  floor.add_machine(edit state, "pc", :ordinary, "key")
  floor.join(edit state, "ann", :ordinary, "1", opening + 10m)
  now = each(opening + 20m, opening)
  closing.set_closures(edit state, [Closure { from: opening, until: opening + 1h }], now)
  closing.catch_up(edit state, now)
  expect report(state, now)[Int(Kind.ordinary)].never_called_in_last_day
    == Summary { count: 1, average_seconds: 0s, longest_seconds: 0s }
}
