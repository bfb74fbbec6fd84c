import ./closing
import ./days { Day, Draw, Event, Stretch }
import ./floor
import ./serving
import ./hours { Closure }

const opening = Moment.epoch()
const nobody = Summary { count: 0, average_seconds: none, longest_seconds: none }

test "waits count under what the patron needs, once for each time in the line, for a day" {
  var state = State {}
  floor.add_machine(edit state, "scan", :scanner, "key")
  floor.join(edit state, "ann", :ordinary, "1", opening)
  serving.check_in(edit state, "scan", false, opening + 6m)
  floor.join(edit state, "bo", :scanner, "2", opening + 6m)
  floor.pause(edit state, "scan", opening + 7m)
  expect report(state, opening + 7m).all(kind => kind.working_machines == 0)

  floor.resume(edit state, "scan")
  serving.check_in(edit state, "scan", false, opening + 9m)
  kinds = report(state, opening + 10m)
  (ordinary, scanner) = (kinds[Int(Kind.ordinary)], kinds[Int(Kind.scanner)])
  expect kinds.map(kind => kind.working_machines) == [1, 1, 1, 0, 0]
  expect ordinary.called_in_last_day
    == Summary { count: 2, average_seconds: 4m, longest_seconds: 6m }
  expect scanner.waiting_now == Summary { count: 1, average_seconds: 4m, longest_seconds: 4m }
  expect ordinary.waiting_now == nobody and scanner.called_in_last_day == nobody

  expect report(state, opening + 24h + 7m)[Int(Kind.ordinary)].called_in_last_day.count == 1
  expect report(state, opening)[Int(Kind.scanner)].waiting_now.longest_seconds == 0s
}

// These take less than a day.
fn ticket_events(drawn: Draw) -> List<Event> {
  days.select(
    drawn,
    at_most: 30,
    event => event is :join(_)
      | :give_up(_)
      | :remove(_)
      | :move_up(_)
      | :check_in(_)
      | :turn_up(_)
      | :pause(_)
      | :catch_up
      | :outage(_),
  )
}

test "however a ticket ends, the report has its wait as never called unless it has been called" (
  open_for: Stretch,
  closed_for: Stretch,
  crowd: [Kind; 4],
  drawn: Draw,
) {
  from = opening + 30m + open_for.round_down(1m)
  closure = Closure { from, until: from + closed_for.round_down(1m) }
  var day = Day.open([:accessible_scanner])
  closing.set_closures(edit day.state, [closure], day.now)

  var joined_at = Map<Text, Moment>(), called = Set<Text>()
  for event in crowd.map(needs => Event.join(needs)) + ticket_events(drawn) {
    day.play(event)
    if event is :pause(desk) { day.play(:resume(desk)) }  // It's the only machine.
    for (id, visit) in day.state.visits.all().to_list() {
      if not joined_at.has(id) { joined_at[id] = day.now }
      if visit.stage is :called(_) { called.add(id) }
    }
  }

  for needs in Kind.all {
    var lengths = List<Span>()
    for id, joined in joined_at {
      visit = day.state.visits.get(id) else panic("no ticket is forgotten here")
      if visit.needs == needs and visit.stage is :ended(ending) and not called.has(id) {
        end = if joined < from { min(ending.at, from) } else { ending.at }
        lengths.push(end - joined)
      }
    }

    expect report(day.state, day.now)[Int(needs)].never_called_in_last_day == summarize(lengths)
  }
}

test "a wait that began after a late closure's start, or before the clock was set back, is no time" {
  var state = State {}
  floor.add_machine(edit state, "pc", :ordinary, "key")
  floor.join(edit state, "ann", :ordinary, "1", opening + 10m)
  now = each(opening + 20m, opening)
  closing.set_closures(edit state, [Closure { from: opening, until: opening + 1h }], now)
  closing.catch_up(edit state, now)
  expect report(state, now)[Int(Kind.ordinary)].never_called_in_last_day
    == Summary { count: 1, average_seconds: 0s, longest_seconds: 0s }
}
