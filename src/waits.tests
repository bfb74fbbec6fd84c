import ./floor

const opening = Moment.epoch()
const nobody = Summary { count: 0, average_seconds: none, longest_seconds: none }

test "waits count under what the patron needs, once for each time in the line, for a day" {
  var state = State {}
  floor.add_machine(edit state, "scan", :scanner, "key")
  floor.join(edit state, "ann", :ordinary, "1", opening)
  floor.check_in(edit state, "scan", false, opening + 6m)
  floor.join(edit state, "bo", :scanner, "2", opening + 6m)
  floor.pause(edit state, "scan", opening + 7m)
  expect report(state, opening + 7m).all(kind => kind.working_machines == 0)

  floor.resume(edit state, "scan")
  floor.check_in(edit state, "scan", false, opening + 9m)
  kinds = report(state, opening + 10m)
  (ordinary, scanner) = (kinds[Int(Kind.ordinary)], kinds[Int(Kind.scanner)])
  expect kinds.map(kind => kind.working_machines) == [1, 1, 1, 0, 0]
  expect ordinary.called_in_last_day
    == Summary { count: 2, average_seconds: 4m, longest_seconds: 6m }
  expect scanner.waiting_now == Summary { count: 1, average_seconds: 4m, longest_seconds: 4m }
  expect ordinary.waiting_now == nobody and scanner.called_in_last_day == nobody

  expect report(state, opening + 24h + 7m)[Int(Kind.ordinary)].called_in_last_day.count == 1
  expect report(state, opening)[Int(Kind.scanner)].waiting_now.longest_seconds == 0s
}
