import ./days { Day }

test "a full line refuses a new patron, but not one whose machine has failed" {
  var day = Day.open([:ordinary])
  day.play(:join(:ordinary))
  day.advance()
  for _ in 0..max_waiting { day.play(:join(:ordinary)) }
  expect join(edit day.state, "late", :ordinary, "pin", day.now) fails error.Error {
    status: 409,
    ..,
  }

  day.play(:pause(0))
  expect day.state.line().size == max_waiting + 1 and day.state.line()[0].1.number == 1
}
