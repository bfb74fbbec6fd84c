import time
import server/scenarios { Reply, TestClient, anonymous, checkpoint, kill, move_clock, start, wait }
import ../hours { Closure }
import ./scenes { Patron, Terminal, install, join, librarian, missed_calls, with_server }

with scenarios

// A time on the scene's first day, or from 24h on the next.
fn at(time_of_day: Duration) -> Moment {
  (time.parse("2027-03-01T00:00:00Z") else panic("it's a valid time")) + time_of_day
}

const morning = 24h + 9h

fn closure(from: Duration, until: Duration) -> Closure {
  Closure { from: at(from), until: at(until) }
}

fn night() -> Closure { closure(17h, morning) }
fn clock() -> Duration { Moment.from_ms(checkpoint().at) - at(0s) }
fn skip_to(time_of_day: Duration) { move_clock(time_of_day - clock()) }

fn send_as(client: TestClient, closures: List<Closure>) -> Int {
  client.put("/closures", json.object().put("closures", closures).finish()).status()
}

fn announce(closures: List<Closure>) { expect send_as(librarian(), closures) == 204 }

fn listed() -> List<Closure> {
  json.decode<ClosureList>(anonymous().get("/closures").body).closures
}

// The library closes from 17:00 until 09:00.
fn with_closure(scene: fn()) {
  with_server(() => {
    announce([night()])
    scene()
  })
}

// The machines check in on the minute and every 10 seconds after, and at once with a new warning.
fn run_until(time_of_day: Duration, terminals: [Terminal]) {
  while clock() < time_of_day {
    wait((clock() + 1ms).round_up(10s) - clock())
    for terminal in terminals {
      if is_new_warning(terminal.check_in()) { _ = terminal.check_in() }
    }
  }
}

fn is_new_warning(screen: Reply) -> Bool {
  screen.text_at("show") == "warning" and screen.json_at("seconds_left") == "300"
}

fn pause(name: Str) {
  expect librarian().post("/machines/{name}/pause", "").status() == 204
}

fn is_closed_out(patron: Patron) -> Bool {
  patron.ticket().json_at("status") == `{"is":"ended","reason":"closed"}`
}

fn is_join_refused() -> Bool {
  reply = anonymous().post("/tickets", `{"needs":"ordinary"}`)
  reply.status() == 409 and reply.text_at("error") == "closed"
}

// Of the patrons who need an ordinary machine.
fn longest_wait(summary: Str) -> Duration {
  json.decode<time.Seconds>(librarian().get("/waits").json_at("waits.1.{summary}.longest_seconds"))
}

fn nights(count: Size) -> List<Closure> {
  List.filled_by(count, day => closure(17h + 24h * day, morning + 24h * day))
}

test "anyone can see a closure until it's over, even after a restart" {
  with_closure(() => {
    kill()
    start([])
    expect anonymous().get("/closures").body
      == `{"closures":[{"from":"2027-03-01T17:00:00.000Z","until":"2027-03-02T09:00:00.000Z"}]}`
    skip_to(morning - 1s)
    expect listed() == [night()]
    skip_to(morning)
    expect listed().is_empty()
  })
}

test "only a librarian sets closures, and a bad list changes nothing" {
  with_closure(() => {
    expect send_as(anonymous(), []) == 401 and send_as(install("a", :ordinary).client, []) == 403
    bad_lists: List<List<Closure>> = [
      [closure(17h, 17h)],
      [closure(2h, 1h)],
      [closure(17h, 18h), closure(18h, 19h)],
      [closure(20h, 21h), closure(17h, 18h)],
      nights(401),
    ]
    for closures in bad_lists { expect send_as(librarian(), closures) == 400 }
    expect librarian().put("/closures", `{}`).status() == 400
    expect listed() == [night()]
  })
}

test "a list replaces the last one, without the closures that are over" {
  with_closure(() => {
    announce(nights(400))
    expect listed() == nights(400)
    announce([closure(1h, 2h), closure(8h, 10h)])
    skip_to(0s)
    expect listed() == [closure(8h, 10h)]
  })
}

test "last call refuses joins and empties the line, which withdraws its warning" {
  with_closure(() => {
    a = install("a", :ordinary)
    skip_to(15h)
    _ = a.seat(:ordinary)
    run_until(16h + 42m, [a])
    bo = join(:ordinary)
    expect a.shows() == "warning"

    run_until(16h + 44m + 50s, [a])
    wait(9s)
    cy = join(:ordinary)
    skip_to(16h + 45m)
    expect is_join_refused()
    run_until(16h + 45m + 30s, [a])
    expect is_closed_out(bo) and is_closed_out(cy) and a.shows() == "session"
  })
}

test "last call ends waiting tickets though no machine checks in, and spares the displaced" {
  with_closure(() => {
    (ann, bo) = (install("a", :ordinary).seat(:ordinary), join(:ordinary))
    pause("a")
    skip_to(16h + 44m + 50s)
    wait(9s)
    expect bo.position() == 2
    wait(16s)
    expect is_closed_out(bo) and ann.position() == 1
  })
}

test "a closure that was missed altogether ends the old tickets first, and no new one" {
  with_closure(() => {
    a = install("a", :ordinary)
    ann = join(:ordinary)
    skip_to(morning)
    match each("check in", "replace the list", "join") {
      "check in" => expect a.shows() == "free"
      "replace the list" => announce([])
      else => {}
    }

    bo = join(:ordinary)
    expect is_closed_out(ann)
    wait(15s)
    expect a.is_calling(bo)
  })
}

test "a closed library calls nobody, and a displaced patron's wait counts from the reopening" {
  with_closure(() => {
    (a, b) = (install("a", :ordinary), install("b", :ordinary))
    ann = a.seat(:ordinary)
    pause("a")
    skip_to(17h)
    expect [a.shows(), b.shows()] == ["paused", "closed"]
    expect librarian().get("/machines").text_at("machines.1.screen.show") == "closed"

    // Sending the same closure again doesn't reopen the library, but cancelling it does.
    announce([night()])
    expect b.shows() == "closed" and longest_wait("waiting_now") > 7h
    reopening = each(20h, morning)
    skip_to(reopening)
    if reopening < morning { announce([]) }
    skip_to(reopening + 3m + 500ms)
    since = json.decode<Moment>(librarian().get("/line").json_at("line.0.since"))
    expect (since - at(reopening)).seconds() == 0 and longest_wait("waiting_now").seconds() == 180
    expect b.is_calling(ann) and longest_wait("called_in_last_day").seconds() == 180
  })
}

test "a patron who was displaced in extra time keeps their place only until closing" {
  with_closure(() => {
    a = install("a", :ordinary)
    skip_to(16h + 30m)
    ann = a.seat(:short_stay)
    run_until(16h + 46m, [a])
    pause("a")
    skip_to(17h - 20s)
    wait(19s)
    expect ann.position() == 1
    wait(16s)
    expect is_closed_out(ann) and missed_calls() == [0]
  })
}

test "a call that's made just before closing keeps its full time, and no other follows it" {
  with_closure(() => {
    (a, b, c) = (install("a", :ordinary), install("b", :ordinary), install("c", :ordinary))
    (ann, bo) = (a.seat(:ordinary), b.seat(:ordinary))
    for name in ["a", "b"] { pause(name) }
    skip_to(16h + 59m)
    expect c.is_calling(ann)
    run_until(17h + 3m + 50s, [c])
    expect c.is_calling(ann)
    run_until(17h + 4m + 10s, [c])
    expect ann.ticket().text_at("status.reason") == "missed_call"
    expect c.shows() == "closed" and bo.position() == 1
  })
}

test "until a patron sits down, their ticket shows the time that there is before closing" {
  with_closure(() => {
    a = install("a", :ordinary)
    skip_to(16h + 30m)
    (ann, bo) = (join(:ordinary), join(:short_stay))
    expect ann.unused().round_up(1s) == 30m and bo.unused() == 15m
    run_until(16h + 32m, [a])
    expect ann.unused().round_up(1s) == 28m and a.type_pin(ann.pin).status() == 200

    // Once she has, no other list changes her minutes.
    given = ann.unused()
    announce(if each(true, false) { [] } else { [closure(16h + 40m, morning)] })
    expect given.round_up(1s) == 28m and ann.unused() == given
  })
}

test "a call that was taken back isn't a first session, but one that fails at once is" {
  with_closure(() => {
    (a, b) = (install("a", :ordinary), install("b", :ordinary))
    (ann, sits_down) = (join(:ordinary), each(true, false))
    expect a.is_calling(ann)
    if sits_down { _ = a.type_pin(ann.pin) }
    pause("a")
    skip_to(16h + 59m)
    run_until(17h + 1m, [b])
    expect b.type_pin(ann.pin).int_at("guaranteed_seconds_left") == if sits_down { 3600 } else { 0 }
  })
}

test "a displaced patron who has yet to sit down keeps their place overnight, and gets a whole hour" {
  with_closure(() => {
    (a, b) = (install("a", :ordinary), install("b", :ordinary))
    skip_to(16h + 44m)
    ann = join(:ordinary)
    expect a.is_calling(ann)
    pause("a")
    skip_to(18h)
    expect b.shows() == "closed" and ann.position() == 1 and ann.unused() == 0s
    skip_to(morning)
    expect b.is_calling(ann) and b.type_pin(ann.pin).int_at("guaranteed_seconds_left") == 3600
  })
}
