// Closing the library, and opening it again.
import tasks
import server/scenarios { anonymous, kill, start, wait }
import ../hours { Closure }
import ./scenes {
  Patron, Terminal, announce, at, clock, closure, install, join, librarian, longest_wait,
  missed_calls, morning, night, pause, resume, rounded, run_until, send_closures, skip_to,
  with_closure, with_server,
}

with scenarios

fn listed_closures() -> List<Closure> {
  json.decode<ClosureList>(anonymous().get("/closures").body).closures
}

fn expect_closed_out_at(time_of_day: Duration, patron: Patron, terminal: Terminal) {
  run_until(time_of_day - 10s, [terminal])
  expect patron.status() == "seated"
  run_until(time_of_day + 10s, [terminal])
  expect patron.is_closed_out() and terminal.check_in().shows() == "closed"
}

fn is_join_refused() -> Bool {
  reply = anonymous().post("/tickets", `{"needs":"ordinary"}`)
  reply.status() == 409 and reply.text_at("error") == "closed"
}

fn nights(count: Size) -> List<Closure> {
  List.filled_by(count, day => closure(17h + 24h * day, morning + 24h * day))
}

test "anyone can see a closure until it's over, even after a restart" {
  with_closure(() => {
    kill()
    start([])
    expect anonymous().get("/closures").body
      == `{"closures":[{"from":"2027-03-01T17:00:00.000Z","until":"2027-03-02T09:00:00.000Z"}]}`
    skip_to(morning - 1s)
    expect listed_closures() == [night()]
    skip_to(morning)
    expect listed_closures().is_empty()
  })
}

test "only a librarian sets closures, and a bad list changes nothing" {
  with_closure(() => {
    expect send_closures(anonymous(), []) == 401
      and send_closures(install("a", :ordinary).client, []) == 403
    bad_lists: List<List<Closure>> = [
      [closure(17h, 18h), closure(18h, 19h)],
      [closure(20h, 21h), closure(17h, 18h)],
      nights(401),
    ]
    for closures in bad_lists { expect send_closures(librarian(), closures) == 400 }
    for (from, until) in [(17h, 17h), (2h, 1h)] {
      backwards = json.object().put("from", at(from)).put("until", at(until)).finish()
      expect librarian().put("/closures", `{"closures":[` + backwards + "]}").status() == 400
    }

    expect librarian().put("/closures", `{}`).status() == 400
    expect listed_closures() == [night()]
  })
}

test "a list replaces the last one, without the closures that are over" {
  with_closure(() => {
    announce(nights(400))
    expect listed_closures() == nights(400)
    announce([closure(1h, 2h), closure(8h, 10h)])
    skip_to(0s)
    expect listed_closures() == [closure(8h, 10h)]
  })
}

test "a closure may reach as far as a date can" {
  with_server(() => {
    a = install("a", :ordinary)
    body = `{"closures":[{"from":"0000-01-01T00:00:00.000Z","until":"9999-12-31T23:59:59.999Z"}]}`
    expect librarian().put("/closures", body).status() == 204
    expect anonymous().get("/closures").body == body
      and a.check_in().shows() == "closed"
      and is_join_refused()
  })
}

test "last call refuses joins and empties the line, which withdraws its warning" {
  with_closure(() => {
    a = install("a", :ordinary)
    skip_to(15h)
    _ = a.seat(:ordinary)
    run_until(16h + 42m, [a])
    bo = join(:ordinary)
    expect a.check_in().countdown() == "line warning 300"

    run_until(16h + 44m + 50s, [a])
    wait(9s)
    cy = join(:ordinary)
    skip_to(16h + 45m)
    expect is_join_refused()
    run_until(16h + 45m + 30s, [a])
    expect bo.is_closed_out() and cy.is_closed_out() and a.check_in().shows() == "session"
    run_until(16h + 55m, [a])
    expect a.check_in().countdown() == "closing warning 300"
  })
}

test "last call ends waiting tickets though no machine checks in, and spares the displaced" {
  with_closure(() => {
    (ann, bo) = (install("a", :ordinary).seat(:ordinary), join(:ordinary))
    pause("a")
    skip_to(16h + 44m + 50s)
    wait(9s)
    expect bo.position() == 2
    wait(16s)
    expect bo.is_closed_out() and ann.position() == 1
  })
}

test "a closure that was missed altogether ends the old tickets first, and no new one" {
  with_closure(() => {
    a = install("a", :ordinary)
    ann = join(:ordinary)
    skip_to(morning)
    match each("check in", "replace the list", "join") {
      "check in" => expect a.check_in().shows() == "free"
      "replace the list" => announce([])
      else => {}
    }

    bo = join(:ordinary)
    expect ann.is_closed_out()
    wait(15s)
    expect a.check_in().is_calling(bo)
  })
}

test "a closed library calls nobody, and a displaced patron's wait counts from the reopening" {
  with_closure(() => {
    (a, b) = (install("a", :ordinary), install("b", :ordinary))
    ann = a.seat(:ordinary)
    pause("a")
    skip_to(17h)
    expect [a.check_in().shows(), b.check_in().shows()] == ["paused", "closed"]
    expect librarian().get("/machines").text_at("machines.1.screen.show") == "closed"

    // Sending the same closure again doesn't reopen the library, but cancelling it does.
    announce([night()])
    expect b.check_in().shows() == "closed" and longest_wait(:ordinary, "waiting_now") > 7h
    reopening = each(20h, morning)
    skip_to(reopening)
    if reopening < morning { announce([]) }
    skip_to(reopening + 3m)
    since = json.decode<Moment>(librarian().get("/line").json_at("line.0.since"))
    expect rounded(since - at(reopening)) == 0s
      and rounded(longest_wait(:ordinary, "waiting_now")) == 180s
    expect b.check_in().is_calling(ann)
      and rounded(longest_wait(:ordinary, "called_in_last_day")) == 180s
  })
}

test "a patron who was displaced in extra time keeps their place only until closing" {
  with_closure(() => {
    a = install("a", :ordinary)
    skip_to(16h + 30m)
    ann = a.seat(:short_stay)
    run_until(16h + 46m, [a])
    pause("a")
    skip_to(17h - 20s)
    wait(19s)
    expect ann.position() == 1
    wait(16s)
    expect ann.is_closed_out() and missed_calls() == [0]
  })
}

test "a call that's under way at closing keeps its full time, and no other follows it" {
  with_server(() => {
    (a, b, c) = (install("a", :ordinary), install("b", :ordinary), install("c", :ordinary))
    (ann, bo) = (a.seat(:ordinary), b.seat(:ordinary))
    for name in ["a", "b"] { pause(name) }
    skip_to(16h + 59m)
    expect c.check_in().is_calling(ann)
    announce([night()])
    run_until(17h + 3m + 50s, [c])
    expect c.check_in().is_calling(ann)
    run_until(17h + 4m + 10s, [c])
    expect ann.ticket().text_at("status.reason") == "missed_call"
    expect c.check_in().shows() == "closed" and bo.position() == 1
  })
}

test "until a patron sits down, their ticket shows the time that there is before closing" {
  with_closure(() => {
    a = install("a", :ordinary)
    skip_to(16h + 30m)
    (ann, bo) = (join(:ordinary), join(:short_stay))
    expect rounded(ann.unused()) == 30m and bo.unused() == 15m
    run_until(16h + 32m, [a])
    expect rounded(ann.unused()) == 28m and a.type_pin(ann.pin).status() == 200

    // Once she has, no other list changes her minutes.
    given = ann.unused()
    announce(if each(true, false) { [] } else { [closure(16h + 40m, morning)] })
    expect rounded(given) == 28m and ann.unused() == given
  })
}

test "a call that was taken back isn't a first session, but one that fails at once is" {
  with_server(() => {
    (a, b) = (install("a", :ordinary), install("b", :ordinary))
    (ann, sits_down) = (join(:ordinary), each(true, false))
    expect a.check_in().is_calling(ann)
    if sits_down { _ = a.type_pin(ann.pin) }
    pause("a")
    skip_to(16h + 59m)
    expect b.check_in().is_calling(ann)
    announce([night()])
    run_until(17h + 1m, [b])
    expect b.type_pin(ann.pin).int_at("guaranteed_seconds_left") == if sits_down { 3600 } else { 0 }
  })
}

test "a displaced patron who has yet to sit down keeps their place overnight, and gets a whole hour" {
  with_closure(() => {
    (a, b) = (install("a", :ordinary), install("b", :ordinary))
    skip_to(16h + 44m)
    ann = join(:ordinary)
    expect a.check_in().is_calling(ann)
    pause("a")
    skip_to(18h)
    expect b.check_in().shows() == "closed" and ann.position() == 1 and ann.unused() == 0s
    skip_to(morning)
    expect b.check_in().is_calling(ann)
      and b.type_pin(ann.pin).int_at("guaranteed_seconds_left") == 3600
  })
}

// A patron sat down at 16:32, and it's now 16:55.
fn with_closing_warning(scene: fn(Terminal, Patron)) {
  with_closure(() => {
    a = install("a", :ordinary)
    skip_to(16h + 30m)
    ann = join(:ordinary)
    run_until(16h + 32m, [a])
    expect a.type_pin(ann.pin).status() == 200 and a.check_in().countdown() == "session 1680"
    run_until(16h + 54m + 50s, [a])
    expect a.check_in().countdown() == "session 310"
    run_until(16h + 55m, [a])
    expect a.check_in().countdown() == "closing warning 300"
    scene(a, ann)
  })
}

test "a session is warned five minutes before closing, and the morning starts afresh" {
  with_closing_warning((a, ann) => {
    expect a.check_in().reply.text_at("reason") == "closing"
    expect_closed_out_at(17h, ann, a)
    skip_to(morning)
    expect a.check_in().shows() == "free" and missed_calls() == [0]
    bo = join(:ordinary)
    expect bo.number == 2 and bo.unused() == 60m
  })
}

test "cancelling the closure withdraws its warning, and gives back no minutes" {
  with_closing_warning((a, _) => {
    run_until(16h + 57m, [a])
    wait(5s)
    announce([])
    run_until(16h + 57m + 10s, [a])
    expect a.check_in().countdown() == "session 170"
    run_until(17h + 10m, [a])
    expect a.check_in().countdown() == "session 0" and join(:ordinary).position() == 1
  })
}

test "if the library reopens first, a closing warning goes on only if the line needs the machine" {
  with_server(() => {
    (a, is_needed) = (install("a", :ordinary), each(true, false))
    skip_to(16h + 40m)
    _ = a.seat(:short_stay)
    run_until(16h + 58m, [a])
    announce([closure(17h, 17h + 55s)])

    // The first check-in asks for the warning, and the second says that it's up.
    for _ in 0..2 { expect a.check_in().countdown() == "closing warning 300" }
    run_until(17h + 50s, [a])
    wait(10s)
    if is_needed { _ = join(:ordinary) }
    expect a.check_in().countdown() == if is_needed { "line warning 120" } else { "session 0" }
  })
}

test "a warning that's running keeps its count, and once it's complete it waits for closing" {
  with_server(() => {
    a = install("a", :ordinary)
    skip_to(16h + 30m)
    ann = a.seat(:short_stay)
    run_until(16h + 52m + 50s, [a])
    _ = join(:ordinary)
    run_until(16h + 56m, [a])
    announce([night()])
    expect a.check_in().countdown() == "closing warning 120"
    expect_closed_out_at(17h, ann, a)
  })
}

test "a closing warning that isn't on the screen ends no session" {
  with_closing_warning((a, ann) => {
    run_until(16h + 59m + 50s, [a])
    wait(20s)
    expect a.check_in(shows_warning: false).seconds_left() == 300
    expect a.check_in().countdown() == "closing warning 300"
    expect_closed_out_at(17h + 5m + 10s, ann, a)
  })
}

test "a patron who sat down before the closure was sent has their whole hour" {
  with_server(() => {
    a = install("a", :ordinary)
    skip_to(16h + 20m)
    ann = a.seat(:ordinary)
    run_until(16h + 30m, [a])
    announce([night()])
    run_until(17h, [a])
    expect a.check_in().countdown() == "session 1200"
    run_until(17h + 15m, [a])
    expect a.check_in().countdown() == "closing warning 300"
    expect_closed_out_at(17h + 20m, ann, a)
  })
}

// A patron sat down at 16:30, and their machine has just been paused at 16:50.
fn with_ten_minutes_owed(scene: fn(Terminal, Patron)) {
  with_closure(() => {
    a = install("a", :ordinary)
    skip_to(16h + 30m)
    ann = a.seat(:ordinary)
    expect a.check_in().countdown() == "session 1800"
    run_until(16h + 50m, [a])
    pause("a")
    scene(a, ann)
  })
}

test "a session after a failure has exactly the unused minutes, even past closing" {
  with_ten_minutes_owed((_, ann) => {
    b = install("b", :ordinary)
    expect b.check_in().is_calling(ann)
    run_until(16h + 53m, [b])
    expect b.type_pin(ann.pin).status() == 200 and b.check_in().countdown() == "session 600"
    run_until(16h + 57m + 50s, [b])
    expect b.check_in().countdown() == "session 310"
    run_until(16h + 58m, [b])
    expect b.check_in().countdown() == "closing warning 300"
    expect_closed_out_at(17h + 3m, ann, b)
  })
}

test "a patron who isn't served again before closing has their minutes in the morning" {
  with_ten_minutes_owed((a, ann) => {
    skip_to(17h + 30m)
    resume("a")
    while clock() < morning {
      expect a.check_in().shows() == "closed" and ann.position() == 1
      skip_to(min(clock() + 1h, morning))
    }

    expect a.check_in().is_calling(ann)
      and rounded(longest_wait(:ordinary, "called_in_last_day")) == 0s
    expect a.type_pin(ann.pin).status() == 200 and a.check_in().countdown() == "session 600"
  })
}

test "after last call, extra time ends for a displaced patron until five minutes before closing" {
  with_closure(() => {
    (a, b) = (install("a", :ordinary), install("b", :ordinary))
    skip_to(16h + 30m)
    (ann, bo) = (a.seat(:ordinary), b.seat(:short_stay))
    is_in_time = each(true, false)
    run_until(if is_in_time { 16h + 49m } else { 16h + 52m }, [a, b])
    pause("a")
    if is_in_time {
      run_until(16h + 54m + 20s, [b])
      expect b.check_in().is_calling(ann) and bo.ticket().text_at("status.reason") == "time_up"
    } else {
      expect_closed_out_at(17h, bo, b)
      expect ann.position() == 1
    }
  })
}

test "a session fails once its machine has been silent for over two minutes of the closure" {
  with_server(() => {
    a = install("a", :ordinary)
    skip_to(16h + 50m)
    ann = a.seat(:ordinary)
    announce([night()])
    switched_off = each(16h + 52m, 17h + 1m)
    run_until(switched_off, [a])
    unused = ann.unused()

    wait(max(switched_off, 17h) + 119s - clock())
    expect ann.status() == "seated"
    wait(16s)
    expect ann.position() == 1 and ann.unused() == unused and a.check_in().shows() == "closed"
  })
}

// The first patron is in extra time, the second has 20 minutes left, and the third is waiting.
fn with_three_patrons_at_16_40(scene: fn([Terminal], [Patron])) {
  with_closure(() => {
    (a, b) = (install("a", :ordinary), install("b", :ordinary))
    skip_to(15h)
    ann = a.seat(:ordinary)
    run_until(16h + 30m, [a])
    bo = b.seat(:ordinary)
    run_until(16h + 39m, [a, b])
    cy = join(:ordinary)
    run_until(16h + 40m, [a, b])
    scene([a, b], [ann, bo, cy])
  })
}

test "a service that was down for the whole closure catches up before it calls anyone" {
  with_three_patrons_at_16_40((machines, patrons) => {
    kill()
    skip_to(morning + 5m)
    start([])
    expect machines[0].check_in().is_calling(patrons[1]) and rounded(patrons[1].unused()) == 20m
    expect machines[1].check_in().shows() == "free" and missed_calls() == [0, 0]
    expect patrons[0].is_closed_out() and patrons[2].is_closed_out()
    expect librarian().get("/line").int_at("line.size") == 0
    expect rounded(longest_wait(:ordinary, "called_in_last_day")) == 300s
  })
}

test "no request that gets in before the background job can hide a night's silence" {
  with_three_patrons_at_16_40((machines, patrons) => {
    skip_to(morning + 5m)
    match each("check in", "type the PIN", "pause") {
      "check in" => expect machines[1].check_in().is_calling(patrons[1])
      "type the PIN" => expect machines[0].type_pin(patrons[0].pin).status() == 409
      else => pause("a")
    }

    expect machines[1].check_in().is_calling(patrons[1]) and patrons[0].is_closed_out()
  })
}

test "whatever fails, machines and a new patron who all arrive at opening find a clean line" {
  with_closure(() => {
    (a, b) = (install("a", :ordinary), install("b", :ordinary))
    (ann, bo) = (a.seat(:ordinary), join(:ordinary))
    kiosk = anonymous().with_header("idempotency-key", "once")
    body = `{"needs":"ordinary"}`
    skip_to(morning)

    // The clock is trusted, so one that's set back into the night rightly closes the library again.
    _ = simulate(
      except: [:clock_jump],
      () => tasks.all(
        () => tasks.map([a, b], each => each.check_in()),
        () => kiosk.post("/tickets", body),
      ),
    )
    expect kiosk.post("/tickets", body).int_at("number") == 3
    expect [a, b].map(each => each.check_in().number()).sorted() == [1, 3]
    expect ann.unused() == 60m and bo.is_closed_out()
  })
}

// A patron sat down at `a` at 16:40, before the closure was sent, and `b` is empty. Both have just
// checked in at this time, and then `a` was paused.
fn with_patron_sent_home(time_of_day: Duration, scene: fn(Terminal, Patron)) {
  with_server(() => {
    (a, b) = (install("a", :ordinary), install("b", :ordinary))
    skip_to(16h + 40m)
    ann = a.seat(:ordinary)
    announce([night()])
    run_until(time_of_day, [a, b])
    pause("a")
    scene(b, ann)
  })
}

test "a patron who is sent home just before closing has their minutes in the morning" {
  (paused_at, seconds) = each((16h + 58m, 2520), (16h + 54m + 50s, 2710))
  with_patron_sent_home(paused_at, (b, ann) => {
    run_until(16h + 59m + 50s, [b])
    expect b.check_in().shows() == "free"
    run_until(17h, [b])
    expect b.check_in().shows() == "closed"
    run_until(17h + 4m, [b])
    expect ann.position() == 1 and rounded(ann.unused()).seconds() == seconds

    skip_to(morning)
    expect b.check_in().is_calling(ann) and b.type_pin(ann.pin).status() == 200
    expect b.check_in().countdown() == "session {seconds}"
  })
}

test "a patron whose machine is paused any sooner is called elsewhere, and can still sit down" {
  with_patron_sent_home(16h + 54m + 40s, (b, ann) => {
    run_until(16h + 54m + 50s, [b])
    expect b.check_in().is_calling(ann)
    run_until(16h + 57m, [b])
    expect b.type_pin(ann.pin).status() == 200 and b.check_in().countdown() == "session 2720"
  })
}
