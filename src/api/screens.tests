import tasks
import server/scenarios { anonymous, move_clock, power_loss, start, stored_rows, wait }
import ./scenes {
  Patron, Terminal, announce, are_set_aside, clock, closure, install, join, librarian, missed_calls,
  pause, resume, rounded, run_for, run_until, skip_to, with_server, working_machines,
}

with scenarios

test "a free machine calls the next patron, and goes on calling them" {
  with_server(() => {
    pc = install("pc", :ordinary)
    expect pc.check_in().shows() == "free"
    (ann, bo) = (join(:ordinary), join(:ordinary))
    for _ in 0..2 { expect pc.check_in().is_calling(ann) }
    expect ann.ticket().text_at("status.machine") == "pc" and bo.position() == 1
  })
}

test "the scanner stays free while a plainer machine is asking for patrons" {
  with_server(() => {
    (pc, scan) = (install("pc", :ordinary), install("scan", :scanner))
    _ = pc.check_in()
    ann = join(:ordinary)
    expect scan.check_in().shows() == "free"
    wait(61s)
    expect scan.check_in().is_calling(ann)
  })
}

test "a patron who doesn't come within five minutes loses their turn" {
  with_server(() => {
    pc = install("pc", :ordinary)
    (ann, bo) = (join(:ordinary), join(:ordinary))
    run_for(4m, [pc])
    expect pc.check_in().is_calling(ann)
    run_for(1m, [pc])
    expect pc.check_in().is_calling(bo)
    expect ann.ticket().text_at("status.reason") == "missed_call"
  })
}

test "machines that ask at the same time call different patrons" {
  with_server(() => {
    machines = ["a", "b", "c"].map(name => install(name, :ordinary))
    for _ in 0..2 { _ = join(:ordinary) }
    screens = simulate(only: [], () => tasks.map_index(3, i => machines[i].check_in()))
    calling = screens.filter(shown => shown.shows() == "calling")
    expect calling.map(shown => shown.number()).sorted() == [1, 2]
  })
}

test "machines and librarians can't do each other's work" {
  with_server(() => {
    pc = install("pc", :ordinary)
    expect pc.client.post("/machines", `{"name":"other","kind":"scanner"}`).status() == 403
    expect librarian().post("/machine/check-in", "").status() == 403
    stranger = anonymous().with_header("authorization", "Bearer [REDACTED]")
    expect stranger.post("/machine/check-in", "").status() == 401
  })
}

test "only the patron who was called can sit down, and their minutes begin when they do" {
  with_server(() => {
    pc = install("pc", :ordinary)
    ann = join(:ordinary)
    expect pc.type_pin(ann.pin).text_at("error") == "not_calling"
    run_for(3m, [pc])
    expect pc.type_pin("guess").text_at("error") == "wrong_pin"
    wait(20s)
    expect pc.type_pin(ann.pin).int_at("guaranteed_seconds_left") == 3600

    // Typing the PIN again doesn't start the hour again.
    run_for(10m, [pc])
    expect pc.type_pin(ann.pin).status() == 200
    expect rounded(ann.unused()) == 50m
  })
}

test "a session extends while nobody waiting can use its machine" {
  with_server(() => {
    (quick, _) = (install("quick", :short_stay), install("scan", :scanner))
    ann = quick.seat(:short_stay)
    _ = (join(:ordinary), join(:scanner))
    run_for(25m, [quick])
    expect ann.status() == "seated" and ann.unused() == 0s
  })
}

test "logging out frees the machine, and a late repeat doesn't end the next session" {
  with_server(() => {
    pc = install("pc", :ordinary)
    ann = pc.seat(:ordinary)
    for _ in 0..2 { expect pc.log_out(ann).text_at("show") == "free" }
    expect ann.ticket().text_at("status.reason") == "finished"

    bo = pc.seat(:ordinary)
    expect pc.log_out(ann).status() == 409 and bo.status() == "seated"
  })
}

test "with a line, the warning fills the last five guaranteed minutes" {
  with_server(() => {
    quick = install("quick", :short_stay)
    ann = quick.seat(:short_stay)
    bo = join(:short_stay)
    run_for(9m + 30s, [quick])
    expect quick.check_in().shows() == "session"
    run_for(30s, [quick])
    expect quick.check_in().seconds_left() == 300
    run_for(4m + 30s, [quick])
    expect quick.check_in().shows() == "warning"
    run_for(30s, [quick])
    expect quick.check_in().is_calling(bo) and ann.ticket().text_at("status.reason") == "time_up"
  })
}

test "the patron who has had the most extra time is warned, and nobody else" {
  with_server(() => {
    (a, b) = (install("a", :short_stay), install("b", :short_stay))
    _ = b.seat(:short_stay)
    wait(5s)
    _ = a.seat(:short_stay)
    run_for(20m, [a, b])
    wait(20s)
    _ = join(:short_stay)
    expect [a.check_in().shows(), b.check_in().shows(), a.check_in().shows()]
      == ["session", "warning", "session"]
  })
}

// Ann is in extra time, and has had all but half a minute of a warning because Bo is waiting.
fn with_warning_nearly_over(scene: fn(Terminal, Patron)) {
  with_server(() => {
    quick = install("quick", :short_stay)
    _ = quick.seat(:short_stay)
    run_for(16m, [quick])
    bo = join(:short_stay)
    expect quick.check_in().shows() == "warning"
    run_for(4m + 30s, [quick])
    scene(quick, bo)
  })
}

test "a warning is withdrawn when the line empties, and the next one is a full one" {
  with_warning_nearly_over((quick, bo) => {
    if each(true, false) {
      _ = bo.leave()
    } else {
      expect install("pc", :ordinary).check_in().is_calling(bo)
    }

    wait(40s)
    expect quick.check_in().shows() == "session"
    _ = join(:short_stay)
    for _ in 0..2 { expect quick.check_in().seconds_left() == 300 }
  })
}

test "a warning that isn't on the screen doesn't count" {
  with_warning_nearly_over((quick, _) => {
    for _ in 0..12 {
      wait(40s)
      expect quick.check_in(shows_warning: false).seconds_left() == 300
    }
  })
}

test "neither an outage nor a reset clock uses up a warning" {
  with_warning_nearly_over((quick, _) => {
    power_loss()
    move_clock(each(10m, -10m))
    start([])
    expect quick.check_in().shows() == "warning"
    run_for(30s, [quick])
    expect quick.check_in().shows() == "calling"
  })
}

test "when one of two warnings is no longer needed, the later one is withdrawn" {
  with_server(() => {
    (a, b) = (install("a", :short_stay), install("b", :short_stay))
    _ = (a.seat(:short_stay), b.seat(:short_stay))
    run_for(16m, [a, b])
    (cy, _) = (join(:short_stay), join(:short_stay))
    for machine in [a, b] {
      for _ in 0..2 { expect machine.check_in().shows() == "warning" }
      wait(1s)
    }

    // The machines now take turns, so whichever is asking has had more of its warning counted.
    _ = cy.leave()
    for _ in 0..3 {
      expect a.check_in().shows() == "warning"
      wait(5s)
      expect b.check_in().shows() == "session"
      wait(5s)
    }
  })
}

test "a machine that repeats an idempotency key is told what to show now, and no reply is kept" {
  with_server(() => {
    pc = install("pc", :ordinary)
    retrying = ["check-in", "start", "finish"].map(key => Terminal {
      client: pc.client.with_header("idempotency-key", key),
    })

    ann = pc.seat(:ordinary)
    rows = stored_rows().size
    expect retrying[0].check_in().shows() == "session"
      and retrying[1].type_pin(ann.pin).status() == 200
    expect retrying[2].log_out(ann).text_at("show") == "free"

    pause("pc")
    expect retrying[0].check_in().shows() == "paused"
      and retrying[1].type_pin(ann.pin).status() == 409
    expect retrying[2].log_out(ann).text_at("show") == "paused"
    expect stored_rows().size == rows
  })
}

test "a warning doesn't start again on a machine that's just as scarce" {
  with_server(() => {
    (desk, scan) = (install("desk", :accessible), install("scan", :scanner))
    _ = desk.seat(:short_stay)
    run_for(9m, [desk])
    _ = scan.seat(:short_stay)
    run_for(6m, [desk, scan])

    // The scanner reaches its last five minutes when the desk's warning has one to go.
    cy = join(:ordinary)
    run_for(6m, [desk, scan])
    expect desk.check_in().is_calling(cy) and scan.check_in().shows() == "session"
  })
}

test "a machine that never shows its warning doesn't keep a patron from the others" {
  with_server(() => {
    (stuck, sound) = (install("stuck", :short_stay), install("sound", each(:short_stay, :scanner)))
    (ann, _) = (stuck.seat(:short_stay), sound.seat(:short_stay))
    run_for(16m, [stuck, sound])
    cy = join(:short_stay)
    for _ in 0..=8m / 30s {
      expect stuck.check_in(shows_warning: false).shows() == "warning"
      if sound.check_in().is_calling(cy) { break }
      wait(30s)
    }

    expect sound.check_in().is_calling(cy)
    expect stuck.check_in().shows() == "session" and ann.status() == "seated"
  })
}

test "a patron who was called to a machine that goes silent is called to another" {
  with_server(() => {
    (a, b) = (install("a", :ordinary), install("b", :ordinary))
    ann = join(:ordinary)
    expect a.check_in().is_calling(ann)
    run_for(110s, [b], interval: 10s)
    expect ann.status() == "called" and ann.ticket().text_at("status.machine") == "a"

    wait(11s)
    expect b.check_in().is_calling(ann) and ann.time_to_arrive() == 5m
    expect b.type_pin(ann.pin).int_at("guaranteed_seconds_left") == 3600
    expect a.check_in().shows() == "free" and missed_calls() == [0, 0]
  })
}

test "a machine that's back within two minutes keeps its call" {
  with_server(() => {
    (a, b) = (install("a", :ordinary), install("b", :ordinary))
    ann = join(:ordinary)
    expect a.check_in().is_calling(ann)
    run_for(110s, [b], interval: 10s)
    expect a.check_in().is_calling(ann) and ann.time_to_arrive() == 5m
    run_for(1m, [a, b], interval: 10s)
    expect a.check_in().is_calling(ann) and b.check_in().shows() == "free"
  })
}

test "a patron whose call is taken back is at the front, and the same machine may call them again" {
  with_server(() => {
    (scan, a) = (install("s", :scanner), install("a", :ordinary))
    (_, bo) = (scan.seat(:scanner), join(:ordinary))
    expect a.check_in().is_calling(bo)
    cy = join(:scanner)
    run_for(150s, [scan], interval: 10s)
    expect [bo.position(), cy.position()] == [1, 2]
    expect librarian().get("/line").json_at("line.0.is_displaced") == "true"

    refused = a.type_pin(bo.pin)
    expect refused.status() == 409 and refused.text_at("error") == "not_calling"
    expect a.check_in().is_calling(bo) and bo.time_to_arrive() == 5m
  })
}

test "a patron whose second machine goes silent too still has exactly their unused minutes" {
  with_server(() => {
    (a, b, c) = (install("a", :ordinary), install("b", :ordinary), install("c", :ordinary))
    skip_to(10h)
    ann = a.seat(:ordinary)
    run_until(10h + 20m, [a])
    unused = ann.unused()
    expect rounded(unused) == 40m

    pause("a")
    expect b.check_in().is_calling(ann)
    run_for(150s, [a, c], interval: 10s)
    expect c.check_in().is_calling(ann) and c.type_pin(ann.pin).text_at("show") == "session"
    expect ann.unused() == unused
  })
}

test "a patron who has sat down keeps their seat and their minutes while their machine is silent" {
  with_server(() => {
    (a, b) = (install("a", :ordinary), install("b", :ordinary))
    skip_to(10h)
    ann = a.seat(:ordinary)
    run_until(10h + 20m, [a])
    unused = ann.unused()
    expect rounded(unused) == 40m

    run_for(10m, [b], interval: 10s)
    expect ann.status() == "seated" and ann.ticket().text_at("status.machine") == "a"
    expect a.check_in().shows() == "session" and ann.unused() == unused
  })
}

test "an outage counts as silence, whichever machine is the first to check in after it" {
  with_server(() => {
    (a, b) = (install("a", :ordinary), install("b", :ordinary))
    ann = join(:ordinary)
    run_for(4m, [a])
    power_loss()
    move_clock(121s)
    start([])

    (first, second) = if each(true, false) { (a, b) } else { (b, a) }
    expect first.check_in().is_calling(ann) and ann.time_to_arrive() == 5m
    expect second.check_in().shows() == "free"
  })
}

test "a machine that only resends a log-out is out of touch, and keeps nobody from a free one" {
  with_server(() => {
    (a, s) = (install("a", :ordinary), install("s", :scanner))
    skip_to(10h)
    ann = a.seat(:ordinary)
    run_until(10h + 5m, [a, s])
    expect a.log_out(ann).status() == 200
    wait(5s)
    bo = join(:ordinary)
    for round in 1..=7 {
      run_until(10h + 5m + 10s * round, [s])
      expect a.log_out(ann).status() == 200
    }

    expect bo.ticket().text_at("status.machine") == "s" and working_machines(:ordinary) == 1
    expect librarian().get("/machines").json_at("machines.0.is_in_touch") == "false"
  })
}

test "a machine that only resends a start uses no minutes, and keeps nobody from extra time" {
  with_server(() => {
    (a, b) = (install("a", :short_stay), install("b", :short_stay))
    skip_to(10h)
    ann = a.seat(:short_stay)
    skip_to(10h + 2s)
    _ = b.seat(:short_stay)
    for round in 1..=91 {
      // The extra 100 ms is for the time that sitting down took.
      wait(10h + 10s * round + 100ms - clock())
      expect a.type_pin(ann.pin).status() == 200
      if round == 6 { _ = join(:short_stay) }
      wait(2s)
      _ = b.check_in()
      if round == 60 { expect b.check_in().shows() == "warning" }
    }

    answer = b.check_in()
    expect answer.shows() == "calling" and answer.number() == 3
    expect ann.status() == "seated" and ann.unused() == 900s
  })
}

test "a call is taken back once its machine's silences add up to over two minutes" {
  with_server(() => {
    (a, b) = (install("a", :ordinary), install("b", :ordinary))
    skip_to(10h)
    ann = join(:ordinary)
    expect a.check_in().is_calling(ann)
    run_until(10h + 90s, [b])
    wait(100ms)
    expect a.check_in().is_calling(ann)
    if each(false, true) {
      power_loss()
      start([])
    }

    run_until(10h + 150s, [b])
    expect ann.ticket().text_at("status.machine") == "a"
    run_until(10h + 160s, [b])
    expect ann.ticket().text_at("status.machine") == "b" and ann.time_to_arrive() == 300s
    run_until(10h + 3m, [b])
    expect a.check_in().shows() == "free"
      and ann.unused() == 60m
      and are_set_aside() == [false, false]
  })
}

test "a machine that keeps rebooting is set aside, and its patron gets a sound one" {
  with_server(() => {
    (a, b) = (install("a", :ordinary), install("b", :ordinary))
    skip_to(10h)
    _ = b.seat(:ordinary)
    run_until(11h + 10m, [b])
    bo = join(:ordinary)
    for called_at in [11h + 10m, 11h + 14m] {
      run_until(called_at, [b])
      expect a.check_in().is_calling(bo) and b.check_in().shows() == "session"
      run_until(called_at + 2m, [b])
      expect bo.status() == "called" and are_set_aside() == [false, false]
      run_until(called_at + 2m + 10s, [b])
      expect bo.position() == 1 and b.check_in().shows() == "warning"
    }

    expect are_set_aside() == [true, false] and missed_calls() == [0, 0]
    power_loss()
    start([])
    run_until(11h + 18m, [b])
    expect a.check_in().shows() == "free" and are_set_aside() == [true, false]
    expect bo.position() == 1 and working_machines(:ordinary) == 1

    // A third warning would have to start from five minutes.
    run_until(11h + 21m + 20s, [b])
    expect bo.ticket().text_at("status.machine") == "b" and bo.unused() == 60m
  })
}

test "a silent machine's call still takes its PIN until some machine checks in" {
  with_server(() => {
    a = install("a", :ordinary)
    skip_to(10h)
    ann = join(:ordinary)
    expect a.check_in().is_calling(ann)
    skip_to(10h + 4m)
    expect a.type_pin(ann.pin).int_at("guaranteed_seconds_left") == 3600
  })
}

// The only machine called a patron at 10:00, lost that call, and has just called again at 10:03.
fn with_one_call_lost(scene: fn(Terminal, Patron)) {
  with_server(() => {
    a = install("a", :ordinary)
    ann = join(:ordinary)
    for called_at in [10h, 10h + 3m] {
      skip_to(called_at)
      expect a.check_in().is_calling(ann)
    }

    scene(a, ann)
  })
}

test "a silent machine's call doesn't count against it if a pause takes the call back first" {
  with_one_call_lost((a, ann) => {
    skip_to(10h + 6m)
    checks_in_first = each(false, true)
    if checks_in_first { _ = a.check_in() }
    pause("a")
    expect a.check_in().shows() == "paused" and are_set_aside() == [checks_in_first]
    expect ann.position() == 1 and ann.unused() == 3600s
  })
}

test "a missed call between two lost ones doesn't keep a machine from being set aside" {
  with_one_call_lost((a, ann) => {
    bo = join(:ordinary)
    while ann.status() == "called" { run_until(clock() + 1ms, [a]) }
    expect ann.ticket().text_at("status.reason") == "missed_call" and bo.status() == "called"
    wait(3m)
    expect a.check_in().shows() == "free" and are_set_aside() == [true] and missed_calls() == [1]
  })
}

test "a session between two lost calls keeps a machine from being set aside" {
  with_one_call_lost((a, ann) => {
    bo = join(:ordinary)
    expect a.type_pin(ann.pin).status() == 200 and a.log_out(ann).status() == 200
    expect a.check_in().is_calling(bo)
    wait(3m)
    expect a.check_in().is_calling(bo) and are_set_aside() == [false] and missed_calls() == [0]
  })
}

// The only machine called a patron at 10:00 and at 10:03, and has just checked in again at 10:06.
fn with_machine_set_aside(scene: fn(Terminal, Patron)) {
  with_server(() => {
    a = install("a", :ordinary)
    ann = join(:ordinary)
    for called_at in [10h, 10h + 3m] {
      skip_to(called_at)
      expect a.check_in().is_calling(ann)
      power_loss()
      start([])
    }

    skip_to(10h + 6m)
    expect a.check_in().shows() == "free" and are_set_aside() == [true]
    scene(a, ann)
  })
}

test "a machine that's set aside is trusted again after ten steady minutes" {
  with_machine_set_aside((a, ann) => {
    run_until(10h + 10m, [a])
    power_loss()
    start([])
    has_gap = each(false, true)
    if has_gap { skip_to(10h + 11m) }
    back_at = if has_gap { 10h + 21m + 10s } else { 10h + 16m }
    run_until(back_at - 10s, [a])
    expect a.check_in().shows() == "free"
      and are_set_aside() == [true]
      and working_machines(:ordinary) == 0

    // The extra 100 ms is for the time that the first check-in took.
    wait(back_at + 100ms - clock())
    expect a.check_in().is_calling(ann)
      and are_set_aside() == [false]
      and working_machines(:ordinary) == 1
  })
}

test "a machine that's set aside is trusted again when it's resumed, and not when it's paused" {
  with_machine_set_aside((a, ann) => {
    run_until(10h + 8m, [a])
    if each(false, true) {
      pause("a")
      expect a.check_in().shows() == "paused" and are_set_aside() == [true]
    }

    wait(5s)
    resume("a")
    expect are_set_aside() == [false] and ann.position() == 1
    run_until(10h + 8m + 10s, [a])
    expect ann.status() == "called"
  })
}

test "a machine's ten steady minutes run while it's paused or the library is closed" {
  with_machine_set_aside((a, ann) => {
    run_until(10h + 7m, [a])
    shown = each("paused", "closed")
    if shown == "paused" { pause("a") } else { announce([closure(10h + 10m, 10h + 30m)]) }
    run_until(10h + 15m + 50s, [a])
    expect are_set_aside() == [true]
    run_until(10h + 16m + 10s, [a])
    expect are_set_aside() == [false] and a.check_in().shows() == shown and ann.position() == 1
  })
}
