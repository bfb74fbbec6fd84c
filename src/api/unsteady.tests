// Machines that go silent: their calls are lost, and they're set aside.
import server/scenarios { move_clock, power_loss, start, wait }
import ./scenes {
  Patron, Terminal, announce, are_set_aside, clock, closure, install, join, librarian, missed_calls,
  pause, resume, rounded, run_for, run_until, skip_to, with_server, working_machines,
}

with scenarios

test "a patron who was called to a machine that goes silent is called to another" {
  with_server(() => {
    (a, b) = (install("a", :ordinary), install("b", :ordinary))
    ann = join(:ordinary)
    expect a.check_in().is_calling(ann)
    run_for(110s, [b], interval: 10s)
    expect ann.status() == "called" and ann.ticket().text_at("status.machine") == "a"

    wait(11s)
    expect b.check_in().is_calling(ann) and ann.time_to_arrive() == 5m
    expect b.type_pin(ann.pin).int_at("guaranteed_seconds_left") == 3600
    expect a.check_in().shows() == "free" and missed_calls() == [0, 0]
  })
}

test "a machine that's back within two minutes keeps its call" {
  with_server(() => {
    (a, b) = (install("a", :ordinary), install("b", :ordinary))
    ann = join(:ordinary)
    expect a.check_in().is_calling(ann)
    run_for(110s, [b], interval: 10s)
    expect a.check_in().is_calling(ann) and ann.time_to_arrive() == 5m
    run_for(1m, [a, b], interval: 10s)
    expect a.check_in().is_calling(ann) and b.check_in().shows() == "free"
  })
}

test "a call is taken back once its machine's silences add up to over two minutes" {
  with_server(() => {
    (a, b) = (install("a", :ordinary), install("b", :ordinary))
    skip_to(10h)
    ann = join(:ordinary)
    expect a.check_in().is_calling(ann)
    run_until(10h + 90s, [b])
    wait(100ms)
    expect a.check_in().is_calling(ann)
    if each(false, true) {
      power_loss()
      start([])
    }

    run_until(10h + 150s, [b])
    expect ann.ticket().text_at("status.machine") == "a"
    run_until(10h + 160s, [b])
    expect ann.ticket().text_at("status.machine") == "b" and ann.time_to_arrive() == 300s
    run_until(10h + 3m, [b])
    expect a.check_in().shows() == "free"
      and ann.unused() == 60m
      and are_set_aside() == [false, false]
  })
}

test "a silent machine's call still takes its PIN until some machine checks in" {
  with_server(() => {
    a = install("a", :ordinary)
    skip_to(10h)
    ann = join(:ordinary)
    expect a.check_in().is_calling(ann)
    skip_to(10h + 4m)
    expect a.type_pin(ann.pin).int_at("guaranteed_seconds_left") == 3600
  })
}

test "a patron whose call is taken back is at the front, and the same machine may call them again" {
  with_server(() => {
    (scan, a) = (install("s", :scanner), install("a", :ordinary))
    (_, bo) = (scan.seat(:scanner), join(:ordinary))
    expect a.check_in().is_calling(bo)
    cy = join(:scanner)
    run_for(150s, [scan], interval: 10s)
    expect [bo.position(), cy.position()] == [1, 2]
    expect librarian().get("/line").json_at("line.0.is_displaced") == "true"

    refused = a.type_pin(bo.pin)
    expect refused.status() == 409 and refused.text_at("error") == "not_calling"
    expect a.check_in().is_calling(bo) and bo.time_to_arrive() == 5m
  })
}

test "a patron whose second machine goes silent too still has exactly their unused minutes" {
  with_server(() => {
    (a, b, c) = (install("a", :ordinary), install("b", :ordinary), install("c", :ordinary))
    skip_to(10h)
    ann = a.seat(:ordinary)
    run_until(10h + 20m, [a])
    unused = ann.unused()
    expect rounded(unused) == 40m

    pause("a")
    expect b.check_in().is_calling(ann)
    run_for(150s, [a, c], interval: 10s)
    expect c.check_in().is_calling(ann) and c.type_pin(ann.pin).text_at("show") == "session"
    expect ann.unused() == unused
  })
}

test "a patron who has sat down keeps their seat and their minutes while their machine is silent" {
  with_server(() => {
    (a, b) = (install("a", :ordinary), install("b", :ordinary))
    skip_to(10h)
    ann = a.seat(:ordinary)
    run_until(10h + 20m, [a])
    unused = ann.unused()
    expect rounded(unused) == 40m

    run_for(10m, [b], interval: 10s)
    expect ann.status() == "seated" and ann.ticket().text_at("status.machine") == "a"
    expect a.check_in().shows() == "session" and ann.unused() == unused
  })
}

test "an outage counts as silence, whichever machine is the first to check in after it" {
  with_server(() => {
    (a, b) = (install("a", :ordinary), install("b", :ordinary))
    ann = join(:ordinary)
    run_for(4m, [a])
    power_loss()
    move_clock(121s)
    start([])

    (first, second) = if each(true, false) { (a, b) } else { (b, a) }
    expect first.check_in().is_calling(ann) and ann.time_to_arrive() == 5m
    expect second.check_in().shows() == "free"
  })
}

test "a machine that only resends a log-out is out of touch, and keeps nobody from a free one" {
  with_server(() => {
    (a, s) = (install("a", :ordinary), install("s", :scanner))
    skip_to(10h)
    ann = a.seat(:ordinary)
    run_until(10h + 5m, [a, s])
    expect a.log_out(ann).status() == 200
    wait(5s)
    bo = join(:ordinary)
    for round in 1..=7 {
      run_until(10h + 5m + 10s * round, [s])
      expect a.log_out(ann).status() == 200
    }

    expect bo.ticket().text_at("status.machine") == "s" and working_machines(:ordinary) == 1
    expect librarian().get("/machines").json_at("machines.0.is_in_touch") == "false"
  })
}

test "a machine that only resends a start uses no minutes, and keeps nobody from extra time" {
  with_server(() => {
    (a, b) = (install("a", :short_stay), install("b", :short_stay))
    skip_to(10h)
    ann = a.seat(:short_stay)
    skip_to(10h + 2s)
    _ = b.seat(:short_stay)
    for round in 1..=91 {
      // The extra 100 ms is for the time that sitting down took.
      wait(10h + 10s * round + 100ms - clock())
      expect a.type_pin(ann.pin).status() == 200
      if round == 6 { _ = join(:short_stay) }
      wait(2s)
      _ = b.check_in()
      if round == 60 { expect b.check_in().shows() == "warning" }
    }

    answer = b.check_in()
    expect answer.shows() == "calling" and answer.number() == 3
    expect ann.status() == "seated" and ann.unused() == 900s
  })
}

test "a machine that keeps rebooting is set aside, and its patron gets a sound one" {
  with_server(() => {
    (a, b) = (install("a", :ordinary), install("b", :ordinary))
    skip_to(10h)
    _ = b.seat(:ordinary)
    run_until(11h + 10m, [b])
    bo = join(:ordinary)
    for called_at in [11h + 10m, 11h + 14m] {
      run_until(called_at, [b])
      expect a.check_in().is_calling(bo) and b.check_in().shows() == "session"
      run_until(called_at + 2m, [b])
      expect bo.status() == "called" and are_set_aside() == [false, false]
      run_until(called_at + 2m + 10s, [b])
      expect bo.position() == 1 and b.check_in().shows() == "warning"
    }

    expect are_set_aside() == [true, false] and missed_calls() == [0, 0]
    power_loss()
    start([])
    run_until(11h + 18m, [b])
    expect a.check_in().shows() == "free" and are_set_aside() == [true, false]
    expect bo.position() == 1 and working_machines(:ordinary) == 1

    // A third warning would have to start from five minutes.
    run_until(11h + 21m + 20s, [b])
    expect bo.ticket().text_at("status.machine") == "b" and bo.unused() == 60m
  })
}

// The only machine called a patron at 10:00, lost that call, and has just called again at 10:03.
fn with_one_call_lost(scene: fn(Terminal, Patron)) {
  with_server(() => {
    a = install("a", :ordinary)
    ann = join(:ordinary)
    for called_at in [10h, 10h + 3m] {
      skip_to(called_at)
      expect a.check_in().is_calling(ann)
    }

    scene(a, ann)
  })
}

test "a silent machine's call doesn't count against it if a pause takes the call back first" {
  with_one_call_lost((a, ann) => {
    skip_to(10h + 6m)
    checks_in_first = each(false, true)
    if checks_in_first { _ = a.check_in() }
    pause("a")
    expect a.check_in().shows() == "paused" and are_set_aside() == [checks_in_first]
    expect ann.position() == 1 and ann.unused() == 3600s
  })
}

test "a missed call between two lost ones doesn't keep a machine from being set aside" {
  with_one_call_lost((a, ann) => {
    bo = join(:ordinary)
    while ann.status() == "called" { run_until(clock() + 1ms, [a]) }
    expect ann.ticket().text_at("status.reason") == "missed_call" and bo.status() == "called"
    wait(3m)
    expect a.check_in().shows() == "free" and are_set_aside() == [true] and missed_calls() == [1]
  })
}

test "a session between two lost calls keeps a machine from being set aside" {
  with_one_call_lost((a, ann) => {
    bo = join(:ordinary)
    expect a.type_pin(ann.pin).status() == 200 and a.log_out(ann).status() == 200
    expect a.check_in().is_calling(bo)
    wait(3m)
    expect a.check_in().is_calling(bo) and are_set_aside() == [false] and missed_calls() == [0]
  })
}

// The only machine called a patron at 10:00 and at 10:03, and has just checked in again at 10:06.
fn with_machine_set_aside(scene: fn(Terminal, Patron)) {
  with_server(() => {
    a = install("a", :ordinary)
    ann = join(:ordinary)
    for called_at in [10h, 10h + 3m] {
      skip_to(called_at)
      expect a.check_in().is_calling(ann)
      power_loss()
      start([])
    }

    skip_to(10h + 6m)
    expect a.check_in().shows() == "free" and are_set_aside() == [true]
    scene(a, ann)
  })
}

test "a machine that's set aside is trusted again after ten steady minutes" {
  with_machine_set_aside((a, ann) => {
    run_until(10h + 10m, [a])
    power_loss()
    start([])
    has_gap = each(false, true)
    if has_gap { skip_to(10h + 11m) }
    back_at = if has_gap { 10h + 21m + 10s } else { 10h + 16m }
    run_until(back_at - 10s, [a])
    expect a.check_in().shows() == "free"
      and are_set_aside() == [true]
      and working_machines(:ordinary) == 0

    // The extra 100 ms is for the time that the first check-in took.
    wait(back_at + 100ms - clock())
    expect a.check_in().is_calling(ann)
      and are_set_aside() == [false]
      and working_machines(:ordinary) == 1
  })
}

test "a machine that's set aside is trusted again when it's resumed, and not when it's paused" {
  with_machine_set_aside((a, ann) => {
    run_until(10h + 8m, [a])
    if each(false, true) {
      pause("a")
      expect a.check_in().shows() == "paused" and are_set_aside() == [true]
    }

    wait(5s)
    resume("a")
    expect are_set_aside() == [false] and ann.position() == 1
    run_until(10h + 8m + 10s, [a])
    expect ann.status() == "called"
  })
}

test "a machine's ten steady minutes run while it's paused or the library is closed" {
  with_machine_set_aside((a, ann) => {
    run_until(10h + 7m, [a])
    shown = each("paused", "closed")
    if shown == "paused" { pause("a") } else { announce([closure(10h + 10m, 10h + 30m)]) }
    run_until(10h + 15m + 50s, [a])
    expect are_set_aside() == [true]
    run_until(10h + 16m + 10s, [a])
    expect are_set_aside() == [false] and a.check_in().shows() == shown and ann.position() == 1
  })
}
