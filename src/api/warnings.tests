// Extra time, and the warnings that end it for the line.
import server/scenarios { move_clock, power_loss, start, wait }
import ./scenes { Patron, Terminal, install, join, run_for, with_server }

with scenarios

test "a session extends while nobody waiting can use its machine" {
  with_server(() => {
    (quick, _) = (install("quick", :short_stay), install("scan", :scanner))
    ann = quick.seat(:short_stay)
    _ = (join(:ordinary), join(:scanner))
    run_for(25m, [quick])
    expect ann.status() == "seated" and ann.unused() == 0s
  })
}

test "with a line, the warning fills the last five guaranteed minutes" {
  with_server(() => {
    quick = install("quick", :short_stay)
    ann = quick.seat(:short_stay)
    bo = join(:short_stay)
    run_for(9m + 30s, [quick])
    expect quick.check_in().shows() == "session"
    run_for(30s, [quick])
    expect quick.check_in().seconds_left() == 300
    run_for(4m + 30s, [quick])
    expect quick.check_in().shows() == "warning"
    run_for(30s, [quick])
    expect quick.check_in().is_calling(bo) and ann.ticket().text_at("status.reason") == "time_up"
  })
}

test "the patron who has had the most extra time is warned, and nobody else" {
  with_server(() => {
    (a, b) = (install("a", :short_stay), install("b", :short_stay))
    _ = b.seat(:short_stay)
    wait(5s)
    _ = a.seat(:short_stay)
    run_for(20m, [a, b])
    wait(20s)
    _ = join(:short_stay)
    expect [a.check_in().shows(), b.check_in().shows(), a.check_in().shows()]
      == ["session", "warning", "session"]
  })
}

// Ann is in extra time, and has had all but half a minute of a warning because Bo is waiting.
fn with_warning_nearly_over(scene: fn(Terminal, Patron)) {
  with_server(() => {
    quick = install("quick", :short_stay)
    _ = quick.seat(:short_stay)
    run_for(16m, [quick])
    bo = join(:short_stay)
    expect quick.check_in().shows() == "warning"
    run_for(4m + 30s, [quick])
    scene(quick, bo)
  })
}

test "a warning is withdrawn when the line empties, and the next one is a full one" {
  with_warning_nearly_over((quick, bo) => {
    if each(true, false) {
      _ = bo.leave()
    } else {
      expect install("pc", :ordinary).check_in().is_calling(bo)
    }

    wait(40s)
    expect quick.check_in().shows() == "session"
    _ = join(:short_stay)
    for _ in 0..2 { expect quick.check_in().seconds_left() == 300 }
  })
}

test "a warning that isn't on the screen doesn't count" {
  with_warning_nearly_over((quick, _) => {
    for _ in 0..12 {
      wait(40s)
      expect quick.check_in(shows_warning: false).seconds_left() == 300
    }
  })
}

test "neither an outage nor a reset clock uses up a warning" {
  with_warning_nearly_over((quick, _) => {
    power_loss()
    move_clock(each(10m, -10m))
    start([])
    expect quick.check_in().shows() == "warning"
    run_for(30s, [quick])
    expect quick.check_in().shows() == "calling"
  })
}

test "when one of two warnings is no longer needed, the later one is withdrawn" {
  with_server(() => {
    (a, b) = (install("a", :short_stay), install("b", :short_stay))
    _ = (a.seat(:short_stay), b.seat(:short_stay))
    run_for(16m, [a, b])
    (cy, _) = (join(:short_stay), join(:short_stay))
    for machine in [a, b] {
      for _ in 0..2 { expect machine.check_in().shows() == "warning" }
      wait(1s)
    }

    // The machines now take turns, so whichever is asking has had more of its warning counted.
    _ = cy.leave()
    for _ in 0..3 {
      expect a.check_in().shows() == "warning"
      wait(5s)
      expect b.check_in().shows() == "session"
      wait(5s)
    }
  })
}

test "a warning doesn't start again on a machine that's just as scarce" {
  with_server(() => {
    (desk, scan) = (install("desk", :accessible), install("scan", :scanner))
    _ = desk.seat(:short_stay)
    run_for(9m, [desk])
    _ = scan.seat(:short_stay)
    run_for(6m, [desk, scan])

    // The scanner reaches its last five minutes when the desk's warning has one to go.
    cy = join(:ordinary)
    run_for(6m, [desk, scan])
    expect desk.check_in().is_calling(cy) and scan.check_in().shows() == "session"
  })
}

test "a machine that never shows its warning doesn't keep a patron from the others" {
  with_server(() => {
    (stuck, sound) = (install("stuck", :short_stay), install("sound", each(:short_stay, :scanner)))
    (ann, _) = (stuck.seat(:short_stay), sound.seat(:short_stay))
    run_for(16m, [stuck, sound])
    cy = join(:short_stay)
    for _ in 0..=8m / 30s {
      expect stuck.check_in(shows_warning: false).shows() == "warning"
      if sound.check_in().is_calling(cy) { break }
      wait(30s)
    }

    expect sound.check_in().is_calling(cy)
    expect stuck.check_in().shows() == "session" and ann.status() == "seated"
  })
}
