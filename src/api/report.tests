// The report of waits.
import server/scenarios { becomes_true, kill, move_clock, start, stored_rows, wait }
import ../kinds { Kind }
import ../waits { Summary }
import ./scenes {
  Terminal, install, join, librarian, longest_wait, morning, pause, reported, rounded, run_until,
  skip_to, with_closure, with_server,
}

with scenarios

test "librarians see waits by equipment, and a day later they're deleted" {
  with_server(() => {
    scan = install("scan", :scanner)
    (ann, _) = (join(:scanner), join(:ordinary))
    wait(2m)
    expect scan.check_in().is_calling(ann)
    expect Kind.all.map(needs => reported<Summary>(needs, "waiting_now").count) == [0, 1, 0, 0, 0]
    expect librarian().get("/waits").int_at("waits.size") == 5
    expect rounded(longest_wait(:scanner, "called_in_last_day")) == 120s

    expect stored_rows("waits").size == 1
    move_clock(25h)
    expect becomes_true(10s, () => stored_rows("waits").is_empty())
  })
}

// The only machine is a scanner, where a patron sat down at 15:50. Three more joined at 15:51, of
// whom one gave up at 16:01 and one was removed at 16:11. It's now 16:40.
fn with_one_left_waiting(scene: fn(Terminal)) {
  with_closure(() => {
    s = install("s", :scanner)
    skip_to(15h + 50m)
    _ = s.seat(:scanner)
    run_until(15h + 51m, [s])
    (bo, cy, _) = (join(:scanner), join(:scanner), join(:scanner))
    run_until(16h + 1m, [s])
    for _ in 0..2 { expect bo.leave().status() == 204 }
    run_until(16h + 11m, [s])
    expect librarian().delete("/line/{cy.number}").status() == 204
    run_until(16h + 40m, [s])
    scene(s)
  })
}

// The count, and the average and longest to the nearest second, for patrons who need a scanner.
fn never_called() -> (Int, Duration?, Duration?) {
  summary = reported<Summary>(:scanner, "never_called_in_last_day")
  (summary.count, summary.average_seconds.map(rounded), summary.longest_seconds.map(rounded))
}

test "the report has those who gave up, were removed or met last call, for a day" {
  with_one_left_waiting(s => {
    run_until(16h + 46m, [s])
    expect never_called() == (3, some(1680s), some(3240s))
    kill()
    start([])
    expect never_called() == (3, some(1680s), some(3240s))
    expect reported<Int>(:scanner, "called_in_last_day.count") == 1

    skip_to(24h + 16h + 12m)
    expect never_called() == (1, some(3240s), some(3240s))
    skip_to(24h + 16h + 46m)
    expect never_called() == (0, none, none)
  })
}

test "a wait that the service ends late is timed only until closing" {
  with_one_left_waiting(s => {
    kill()
    skip_to(morning + 5m)
    start([])
    _ = s.check_in()
    expect never_called() == (3, some(1980s), some(4140s))
  })
}

test "a displaced patron's wait that ends with no call isn't reported" {
  with_server(() => {
    a = install("a", :ordinary)
    skip_to(10h)
    ann = join(:ordinary)
    skip_to(10h + 1m)
    expect a.check_in().is_calling(ann) and a.type_pin(ann.pin).status() == 200
    run_until(10h + 5m, [a])
    pause("a")
    skip_to(10h + 20m)
    expect ann.leave().status() == 204

    counts = ["called_in_last_day", "never_called_in_last_day", "waiting_now"].map(
      summary => reported<Int>(:ordinary, "{summary}.count")
    )
    expect counts == [1, 0, 0] and rounded(longest_wait(:ordinary, "called_in_last_day")) == 60s
  })
}
