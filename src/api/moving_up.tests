// A librarian moves a ticket up the line.
import json { Json }
import tasks
import server/scenarios { anonymous, kill, start, wait }
import ../kinds { Kind }
import ./scenes {
  clock, install, join, librarian, longest_wait, pause, rounded, run_for, send_move_up, skip_to,
  with_closure, with_server,
}

with scenarios

data LineEntry is Json {
  number: Int,
  needs: Kind,
  since: Moment,
  is_displaced: Bool,
  is_moved_up: Bool,
}

fn listed_line() -> List<LineEntry> {
  json.decode<List<LineEntry>>(librarian().get("/line").json_at("line"))
}

fn line_numbers() -> List<Int> { listed_line().map(entry => entry.number) }

fn moved_up_numbers() -> List<Int> {
  listed_line().filter(entry => entry.is_moved_up).map(entry => entry.number)
}

test "a ticket that's moved up is first, even after a restart, and has its usual minutes" {
  with_server(() => {
    a = install("a", :ordinary)
    (ann, bo, cy) = (join(:ordinary), join(:ordinary), join(:ordinary))
    expect send_move_up(3).status() == 204
    if each(false, true) {
      kill()
      start([])
    }

    expect line_numbers() == [3, 1, 2] and moved_up_numbers() == [3]
    expect librarian().get("/line").json_at("line.1.is_moved_up") == "false"
    expect [cy.position(), ann.position(), bo.position()] == [1, 2, 3]
    expect a.check_in().is_calling(cy)
      and a.type_pin(cy.pin).int_at("guaranteed_seconds_left") == 3600
  })
}

test "tickets that are moved up are in order of number, and moving one again changes nothing" {
  with_server(() => {
    _ = install("a", :ordinary)
    for _ in 0..4 { _ = join(:ordinary) }
    expect send_move_up(4).status() == 204 and line_numbers() == [4, 1, 2, 3]
    expect send_move_up(2).status() == 204 and line_numbers() == [2, 4, 1, 3]
    expect send_move_up(3).status() == 204 and line_numbers() == [2, 3, 4, 1]

    before = listed_line()
    expect send_move_up(4).status() == 204 and listed_line() == before
  })
}

test "a ticket is moved up only by a librarian, and only while it's waiting" {
  with_server(() => {
    a = install("a", :ordinary)
    patrons = List.filled_by(4, _ => join(:ordinary))
    expect a.check_in().is_calling(patrons[0]) and patrons[1].leave().status() == 204
    expect anonymous().post("/line/4/move-up", "").status() == 401
    expect a.client.post("/line/4/move-up", "").status() == 403
    for number in [1, 2, 99] { expect send_move_up(number).status() == 404 }
    expect a.type_pin(patrons[0].pin).status() == 200 and send_move_up(1).status() == 404
    expect line_numbers() == [3, 4] and moved_up_numbers().is_empty()
  })
}

test "moving a ticket up doesn't change when its wait began" {
  with_server(() => {
    a = install("a", :ordinary)
    skip_to(10h)
    _ = join(:ordinary)
    skip_to(10h + 5m)
    bo = join(:ordinary)
    since = librarian().get("/line").text_at("line.1.since")
    expect since.starts_with("2027-03-01T10:05:00")

    skip_to(10h + 20m)
    expect send_move_up(2).status() == 204
    expect librarian().get("/line").text_at("line.0.since") == since
    skip_to(10h + 30m)
    expect a.check_in().is_calling(bo)
      and rounded(longest_wait(:ordinary, "called_in_last_day")) == 1500s
  })
}

test "a ticket that's moved up passes a patron who needs equipment, even for the only scanner" {
  with_server(() => {
    s = install("s", :scanner)
    (_, _, cy) = (join(:ordinary), join(:scanner), join(:short_stay))
    expect line_numbers() == [2, 1, 3]
    expect send_move_up(3).status() == 204 and line_numbers() == [3, 2, 1]
    expect s.check_in().is_calling(cy)
      and s.type_pin(cy.pin).int_at("guaranteed_seconds_left") == 900
  })
}

test "a ticket that's moved up leaves the scanner alone while a plainer machine is free" {
  with_server(() => {
    (a, s) = (install("a", :ordinary), install("s", :scanner))
    expect a.check_in().shows() == "free"
    (ann, bo, cy) = (join(:ordinary), join(:scanner), join(:short_stay))
    expect send_move_up(3).status() == 204
    expect s.check_in().is_calling(bo) and a.check_in().is_calling(cy) and ann.position() == 1
  })
}

test "a warning that's under way ends for the patron who has been moved up, and no sooner" {
  with_server(() => {
    scan = install("scan", :scanner)
    ann = scan.seat(:short_stay)
    run_for(16m, [scan])
    (bo, cy) = (join(:scanner), join(:ordinary))
    run_for(3m, [scan])
    expect send_move_up(cy.number).status() == 204
    run_for(2m, [scan])
    expect ann.status() == "seated"
    run_for(30s, [scan])
    expect scan.check_in().is_calling(cy) and bo.position() == 1
  })
}

test "a session is warned for a patron who is left without a machine when another is moved up" {
  with_server(() => {
    (quick, pc) = (install("quick", :short_stay), install("pc", :ordinary))
    _ = quick.seat(:short_stay)
    run_for(16m, [quick, pc])
    (_, cy) = (join(:short_stay), join(:ordinary))
    expect quick.check_in().shows() == "session"
    expect send_move_up(cy.number).status() == 204
    expect quick.check_in().shows() == "warning" and pc.check_in().is_calling(cy)
  })
}

test "a ticket that's moved up stays behind a patron whose machine fails, before or after" {
  with_server(() => {
    (_, quick) = (install("a", :ordinary), install("quick", :short_stay))
    (_, _, _) = (join(:ordinary), join(:ordinary), quick.seat(:short_stay))
    pauses_first = each(true, false)
    if pauses_first { pause("quick") }
    expect send_move_up(2).status() == 204
    if not pauses_first { pause("quick") }
    expect line_numbers() == [3, 2, 1] and moved_up_numbers() == [2]
    expect send_move_up(3).status() == 204 and moved_up_numbers() == [3, 2]
    expect install("b", :ordinary).check_in().number() == 3
  })
}

test "a patron whose machine failed can be moved up past the others at the front" {
  with_server(() => {
    for name in ["a", "b"] { _ = install(name, :ordinary).seat(:ordinary) }
    for name in ["a", "b"] { pause(name) }
    expect send_move_up(2).status() == 204 and line_numbers() == [2, 1]
    expect listed_line().all(entry => entry.is_displaced)
  })
}

test "a ticket is no longer moved up once it's been called, even if its machine then fails" {
  with_server(() => {
    (a, b) = (install("a", :ordinary), install("b", :ordinary))
    (_, bo) = (a.seat(:ordinary), join(:ordinary))
    expect send_move_up(2).status() == 204 and b.check_in().is_calling(bo)
    if each(false, true) { expect b.type_pin(bo.pin).status() == 200 }
    for name in ["a", "b"] { pause(name) }
    expect line_numbers() == [1, 2] and moved_up_numbers().is_empty()
  })
}

test "a ticket that's moved up has its minutes cut at closing, and ends at last call, as usual" {
  with_closure(() => {
    _ = install("a", :ordinary)
    skip_to(16h + 30m)
    (ann, bo) = (join(:ordinary), join(:ordinary))
    skip_to(16h + 40m)
    expect send_move_up(2).status() == 204
    expect bo.position() == 1 and rounded(bo.unused()) == 1200s
    wait(16h + 45m + 15s - clock())
    expect ann.is_closed_out() and bo.is_closed_out() and send_move_up(2).status() == 404
  })
}

test "when two tickets are moved up as a machine checks in, one patron is called and no move is lost" {
  with_server(() => {
    a = install("a", :ordinary)
    for _ in 0..4 { _ = join(:ordinary) }
    (moves, screen) = simulate(
      only: [],
      () => tasks.all(() => tasks.map([4, 3], number => send_move_up(number)), () => a.check_in()),
    )
    expect moves.all(reply => reply.status() == 204)
    called = screen.number()
    expect called != 2 and line_numbers() == [3, 4, 1, 2].filter(number => number != called)
  })
}
