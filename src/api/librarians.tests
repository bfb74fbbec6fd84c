import tasks
import server/scenarios { anonymous, becomes_true, kill, move_clock, start, stored_rows, wait }
import ./scenes {
  install, join, librarian, missed_calls, pause, resume, rounded, run_for, send_move_up, send_pause,
  send_resume, with_server,
}

with scenarios

test "a machine outlasts a crash, and its name can't be used twice" {
  with_server(() => {
    _ = install("pc-1", :ordinary)
    kill()
    start([])
    again = librarian().post("/machines", `{"name":"pc-1","kind":"scanner"}`)
    expect again.status() == 409 and again.text_at("error") == "name_taken"
  })
}

test "a machine needs a librarian, a plain name and a known kind" {
  with_server(() => {
    expect anonymous().post("/machines", `{"name":"pc-1","kind":"scanner"}`).status() == 401
    expect librarian().post("/machines", `{"name":"PC/1","kind":"scanner"}`).status() == 400
    expect librarian().post("/machines", `{"name":"","kind":"scanner"}`).status() == 400
    expect librarian().post("/machines", `{"name":"pc-1","kind":"fax"}`).status() == 400
  })
}

test "a machine's name has at most 40 letters" {
  with_server(() => {
    (letters, status) = each((40, 201), (41, 400))
    body = json.object().put("name", "a".repeat(letters)).put("kind", "ordinary").finish()
    expect librarian().post("/machines", body).status() == status
  })
}

test "a patron whose machine dies goes to the front with the minutes that they had then" {
  with_server(() => {
    (pc, scan) = (install("pc", :ordinary), install("scan", :scanner))
    (ann, bo) = (join(:scanner), pc.seat(:ordinary))
    run_for(23m, [pc])
    unused = bo.unused()
    expect rounded(unused) == 37m

    wait(8m)  // It takes Bo this long to find a librarian.
    for _ in 0..2 { pause("pc") }
    expect [bo.position(), ann.position()] == [1, 2]
    expect scan.check_in().is_calling(bo) and scan.type_pin(bo.pin).status() == 200
    expect bo.unused() == unused
  })
}

test "a patron whose machine fails in extra time goes to the front, and still gets a full warning" {
  with_server(() => {
    (a, b) = (install("a", :short_stay), install("b", :short_stay))
    ann = a.seat(:short_stay)
    run_for(16m, [a])
    bo = join(:short_stay)
    pause("a")
    expect ann.position() == 1 and ann.unused() == 0s

    expect b.check_in().is_calling(ann) and b.type_pin(ann.pin).status() == 200
    run_for(5m, [b])
    expect ann.status() == "seated"
    run_for(30s, [b])
    expect b.check_in().is_calling(bo)
  })
}

test "a paused machine calls nobody, and nobody waits for it, until it's resumed" {
  with_server(() => {
    (pc, scan) = (install("pc", :ordinary), install("scan", :scanner))
    pause("pc")
    ann = join(:ordinary)
    expect pc.check_in().shows() == "paused" and scan.check_in().is_calling(ann)

    bo = join(:ordinary)
    resume("pc")
    expect pc.check_in().is_calling(bo)
    expect each(send_pause("other"), send_resume("other")).status() == 404
  })
}

test "whatever fails, a patron who sits down as their machine is paused keeps their whole hour" {
  with_server(() => {
    pc = install("pc", :ordinary)
    ann = join(:ordinary)
    expect pc.check_in().is_calling(ann)
    _ = simulate(() => tasks.all(() => pc.type_pin(ann.pin), () => send_pause("pc")))
    pause("pc")
    expect ann.position() == 1 and ann.unused() == 60m
  })
}

test "librarians see what each machine is doing, and which have gone quiet" {
  with_server(() => {
    ann = install("pc", :ordinary).seat(:ordinary)
    listed = librarian().get("/machines")
    expect listed.int_at("machines.0.screen.number") == ann.number
    expect listed.json_at("machines.0.is_in_touch") == "true"
    wait(61s)
    expect librarian().get("/machines").json_at("machines.0.is_in_touch") == "false"
  })
}

test "a run of missed calls is counted, outlasts a restart, and ends when a session starts" {
  with_server(() => {
    pc = install("pc", :ordinary)
    (_, _, cy) = (join(:ordinary), join(:ordinary), join(:ordinary))
    expect missed_calls() == [0]
    run_for(10m, [pc], interval: 10s)
    expect pc.check_in().is_calling(cy) and missed_calls() == [2]

    kill()
    start([])
    expect pc.type_pin("guess").status() == 403 and missed_calls() == [2]
    expect pc.type_pin(cy.pin).status() == 200 and missed_calls() == [0]
  })
}

test "a resume clears a machine's missed calls, but a pause or a ticket given up doesn't" {
  with_server(() => {
    pc = install("pc", :ordinary)
    (_, bo) = (join(:ordinary), join(:ordinary))
    run_for(5m, [pc], interval: 10s)
    expect pc.check_in().is_calling(bo) and bo.leave().status() == 204
    expect pc.check_in().shows() == "free" and missed_calls() == [1]

    if each(true, false) {
      pause("pc")
      expect missed_calls() == [1]
    }

    resume("pc")
    expect missed_calls() == [0]
  })
}

test "removing a machine sends its patron to the front, and revokes its key for good" {
  with_server(() => {
    pc = install("pc", :ordinary)
    (ann, _) = (pc.seat(:ordinary), join(:ordinary))
    expect librarian().delete("/machines/pc").status() == 204
    expect install("pc", :ordinary).check_in().is_calling(ann)
    expect pc.check_in().reply.status() == 401
  })
}

test "librarians see the line without its secrets, and can remove only a patron who is waiting" {
  with_server(() => {
    (ann, bo) = (install("pc", :ordinary).seat(:ordinary), join(:short_stay))
    line = librarian().get("/line")
    expect line.int_at("line.size") == 1 and line.int_at("line.0.number") == bo.number
    expect not line.contains(bo.id) and not line.contains(bo.pin)

    expect librarian().delete("/line/{ann.number}").status() == 404
    expect librarian().delete("/line/{bo.number}").status() == 204
    expect bo.ticket().text_at("status.reason") == "removed"
  })
}

test "librarians see waits by equipment, and a day later they're deleted" {
  with_server(() => {
    scan = install("scan", :scanner)
    (ann, _) = (join(:scanner), join(:ordinary))
    wait(2m)
    expect scan.check_in().is_calling(ann)
    kinds = json.decode<WaitReport>(librarian().get("/waits").body).waits
    expect kinds.map(kind => kind.waiting_now.count) == [0, 1, 0, 0, 0]
    expect kinds[Int(Kind.scanner)].called_in_last_day.longest_seconds.map(rounded) == 120s

    expect stored_rows("waits").size == 1
    move_clock(25h)
    expect becomes_true(10s, () => stored_rows("waits").is_empty())
  })
}

test "neither a patron nor a machine can use a librarian's routes" {
  with_server(() => {
    pc = install("pc", :ordinary)
    routes = [
      ("GET", "/machines"),
      ("DELETE", "/machines/pc"),
      ("POST", "/machines/pc/pause"),
      ("POST", "/machines/pc/resume"),
      ("GET", "/line"),
      ("DELETE", "/line/1"),
      ("POST", "/line/1/move-up"),
      ("GET", "/waits"),
    ]
    for (method, path) in routes {
      expect anonymous().call(method, path, "").status() == 401
      expect pc.client.call(method, path, "").status() == 403
    }
  })
}

test "a patron whose machine fails doesn't lose the equipment that they need to a crowd behind" {
  with_server(() => {
    (pc, scan) = (install("pc", :ordinary), install("scan", :scanner))
    (ann, bo) = (pc.seat(:ordinary), scan.seat(:scanner))
    (spare_scan, spare_desk) = (install("scan-2", :scanner), install("desk", :accessible))
    expect spare_scan.check_in().shows() == "free" and spare_desk.check_in().shows() == "free"

    for name in ["pc", "scan"] { pause(name) }
    for _ in 0..2 { _ = join(:accessible) }
    expect spare_scan.check_in().is_calling(bo) and spare_desk.check_in().is_calling(ann)
  })
}

fn listed_line() -> List<Waiting> { json.decode<Line>(librarian().get("/line").body).line }
fn line_numbers() -> List<Int> { listed_line().map(entry => entry.number) }

fn moved_up_numbers() -> List<Int> {
  listed_line().filter(entry => entry.is_moved_up).map(entry => entry.number)
}

test "a ticket that's moved up is first, even after a restart, and has its usual minutes" {
  with_server(() => {
    a = install("a", :ordinary)
    (ann, bo, cy) = (join(:ordinary), join(:ordinary), join(:ordinary))
    expect send_move_up(3).status() == 204
    if each(false, true) {
      kill()
      start([])
    }

    expect line_numbers() == [3, 1, 2] and moved_up_numbers() == [3]
    expect librarian().get("/line").json_at("line.1.is_moved_up") == "false"
    expect [cy.position(), ann.position(), bo.position()] == [1, 2, 3]
    expect a.check_in().is_calling(cy)
      and a.type_pin(cy.pin).int_at("guaranteed_seconds_left") == 3600
  })
}

test "tickets that are moved up are in order of number, and moving one again changes nothing" {
  with_server(() => {
    _ = install("a", :ordinary)
    for _ in 0..4 { _ = join(:ordinary) }
    expect send_move_up(4).status() == 204 and line_numbers() == [4, 1, 2, 3]
    expect send_move_up(2).status() == 204 and line_numbers() == [2, 4, 1, 3]
    expect send_move_up(3).status() == 204 and line_numbers() == [2, 3, 4, 1]

    before = listed_line()
    expect send_move_up(4).status() == 204 and listed_line() == before
  })
}

test "a ticket that's moved up passes a patron who needs equipment, even for the only scanner" {
  with_server(() => {
    s = install("s", :scanner)
    (_, _, cy) = (join(:ordinary), join(:scanner), join(:short_stay))
    expect line_numbers() == [2, 1, 3]
    expect send_move_up(3).status() == 204 and line_numbers() == [3, 2, 1]
    expect s.check_in().is_calling(cy)
      and s.type_pin(cy.pin).int_at("guaranteed_seconds_left") == 900
  })
}

test "a ticket that's moved up leaves the scanner alone while a plainer machine is free" {
  with_server(() => {
    (a, s) = (install("a", :ordinary), install("s", :scanner))
    expect a.check_in().shows() == "free"
    (ann, bo, cy) = (join(:ordinary), join(:scanner), join(:short_stay))
    expect send_move_up(3).status() == 204
    expect s.check_in().is_calling(bo) and a.check_in().is_calling(cy) and ann.position() == 1
  })
}

test "a ticket is moved up only by a librarian, and only while it's waiting" {
  with_server(() => {
    a = install("a", :ordinary)
    patrons = List.filled_by(4, _ => join(:ordinary))
    expect a.check_in().is_calling(patrons[0]) and patrons[1].leave().status() == 204
    expect anonymous().post("/line/4/move-up", "").status() == 401
    expect a.client.post("/line/4/move-up", "").status() == 403
    for number in [1, 2, 99] { expect send_move_up(number).status() == 404 }
    expect a.type_pin(patrons[0].pin).status() == 200 and send_move_up(1).status() == 404
    expect line_numbers() == [3, 4] and moved_up_numbers().is_empty()
  })
}

test "a ticket that's moved up stays behind a patron whose machine fails, before or after" {
  with_server(() => {
    (_, quick) = (install("a", :ordinary), install("quick", :short_stay))
    (_, _, _) = (join(:ordinary), join(:ordinary), quick.seat(:short_stay))
    pauses_first = each(true, false)
    if pauses_first { pause("quick") }
    expect send_move_up(2).status() == 204
    if not pauses_first { pause("quick") }
    expect line_numbers() == [3, 2, 1] and moved_up_numbers() == [2]
    expect send_move_up(3).status() == 204 and moved_up_numbers() == [3, 2]
    expect install("b", :ordinary).check_in().number() == 3
  })
}

test "a patron whose machine failed can be moved up past the others at the front" {
  with_server(() => {
    for name in ["a", "b"] { _ = install(name, :ordinary).seat(:ordinary) }
    for name in ["a", "b"] { pause(name) }
    expect send_move_up(2).status() == 204 and line_numbers() == [2, 1]
    expect listed_line().all(entry => entry.is_displaced)
  })
}

test "a ticket is no longer moved up once it's been called, even if its machine then fails" {
  with_server(() => {
    (a, b) = (install("a", :ordinary), install("b", :ordinary))
    (_, bo) = (a.seat(:ordinary), join(:ordinary))
    expect send_move_up(2).status() == 204 and b.check_in().is_calling(bo)
    if each(false, true) { expect b.type_pin(bo.pin).status() == 200 }
    for name in ["a", "b"] { pause(name) }
    expect line_numbers() == [1, 2] and moved_up_numbers().is_empty()
  })
}

test "when two tickets are moved up as a machine checks in, one patron is called and no move is lost" {
  with_server(() => {
    a = install("a", :ordinary)
    for _ in 0..4 { _ = join(:ordinary) }
    (moves, screen) = simulate(
      only: [],
      () => tasks.all(() => tasks.map([4, 3], number => send_move_up(number)), () => a.check_in()),
    )
    expect moves.all(reply => reply.status() == 204)
    called = screen.number()
    expect called != 2 and line_numbers() == [3, 4, 1, 2].filter(number => number != called)
  })
}
