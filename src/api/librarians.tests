// Librarians manage the machines and the line.
import tasks
import server/scenarios { anonymous, kill, start, wait }
import ./scenes {
  install, join, librarian, missed_calls, pause, resume, rounded, run_for, send_pause, send_resume,
  with_server,
}

with scenarios

test "a machine outlasts a crash, and its name can't be used twice" {
  with_server(() => {
    _ = install("pc-1", :ordinary)
    kill()
    start([])
    again = librarian().post("/machines", `{"name":"pc-1","kind":"scanner"}`)
    expect again.status() == 409 and again.text_at("error") == "name_taken"
  })
}

test "a machine needs a librarian, a plain name and a known kind" {
  with_server(() => {
    expect anonymous().post("/machines", `{"name":"pc-1","kind":"scanner"}`).status() == 401
    expect librarian().post("/machines", `{"name":"PC/1","kind":"scanner"}`).status() == 400
    expect librarian().post("/machines", `{"name":"","kind":"scanner"}`).status() == 400
    expect librarian().post("/machines", `{"name":"pc-1","kind":"fax"}`).status() == 400
  })
}

test "a machine's name has at most 40 letters" {
  with_server(() => {
    (letters, status) = each((40, 201), (41, 400))
    body = json.object().put("name", "a".repeat(letters)).put("kind", "ordinary").finish()
    expect librarian().post("/machines", body).status() == status
  })
}

test "a patron whose machine dies goes to the front with the minutes that they had then" {
  with_server(() => {
    (pc, scan) = (install("pc", :ordinary), install("scan", :scanner))
    (ann, bo) = (join(:scanner), pc.seat(:ordinary))
    run_for(23m, [pc])
    unused = bo.unused()
    expect rounded(unused) == 37m

    wait(8m)  // It takes Bo this long to find a librarian.
    for _ in 0..2 { pause("pc") }
    expect [bo.position(), ann.position()] == [1, 2]
    expect scan.check_in().is_calling(bo) and scan.type_pin(bo.pin).status() == 200
    expect bo.unused() == unused
  })
}

test "a patron whose machine fails in extra time goes to the front, and still gets a full warning" {
  with_server(() => {
    (a, b) = (install("a", :short_stay), install("b", :short_stay))
    ann = a.seat(:short_stay)
    run_for(16m, [a])
    bo = join(:short_stay)
    pause("a")
    expect ann.position() == 1 and ann.unused() == 0s

    expect b.check_in().is_calling(ann) and b.type_pin(ann.pin).status() == 200
    run_for(5m, [b])
    expect ann.status() == "seated"
    run_for(30s, [b])
    expect b.check_in().is_calling(bo)
  })
}

test "a patron whose machine fails doesn't lose the equipment that they need to a crowd behind" {
  with_server(() => {
    (pc, scan) = (install("pc", :ordinary), install("scan", :scanner))
    (ann, bo) = (pc.seat(:ordinary), scan.seat(:scanner))
    (spare_scan, spare_desk) = (install("scan-2", :scanner), install("desk", :accessible))
    expect spare_scan.check_in().shows() == "free" and spare_desk.check_in().shows() == "free"

    for name in ["pc", "scan"] { pause(name) }
    for _ in 0..2 { _ = join(:accessible) }
    expect spare_scan.check_in().is_calling(bo) and spare_desk.check_in().is_calling(ann)
  })
}

test "a paused machine calls nobody, and nobody waits for it, until it's resumed" {
  with_server(() => {
    (pc, scan) = (install("pc", :ordinary), install("scan", :scanner))
    pause("pc")
    ann = join(:ordinary)
    expect pc.check_in().shows() == "paused" and scan.check_in().is_calling(ann)

    bo = join(:ordinary)
    resume("pc")
    expect pc.check_in().is_calling(bo)
    expect each(send_pause("other"), send_resume("other")).status() == 404
  })
}

test "whatever fails, a patron who sits down as their machine is paused keeps their whole hour" {
  with_server(() => {
    pc = install("pc", :ordinary)
    ann = join(:ordinary)
    expect pc.check_in().is_calling(ann)
    _ = simulate(() => tasks.all(() => pc.type_pin(ann.pin), () => send_pause("pc")))
    pause("pc")
    expect ann.position() == 1 and ann.unused() == 60m
  })
}

test "librarians see what each machine is doing, and which have gone quiet" {
  with_server(() => {
    ann = install("pc", :ordinary).seat(:ordinary)
    listed = librarian().get("/machines")
    expect listed.int_at("machines.0.screen.number") == ann.number
    expect listed.json_at("machines.0.is_in_touch") == "true"
    wait(61s)
    expect librarian().get("/machines").json_at("machines.0.is_in_touch") == "false"
  })
}

test "a run of missed calls is counted, outlasts a restart, and ends when a session starts" {
  with_server(() => {
    pc = install("pc", :ordinary)
    (_, _, cy) = (join(:ordinary), join(:ordinary), join(:ordinary))
    expect missed_calls() == [0]
    run_for(10m, [pc], interval: 10s)
    expect pc.check_in().is_calling(cy) and missed_calls() == [2]

    kill()
    start([])
    expect pc.type_pin("guess").status() == 403 and missed_calls() == [2]
    expect pc.type_pin(cy.pin).status() == 200 and missed_calls() == [0]
  })
}

test "a resume clears a machine's missed calls, but a pause or a ticket given up doesn't" {
  with_server(() => {
    pc = install("pc", :ordinary)
    (_, bo) = (join(:ordinary), join(:ordinary))
    run_for(5m, [pc], interval: 10s)
    expect pc.check_in().is_calling(bo) and bo.leave().status() == 204
    expect pc.check_in().shows() == "free" and missed_calls() == [1]

    if each(true, false) {
      pause("pc")
      expect missed_calls() == [1]
    }

    resume("pc")
    expect missed_calls() == [0]
  })
}

test "removing a machine sends its patron to the front, and revokes its key for good" {
  with_server(() => {
    pc = install("pc", :ordinary)
    (ann, _) = (pc.seat(:ordinary), join(:ordinary))
    expect librarian().delete("/machines/pc").status() == 204
    expect install("pc", :ordinary).check_in().is_calling(ann)
    expect pc.check_in().reply.status() == 401
  })
}

test "librarians see the line without its secrets, and can remove only a patron who is waiting" {
  with_server(() => {
    (ann, bo) = (install("pc", :ordinary).seat(:ordinary), join(:short_stay))
    line = librarian().get("/line")
    expect line.int_at("line.size") == 1 and line.int_at("line.0.number") == bo.number
    expect not line.contains(bo.id) and not line.contains(bo.pin)

    expect librarian().delete("/line/{ann.number}").status() == 404
    expect librarian().delete("/line/{bo.number}").status() == 204
    expect bo.ticket().text_at("status.reason") == "removed"
  })
}

test "neither a patron nor a machine can use a librarian's routes" {
  with_server(() => {
    pc = install("pc", :ordinary)
    routes = [
      ("GET", "/machines"),
      ("DELETE", "/machines/pc"),
      ("POST", "/machines/pc/pause"),
      ("POST", "/machines/pc/resume"),
      ("GET", "/line"),
      ("DELETE", "/line/1"),
      ("POST", "/line/1/move-up"),
      ("GET", "/waits"),
    ]
    for (method, path) in routes {
      expect anonymous().call(method, path, "").status() == 401
      expect pc.client.call(method, path, "").status() == 403
    }
  })
}
