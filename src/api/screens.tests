// A machine calls patrons, and starts and ends their sessions.
import tasks
import server/scenarios { anonymous, stored_rows, wait }
import ./scenes { Terminal, install, join, librarian, pause, rounded, run_for, with_server }

with scenarios

test "a free machine calls the next patron, and goes on calling them" {
  with_server(() => {
    pc = install("pc", :ordinary)
    expect pc.check_in().shows() == "free"
    (ann, bo) = (join(:ordinary), join(:ordinary))
    for _ in 0..2 { expect pc.check_in().is_calling(ann) }
    expect ann.ticket().text_at("status.machine") == "pc" and bo.position() == 1
  })
}

test "the scanner stays free while a plainer machine is asking for patrons" {
  with_server(() => {
    (pc, scan) = (install("pc", :ordinary), install("scan", :scanner))
    _ = pc.check_in()
    ann = join(:ordinary)
    expect scan.check_in().shows() == "free"
    wait(61s)
    expect scan.check_in().is_calling(ann)
  })
}

test "a patron who doesn't come within five minutes loses their turn" {
  with_server(() => {
    pc = install("pc", :ordinary)
    (ann, bo) = (join(:ordinary), join(:ordinary))
    run_for(4m, [pc])
    expect pc.check_in().is_calling(ann)
    run_for(1m, [pc])
    expect pc.check_in().is_calling(bo)
    expect ann.ticket().text_at("status.reason") == "missed_call"
  })
}

test "machines that ask at the same time call different patrons" {
  with_server(() => {
    machines = ["a", "b", "c"].map(name => install(name, :ordinary))
    for _ in 0..2 { _ = join(:ordinary) }
    screens = simulate(only: [], () => tasks.map_index(3, i => machines[i].check_in()))
    calling = screens.filter(shown => shown.shows() == "calling")
    expect calling.map(shown => shown.number()).sorted() == [1, 2]
  })
}

test "machines and librarians can't do each other's work" {
  with_server(() => {
    pc = install("pc", :ordinary)
    expect pc.client.post("/machines", `{"name":"other","kind":"scanner"}`).status() == 403
    expect librarian().post("/machine/check-in", "").status() == 403
    stranger = anonymous().with_header("authorization", "Bearer [REDACTED]")
    expect stranger.post("/machine/check-in", "").status() == 401
  })
}

test "only the patron who was called can sit down, and their minutes begin when they do" {
  with_server(() => {
    pc = install("pc", :ordinary)
    ann = join(:ordinary)
    expect pc.type_pin(ann.pin).text_at("error") == "not_calling"
    run_for(3m, [pc])
    expect pc.type_pin("guess").text_at("error") == "wrong_pin"
    wait(20s)
    expect pc.type_pin(ann.pin).int_at("guaranteed_seconds_left") == 3600

    // Typing the PIN again doesn't start the hour again.
    run_for(10m, [pc])
    expect pc.type_pin(ann.pin).status() == 200
    expect rounded(ann.unused()) == 50m
  })
}

test "logging out frees the machine, and a late repeat doesn't end the next session" {
  with_server(() => {
    pc = install("pc", :ordinary)
    ann = pc.seat(:ordinary)
    for _ in 0..2 { expect pc.log_out(ann).text_at("show") == "free" }
    expect ann.ticket().text_at("status.reason") == "finished"

    bo = pc.seat(:ordinary)
    expect pc.log_out(ann).status() == 409 and bo.status() == "seated"
  })
}

test "a machine that repeats an idempotency key is told what to show now, and no reply is kept" {
  with_server(() => {
    pc = install("pc", :ordinary)
    retrying = ["check-in", "start", "finish"].map(key => Terminal {
      client: pc.client.with_header("idempotency-key", key),
    })

    ann = pc.seat(:ordinary)
    rows = stored_rows().size
    expect retrying[0].check_in().shows() == "session"
      and retrying[1].type_pin(ann.pin).status() == 200
    expect retrying[2].log_out(ann).text_at("show") == "free"

    pause("pc")
    expect retrying[0].check_in().shows() == "paused"
      and retrying[1].type_pin(ann.pin).status() == 409
    expect retrying[2].log_out(ann).text_at("show") == "paused"
    expect stored_rows().size == rows
  })
}
