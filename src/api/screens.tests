import tasks
import server/scenarios { anonymous, wait }
import ./scenes { install, join, librarian, run_for, with_server }

with scenarios

test "a free machine calls the next patron, and goes on calling them" {
  with_server(() => {
    pc = install("pc", :ordinary)
    expect pc.shows() == "free"
    (ann, bo) = (join(:ordinary), join(:ordinary))
    for _ in 0..2 { expect pc.is_calling(ann) }
    expect ann.ticket().text_at("status.machine") == "pc" and bo.position() == 1
  })
}

test "the scanner stays free while a plainer machine is asking for patrons" {
  with_server(() => {
    (pc, scan) = (install("pc", :ordinary), install("scan", :scanner))
    _ = pc.check_in()
    ann = join(:ordinary)
    expect scan.shows() == "free"
    wait(61s)
    expect scan.is_calling(ann)
  })
}

test "a patron who doesn't come within five minutes loses their turn" {
  with_server(() => {
    pc = install("pc", :ordinary)
    (ann, bo) = (join(:ordinary), join(:ordinary))
    run_for(4m, [pc])
    expect pc.is_calling(ann)
    run_for(1m, [pc])
    expect pc.is_calling(bo)
    expect ann.ticket().text_at("status.reason") == "missed_call"
  })
}

test "machines that ask at the same time call different patrons" {
  with_server(() => {
    machines = ["a", "b", "c"].map(name => install(name, :ordinary))
    for _ in 0..2 { _ = join(:ordinary) }
    screens = simulate(only: [], () => tasks.map_index(3, i => machines[i].check_in()))
    calling = screens.filter(shown => shown.text_at("show") == "calling")
    expect calling.map(shown => shown.int_at("number")).sorted() == [1, 2]
  })
}

test "machines and librarians can't do each other's work" {
  with_server(() => {
    pc = install("pc", :ordinary)
    expect pc.client.post("/machines", `{"name":"other","kind":"scanner"}`).status() == 403
    expect librarian().post("/machine/check-in", "").status() == 403
    stranger = anonymous().with_header("authorization", "Bearer [REDACTED]")
    expect stranger.post("/machine/check-in", "").status() == 401
  })
}
