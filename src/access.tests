import server/scenarios { Reply, TestClient, anonymous, wait }
import server/two_worlds
import ./api/scenes { Patron, Terminal, install, join, librarian, pause, send_move_up, with_server }

with scenarios

// A world's random numbers depend on how many steps it has taken, so `steps` changes the ticket's
// id and PIN, and nothing else.
fn join_after(steps: Int, patron: TestClient) -> Reply {
  for _ in 0..steps { wait(1s / steps) }
  own_ticket(patron)
}

// Joins the first time, and repeats that reply from then on.
fn own_ticket(patron: TestClient) -> Reply {
  patron.with_header("idempotency-key", "once").post("/tickets", `{"needs":"scanner"}`)
}

fn look_around(pc: Terminal, bo: Patron, shown: Str) {
  expect pc.check_in().shows() == shown and bo.status() == "waiting"
  for path in ["/closures", "/line", "/machines", "/waits"] {
    expect librarian().get(path).status() == 200
  }
}

test "nobody else can tell what a ticket's id or PIN is, at any stage of its visit" {
  set_time_limit(5m)
  two_worlds.run(with_server, worlds => {
    // Ann joins from a machine, only so that the test can tell her from other patrons.
    (ann, pc) = (install("kiosk", :short_stay).client, install("pc", :scanner))
    _ = worlds.secretly_either(
      owner: ann,
      outsiders: [anonymous(), librarian(), pc.client],
      () => join_after(steps: 1, ann),
      () => join_after(steps: 2, ann),
    )

    (ticket, bo) = (own_ticket(ann), join(:ordinary))
    look_around(pc, bo, shown: "calling")
    expect pc.type_pin("guess").status() == 403 and pc.log_out(bo).status() == 409

    // The PIN that she types differs between the worlds, but the screen mustn't.
    expect pc.type_pin(ticket.text_at("pin")).status() == 200
    look_around(pc, bo, shown: "session")
    pause("pc")
    look_around(pc, bo, shown: "paused")
    expect send_move_up(ticket.int_at("number")).status() == 204
    look_around(pc, bo, shown: "paused")
    expect librarian().delete("/line/{ticket.int_at("number")}").status() == 204
    look_around(pc, bo, shown: "paused")

    // The others are handed her id next, and that opens her ticket to anyone until it's forgotten.
    wait(61m)
  })
}
