// Patrons join and leave.
import tasks
import server/scenarios { anonymous, wait }
import ./scenes { install, join, librarian, pause, with_server }

with scenarios

test "patrons wait in order, behind those who need equipment" {
  with_server(() => {
    _ = install("scan", :scanner)
    (ann, bo, cy) = (join(:ordinary), join(:short_stay), join(:scanner))
    expect [cy.position(), ann.position(), bo.position()] == [1, 2, 3]
    expect ann.ticket().int_at("guaranteed_seconds_left") == 3600
    expect bo.ticket().int_at("guaranteed_seconds_left") == 900
  })
}

test "nobody joins to wait for equipment that the library doesn't have" {
  with_server(() => {
    _ = install("scan", :scanner)
    refused = anonymous().post("/tickets", `{"needs":"accessible"}`)
    expect refused.status() == 409 and refused.text_at("error") == "no_suitable_machine"
  })
}

test "a patron may join for a paused machine, and stays in the line once it's removed" {
  with_server(() => {
    _ = install("s", :scanner)
    pause("s")
    ann = join(:scanner)
    expect librarian().delete("/machines/s").status() == 204 and ann.position() == 1

    refused = anonymous().post("/tickets", `{"needs":"scanner"}`)
    expect refused.status() == 409 and refused.text_at("error") == "no_suitable_machine"
    expect install("t", :scanner).check_in().is_calling(ann)
  })
}

test "a patron who leaves makes room, and is forgotten after an hour" {
  with_server(() => {
    _ = install("pc", :ordinary)
    (ann, bo) = (join(:ordinary), join(:ordinary))
    for _ in 0..2 { expect ann.leave().status() == 204 }
    expect ann.ticket().text_at("status.reason") == "left"

    wait(61m)
    expect ann.ticket().status() == 404 and ann.leave().status() == 404
    expect bo.position() == 1
  })
}

test "whatever fails, patrons who join together and retry get one ticket each" {
  with_server(() => {
    _ = install("pc", :ordinary)
    kiosks = ["a", "b"].map(key => anonymous().with_header("idempotency-key", key))
    body = `{"needs":"ordinary"}`
    _ = simulate(() => tasks.map_index(2, i => kiosks[i].post("/tickets", body)))
    expect kiosks.map(kiosk => kiosk.post("/tickets", body).int_at("number")).sorted() == [1, 2]
    expect join(:ordinary).position() == 3
  })
}
