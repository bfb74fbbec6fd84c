// Helpers for the tests that run the real server on a simulated network, disk and clock.
import json
import server/scenarios { Reply, TestClient, anonymous, as_user }
import ../kinds { Kind }
import ../main

const librarian_token = "a-token-for-the-tests-only"

pub fn with_server(scene: fn()) {
  scenarios.run(main.main, settings: ["LIBRARIAN_TOKENS=lee:{librarian_token}"], scene)
}

pub fn librarian() -> TestClient {
  as_user("lee").with_header("authorization", "Bearer {librarian_token}")
}

// Adds a machine, and returns a client that has its key.
pub fn install(name: Str, kind: Kind) -> TestClient {
  body = json.object().put("name", name).put("kind", kind.name).finish()
  key = librarian().post("/machines", body).text_at("key")
  as_user(name).with_header("authorization", "Bearer {key}")
}

pub data Patron { id: Text, number: Int, pin: Text }

pub fn join(needs: Kind) -> Patron {
  ticket = anonymous().post("/tickets", json.object().put("needs", needs.name).finish())
  Patron { id: ticket.text_at("id"), number: ticket.int_at("number"), pin: ticket.text_at("pin") }
}

pub fn Patron.ticket(self) -> Reply { anonymous().get("/tickets/{@id}") }
pub fn Patron.position(self) -> Int { @ticket().int_at("status.position") }
pub fn Patron.leave(self) -> Reply { anonymous().delete("/tickets/{@id}") }
