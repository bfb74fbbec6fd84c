// Helpers for the tests that run the real server on a simulated network, disk and clock.
import json { Json }
import time
import server/scenarios { Reply, TestClient, anonymous, as_user, checkpoint, move_clock, wait }
import ../hours { Closure }
import ../kinds { Kind }
import ../main
import ./screens { Screen }

const librarian_token = "a-token-for-the-tests-only"

pub fn with_server(scene: fn()) {
  scenarios.run(main.main, settings: ["LIBRARIAN_TOKENS=lee:{librarian_token}"], scene)
}

pub fn librarian() -> TestClient {
  as_user("lee").with_header("authorization", "Bearer {librarian_token}")
}

// Plays the program on one of the library's machines.
pub data Terminal { client: TestClient }

pub fn install(name: Str, kind: Kind) -> Terminal {
  body = json.object().put("name", name).put("kind", kind.name).finish()
  key = librarian().post("/machines", body).text_at("key")
  Terminal { client: as_user(name).with_header("authorization", "Bearer {key}") }
}

// Saying that a warning is shown does nothing until one is requested. So by default this acts as a
// machine that shows each one promptly, without having to remember its screen.
pub fn Terminal.check_in(self, shows_warning: Bool = true) -> Answer {
  body = json.object().put("shows_warning", shows_warning).finish()
  Answer { reply: @client.post("/machine/check-in", body) }
}

// What one check-in was told. Looking at it sends nothing.
pub data Answer { reply: Reply }

pub fn Answer.shows(self) -> Text { @reply.text_at("show") }
pub fn Answer.number(self) -> Int { @reply.int_at("number") }
pub fn Answer.seconds_left(self) -> Int { @reply.int_at("seconds_left") }

pub fn Answer.is_calling(self, patron: Patron) -> Bool {
  @shows() == "calling" and @number() == patron.number
}

// A seated patron's screen, with its count to the nearest second.
pub fn Answer.countdown(self) -> Text {
  match json.decode<Screen>(@reply.body) {
    :session(session) => "session {rounded(session.guaranteed_seconds_left).seconds()}"
    :warning(warned) => "{warned.reason.name} warning {rounded(warned.seconds_left).seconds()}"
    :free | :closed | :paused | :calling(_) => "no session"
  }
}

pub fn Terminal.type_pin(self, pin: Str) -> Reply {
  @client.post("/machine/start", json.object().put("pin", pin).finish())
}

pub fn Terminal.log_out(self, patron: Patron) -> Reply {
  @client.post("/machine/finish", json.object().put("number", patron.number).finish())
}

// A new patron joins, is called to this machine and sits down.
pub fn Terminal.seat(self, needs: Kind) -> Patron {
  patron = join(needs)
  expect @check_in().is_calling(patron) and @type_pin(patron.pin).text_at("show") == "session"
  patron
}

pub data Patron { id: Text, number: Int, pin: Text }

pub fn join(needs: Kind) -> Patron {
  ticket = anonymous().post("/tickets", json.object().put("needs", needs.name).finish())
  Patron { id: ticket.text_at("id"), number: ticket.int_at("number"), pin: ticket.text_at("pin") }
}

pub fn Patron.ticket(self) -> Reply { anonymous().get("/tickets/{@id}") }
pub fn Patron.position(self) -> Int { @ticket().int_at("status.position") }
pub fn Patron.leave(self) -> Reply { anonymous().delete("/tickets/{@id}") }
pub fn Patron.status(self) -> Text { @ticket().text_at("status.is") }

pub fn Patron.is_closed_out(self) -> Bool {
  @ticket().json_at("status") == `{"is":"ended","reason":"closed"}`
}

pub fn Patron.unused(self) -> Duration {
  json.decode<time.Seconds>(@ticket().json_at("guaranteed_seconds_left"))
}

pub fn Patron.time_to_arrive(self) -> Duration {
  json.decode<time.Seconds>(@ticket().json_at("status.seconds_to_arrive"))
}

pub fn send_pause(name: Str) -> Reply { librarian().post("/machines/{name}/pause", "") }
pub fn send_resume(name: Str) -> Reply { librarian().post("/machines/{name}/resume", "") }
pub fn pause(name: Str) { expect send_pause(name).status() == 204 }
pub fn resume(name: Str) { expect send_resume(name).status() == 204 }

pub fn send_move_up(number: Int) -> Reply { librarian().post("/line/{number}/move-up", "") }

// Each machine's count, in the order of their names.
pub fn missed_calls() -> List<Int> {
  listed = librarian().get("/machines")
  List.filled_by(listed.int_at("machines.size"), at => listed.int_at("machines.{at}.missed_calls"))
}

pub fn are_set_aside() -> List<Bool> {
  listed = librarian().get("/machines")
  List.filled_by(
    listed.int_at("machines.size"),
    at => listed.json_at("machines.{at}.is_set_aside") == "true",
  )
}

// A field of what the report of waits says of patrons with these needs.
pub fn reported<T: Json + Owned>(needs: Kind, field: Str) -> T {
  (report, entry) = (librarian().get("/waits"), "waits.{Int(needs)}")
  expect report.text_at("{entry}.needs") == needs.name
  json.decode<T>(report.json_at("{entry}.{field}"))
}

pub fn working_machines(needs: Kind) -> Int { reported<Int>(needs, "working_machines") }

pub fn longest_wait(needs: Kind, summary: Str) -> Duration {
  reported<time.Seconds>(needs, "{summary}.longest_seconds")
}

// A time on the scene's first day, or from 24h on the next.
pub fn at(time_of_day: Duration) -> Moment {
  (time.parse("2027-03-01T00:00:00Z") else panic("it's a valid time")) + time_of_day
}

pub fn clock() -> Duration { Moment.from_ms(checkpoint().at) - at(0s) }
pub fn skip_to(time_of_day: Duration) { move_clock(time_of_day - clock()) }

// Requests take a moment, so a time that spans some is compared to the nearest second.
pub fn rounded(length: Duration) -> Duration { (length + 500ms).round_down(1s) }

// Lets time pass while these machines check in.
pub fn run_for(length: Duration, terminals: [Terminal], interval: Duration = 30s) {
  for round in 0..=length / interval {
    if round > 0 { wait(interval) }
    for terminal in terminals { expect terminal.check_in().reply.status() == 200 }
  }
}

// The machines check in on the minute and every 10 seconds after, and at once with a new warning.
pub fn run_until(time_of_day: Duration, terminals: [Terminal]) {
  while clock() < time_of_day {
    wait((clock() + 1ms).round_up(10s) - clock())
    for terminal in terminals {
      if terminal.check_in().is_new_warning() { _ = terminal.check_in() }
    }
  }
}

fn Answer.is_new_warning(self) -> Bool {
  @shows() == "warning" and @reply.json_at("seconds_left") == "300"
}

pub fn closure(from: Duration, until: Duration) -> Closure {
  Closure { from: at(from), until: at(until) }
}

pub fn send_closures(client: TestClient, closures: List<Closure>) -> Int {
  client.put("/closures", json.object().put("closures", closures).finish()).status()
}

pub fn announce(closures: List<Closure>) { expect send_closures(librarian(), closures) == 204 }

pub const morning = 24h + 9h

pub fn night() -> Closure { closure(17h, morning) }

// The library closes from 17:00 until 09:00.
pub fn with_closure(scene: fn()) {
  with_server(() => {
    announce([night()])
    scene()
  })
}
