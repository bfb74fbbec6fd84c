import time
import server/scenarios { Reply, TestClient, anonymous, checkpoint, kill, move_clock, start, wait }
import ../hours { Closure }
import ./scenes { Patron, Terminal, install, join, librarian, with_server }

with scenarios

// A time on the scene's first day, or from 24h on the next.
fn at(time_of_day: Duration) -> Moment {
  (time.parse("2027-03-01T00:00:00Z") else panic("it's a valid time")) + time_of_day
}

const morning = 24h + 9h

fn closure(from: Duration, until: Duration) -> Closure {
  Closure { from: at(from), until: at(until) }
}

fn night() -> Closure { closure(17h, morning) }
fn clock() -> Duration { Moment.from_ms(checkpoint().at) - at(0s) }
fn skip_to(time_of_day: Duration) { move_clock(time_of_day - clock()) }

fn send_as(client: TestClient, closures: List<Closure>) -> Int {
  client.put("/closures", json.object().put("closures", closures).finish()).status()
}

fn announce(closures: List<Closure>) { expect send_as(librarian(), closures) == 204 }

fn listed() -> List<Closure> {
  json.decode<ClosureList>(anonymous().get("/closures").body).closures
}

// The library closes from 17:00 until 09:00.
fn with_closure(scene: fn()) {
  with_server(() => {
    announce([night()])
    scene()
  })
}

fn nights(count: Size) -> List<Closure> {
  List.filled_by(count, day => closure(17h + 24h * day, morning + 24h * day))
}

test "anyone can see a closure until it's over, even after a restart" {
  with_closure(() => {
    kill()
    start([])
    expect anonymous().get("/closures").body
      == `{"closures":[{"from":"2027-03-01T17:00:00.000Z","until":"2027-03-02T09:00:00.000Z"}]}`
    skip_to(morning - 1s)
    expect listed() == [night()]
    skip_to(morning)
    expect listed().is_empty()
  })
}

test "only a librarian sets closures, and a bad list changes nothing" {
  with_closure(() => {
    expect send_as(anonymous(), []) == 401 and send_as(install("a", :ordinary).client, []) == 403
    bad_lists: List<List<Closure>> = [
      [closure(17h, 17h)],
      [closure(2h, 1h)],
      [closure(17h, 18h), closure(18h, 19h)],
      [closure(20h, 21h), closure(17h, 18h)],
      nights(401),
    ]
    for closures in bad_lists { expect send_as(librarian(), closures) == 400 }
    expect librarian().put("/closures", `{}`).status() == 400
    expect listed() == [night()]
  })
}

test "a list replaces the last one, without the closures that are over" {
  with_closure(() => {
    announce(nights(400))
    expect listed() == nights(400)
    announce([closure(1h, 2h), closure(8h, 10h)])
    skip_to(0s)
    expect listed() == [closure(8h, 10h)]
  })
}
