import json
import server/access_test { Customer }
import server/request_search
import server/scenarios
import ./api/scenes { install, join, librarian, run_for, send_move_up, with_server }
import ./hours { Closure }

// Takes one patron through a whole session, and leaves another under a warning, with a last call
// soon to come.
fn set_up_library(name: Str) -> Customer {
  quick = install("pc-{name.lower_ascii()}", :short_stay)
  _ = quick.log_out(quick.seat(:short_stay))
  _ = quick.seat(:short_stay)
  run_for(10m, [quick])
  waiting = join(:short_stay)
  _ = send_move_up(waiting.number)
  _ = quick.check_in()
  _ = waiting.leave()
  _ = librarian().delete("/line/{join(:short_stay).number}")

  // The search can't guess a PIN, so this gives it one that will start a session when it's
  // replayed.
  (pc, next) = (install("other-{name.lower_ascii()}", :ordinary), join(:ordinary))
  _ = pc.type_pin(next.pin)
  _ = pc.check_in()
  from = Moment.from_ms(scenarios.checkpoint().at) + 30m
  closures: List<Closure> = [Closure { from, until: from + 1h }]
  _ = librarian().put("/closures", json.object().put("closures", closures).finish())
  Customer { people: [librarian(), quick.client, pc.client] }
}

test "the health check needs no sign-in" with scenarios {
  with_server(() => { expect scenarios.anonymous().get("/healthz").status() == 200 })
}

test "no sequence of requests breaks a rule, panics or gets a 500" (seed: request_search.Seed)
    with scenarios {
  request_search.run(with_server, seed, set_up_library)
}
