// The routes for patrons. They don't sign in: a ticket is theirs because only they know its id.
import error
import json { Json }
import time
import server/http { Anyone, Request, Response }
import server/rate
import server/rules
import server/verbs { Verbs }
import ../floor
import ../kinds { Kind }
import ../state { database, State }
import ../visits { EndReason }

pub fn add_routes(edit router: http.Router<Text>) {
  router.write("POST /tickets", take_ticket)
  router.read("GET /tickets/:id", show)
  router.write("DELETE /tickets/:id", leave)
}

// This is generous, since everyone who uses one kiosk has the same address.
type TicketChanges {}
TicketChanges is http.Limit { rate = rate.Rate { name: "tickets", n: 120, per: 1m } }

data Ticket is Json {
  id: Text,
  number: Int,
  pin: Text,
  needs: Kind,
  guaranteed_seconds_left: time.Seconds,
  status: Status,
}

type Status = waiting(Waiting) | called(Called) | seated(Seated) | ended(Ended)
Status is Json { tag = :member("is") }

data Waiting { position: Int }
data Called { machine: Text, seconds_to_arrive: time.Seconds }
data Seated { machine: Text }
data Ended { reason: EndReason }

fn ticket(state: State, id: Str, now: Moment) -> Ticket {
  visit = error.found(state.visits.get(id))
  status: Status = match visit.stage {
    :waiting(_) => :waiting(Waiting { position: position(state, id) })
    :called(call) => :called(Called { machine: call.machine, seconds_to_arrive: call.time_left() })
    :seated(session) => :seated(Seated { machine: session.machine })
    :ended(ending) => :ended(Ended { reason: ending.reason })
  }

  Ticket {
    id,
    number: visit.number,
    pin: visit.pin,
    needs: visit.needs,
    guaranteed_seconds_left: visit.guarantee_now(state.hours, now),
    status,
  }
}

fn position(state: State, id: Str) -> Int {
  ahead = state.line().find_where(((other, _)) => other == id)
  1 + (ahead else panic("a waiting patron is in the line"))
}

data NewTicket is Json { needs: Kind }

// The response is kept for a repeat, PIN and all. Otherwise a lost reply would leave a ticket in
// the line that nobody could use or cancel.
fn take_ticket(_: Anyone<TicketChanges>, request: Request, new: NewTicket) -> Response {
  database.write(request, rules.no_caller(), (state, tx) => {
    id = tx.new_id()
    pin = Random.below(1_000_000).zero_pad(6)
    floor.join(edit state, id, new.needs, pin, tx.now)
    http.json_of(201, ticket(state, id, tx.now))
  })
}

fn show(_: Anyone, request: Request, id: Str) -> Ticket {
  now = Clock.now()
  database.read(request, state => ticket(state, id, now))
}

fn leave(_: Anyone<TicketChanges>, request: Request, id: Str) -> Response {
  database.write(request, rules.no_caller(), (state, tx) => {
    floor.leave(edit state, id, tx.now)
    http.empty(204)
  })
}
