// The routes that a machine calls. Each answers with what its screen should show, and is safe to
// send again.
import error
import json { Json }
import time
import server/http { Request, Response }
import server/verbs { Verbs }
import ../access { AsMachine }
import ../serving
import ../state { database, State }

pub fn add_routes(edit router: http.Router<Text>) {
  router.write("POST /machine/check-in", check_in)
  router.write("POST /machine/start", start_session)
  router.write("POST /machine/finish", finish_session)
}

pub type Screen = free | closed | paused | calling(Calling) | session(InSession) | warning(Warned)
pub Screen is Json { tag = :member("show") }

pub data Calling { number: Int, seconds_to_arrive: time.Seconds }
pub data InSession { number: Int, guaranteed_seconds_left: time.Seconds }
pub data Warned { number: Int, seconds_left: time.Seconds, reason: WarningReason }
pub type WarningReason = line | closing

pub fn screen(state: State, name: Str, now: Moment) -> Screen {
  // Any other screen would log the patron out, or keep their warning from them.
  claim every id: Text {
    if state.machines.row(name)?.is_paused == false
        and state.visits.row(id)?.stage is some(:seated(session))
        and session.machine == name {
      succeeds
        and if session.warning is :unwarned { result is :session(_) } else { result is :warning(_) }
    }
  }

  if error.found(state.machines.get(name)).is_paused { return :paused }
  (_, visit) = state.occupant(name)
    else return if state.hours.is_closed(now) { :closed } else { :free }
  match visit.stage {
    :called(call) => :calling(Calling { number: visit.number, seconds_to_arrive: call.time_left() })
    :seated(session) if session.warning is not :unwarned => :warning(Warned {
      number: visit.number,
      seconds_left: session.warning.time_left(),
      reason: if state.hours.is_closing_or_closed(now) { :closing } else { :line },
    })
    :seated(_) =>
      :session(InSession { number: visit.number, guaranteed_seconds_left: visit.unused() })
    :waiting(_) | :ended(_) => panic("a machine's occupant is at that machine")
  }
}

data CheckIn is Json { shows_warning: Bool }

fn check_in(machine: AsMachine, request: Request, sent: CheckIn) -> Response {
  database.write(request, machine.author(), (state, tx) => {
    serving.check_in(edit state, machine.name, sent.shows_warning, tx.now)
    http.json_of(200, screen(state, machine.name, tx.now))
  })
}

data Start is Json { pin: Text }

fn start_session(machine: AsMachine, request: Request, start: Start) -> Response {
  database.write(request, machine.author(), (state, tx) => {
    serving.start_session(edit state, machine.name, start.pin, tx.now)
    http.json_of(200, screen(state, machine.name, tx.now))
  })
}

data Finish is Json { number: Int }

fn finish_session(machine: AsMachine, request: Request, finish: Finish) -> Response {
  database.write(request, machine.author(), (state, tx) => {
    serving.finish_session(edit state, machine.name, finish.number, tx.now)
    http.json_of(200, screen(state, machine.name, tx.now))
  })
}
