// The routes for librarians.
import codec
import json { Json }
import server/auth
import server/http { Request, Response }
import server/saved_state
import server/verbs { Verbs }
import ../access { Librarian }
import ../floor
import ../kinds { Kind }
import ../machines { MachineName }
import ../state { database, State }
import ../waits { KindReport }
import ./screens { Screen }

pub fn add_routes(edit router: http.Router<Text>) {
  router.read("GET /machines", list_machines)
  router.write("POST /machines", add_machine)
  router.write("DELETE /machines/:name", remove_machine)
  router.write("POST /machines/:name/pause", pause_machine)
  router.write("POST /machines/:name/resume", resume_machine)
  router.read("GET /line", show_line)
  router.write("DELETE /line/:number", remove_from_line)
  router.write("POST /line/:number/move-up", move_up)
  router.read("GET /waits", show_waits)
}

data MachineList is Json { machines: List<MachineStatus> }

data MachineStatus {
  name: Text,
  kind: Kind,
  is_in_touch: Bool,
  is_set_aside: Bool,
  missed_calls: Int,
  screen: Screen,
}

fn list_machines(_: Librarian, request: Request) -> MachineList {
  (saved, now) = snapshot()
  saved_state.read(request, saved, state => MachineList {
    machines: state.machines.all().to_list().map(((name, machine)) => MachineStatus {
      name,
      kind: machine.kind,
      is_in_touch: machine.is_in_touch(now),
      is_set_aside: machine.is_set_aside(),
      missed_calls: machine.missed_calls,
      screen: screens.screen(state, name, now),
    }),
  })
}

data NewMachine is Json { name: MachineName, kind: Kind }

fn add_machine(librarian: Librarian, request: Request, new: NewMachine) -> Response {
  database.write(request, librarian, (state, _) => {
    key = auth.new_token()
    floor.add_machine(edit state, new.name, new.kind, codec.hex(key.hash))
    http.json_of(201, new).with_token("key", key)
  })
}

fn remove_machine(librarian: Librarian, request: Request, name: Str) -> Response {
  database.write(request, librarian, (state, tx) => {
    floor.remove_machine(edit state, name, tx.now)
    http.empty(204)
  })
}

fn pause_machine(librarian: Librarian, request: Request, name: Str) -> Response {
  database.write(request, librarian, (state, tx) => {
    floor.pause(edit state, name, tx.now)
    http.empty(204)
  })
}

fn resume_machine(librarian: Librarian, request: Request, name: Str) -> Response {
  database.write(request, librarian, (state, _) => {
    floor.resume(edit state, name)
    http.empty(204)
  })
}

data Line is Json { line: List<Waiting> }
data Waiting { number: Int, needs: Kind, since: Moment, is_displaced: Bool, is_moved_up: Bool }

fn show_line(_: Librarian, request: Request) -> Line {
  (saved, now) = snapshot()
  saved_state.read(request, saved, state => Line {
    line: state.line().map(((_, visit)) => Waiting {
      number: visit.number,
      needs: visit.needs,
      since: waits.start(state, visit, now),
      is_displaced: visit.is_displaced(),
      is_moved_up: visit.is_moved_up(),
    }),
  })
}

fn remove_from_line(librarian: Librarian, request: Request, number: Int) -> Response {
  database.write(request, librarian, (state, tx) => {
    floor.remove_from_line(edit state, number, tx.now)
    http.empty(204)
  })
}

fn move_up(librarian: Librarian, request: Request, number: Int) -> Response {
  database.write(request, librarian, (state, _) => {
    floor.move_up(edit state, number)
    http.empty(204)
  })
}

data WaitReport is Json { waits: List<KindReport> }

fn show_waits(_: Librarian, request: Request) -> WaitReport {
  (saved, now) = snapshot()
  saved_state.read(request, saved, state => WaitReport { waits: waits.report(state, now) })
}

// The clock is read second, or a check-in between the two would seem to be in the future.
fn snapshot() -> (Frozen<State>, Moment) { (database.state(), Clock.now()) }
