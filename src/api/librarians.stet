// The routes for librarians.
import codec
import json { Json }
import server/auth
import server/http { Request, Response }
import server/verbs { Verbs }
import ../access { Librarian }
import ../floor
import ../kinds { Kind }
import ../machines { MachineName }
import ../state { database }

pub fn add_routes(edit router: http.Router<Text>) {
  router.write("POST /machines", add_machine)
  router.write("POST /machines/:name/pause", pause)
  router.write("POST /machines/:name/resume", resume)
}

data NewMachine is Json { name: MachineName, kind: Kind }

fn add_machine(librarian: Librarian, request: Request, new: NewMachine) -> Response {
  database.write(request, librarian, (state, _) => {
    key = auth.new_token()
    floor.add_machine(edit state, new.name, new.kind, codec.hex(key.hash))
    http.json_of(201, new).with_token("key", key)
  })
}

fn pause(librarian: Librarian, request: Request, name: Str) -> Response {
  database.write(request, librarian, (state, tx) => {
    floor.pause(edit state, name, tx.now)
    http.empty(204)
  })
}

fn resume(librarian: Librarian, request: Request, name: Str) -> Response {
  database.write(request, librarian, (state, _) => {
    floor.resume(edit state, name)
    http.empty(204)
  })
}
