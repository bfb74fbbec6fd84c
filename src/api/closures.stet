// The routes for the times when the library is closed.
import json { Json }
import server/http { Anyone, Request, Response }
import server/verbs { Verbs }
import ../access { Librarian }
import ../closing
import ../hours { Closures }
import ../state { database }

pub fn add_routes(edit router: http.Router<Text>) {
  router.read("GET /closures", show)
  router.write("PUT /closures", set)
}

data ClosureList is Json { closures: Closures }

fn show(_: Anyone) -> ClosureList {
  ClosureList { closures: hours.not_over(database.state().hours.closures, Clock.now()) }
}

fn set(librarian: Librarian, request: Request, sent: ClosureList) -> Response {
  database.write(request, librarian, (state, tx) => {
    closing.set_closures(edit state, sent.closures, tx.now)
    http.empty(204)
  })
}
