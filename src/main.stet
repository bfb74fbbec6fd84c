// A waiting list for a public library's computers. NOTES.md lists the rules that must always hold,
// and README.md says what checks each of them.

import cores
import settings
import system
import tasks
import server/config
import server/http
import server/jobs
import server/rules
import server/saved_state
import ./access
import ./api/closures
import ./api/librarians
import ./api/patrons
import ./api/screens
import ./closing
import ./floor
import ./state { database }

fn add_routes(edit router: http.Router<Text>) {
  closures.add_routes(edit router)
  librarians.add_routes(edit router)
  patrons.add_routes(edit router)
  screens.add_routes(edit router)
  router.health("/healthz", () => true)
  router.background(keep_up_with_closures)
  router.background(forget_ended_visits)
  router.background(forget_old_waits)
}

// This polls, since the time at which a visit falls due isn't in its row: it depends on the
// closures.
fn keep_up_with_closures() {
  loop {
    if not database.state().hours.due(Clock.now()).is_empty() {
      database.change(rules.no_caller(), (state, tx) => closing.catch_up(edit state, tx.now))
    }

    if tasks.sleep(1s) is not :woke { return }
  }
}

fn forget_ended_visits() {
  jobs.when_due(
    database,
    state => state.visits.times(it => it.forgotten),
    (state, _, id) => floor.forget(edit state, id),
  )
}

fn forget_old_waits() {
  jobs.when_due(
    database,
    state => state.waits.times(it => it.forgotten),
    (state, _, id) => state.waits.remove(id),
  )
}

fn main() {
  system.private_file_modes()  // so that this machine's other users can't read what it saves
  host = settings.host("HOST") else "127.0.0.1"
  port = settings.port("PORT") else 8080
  librarian_tokens = config.tokens_from_env("LIBRARIAN_TOKENS")
  http_config = http.Config {
    max_body: 65_536,
    staff_role: access.librarian_role,
    logged_params: ["name", "number"],
  }

  // Check the settings first, since opening the data may upgrade it, and that can't be undone.
  http_config.validate(host)
  with saved_state.Store = database.open() {
    cores.each(config.core_count(port), _ => {
      http.serve(
        host,
        port,
        http_config,
        request => access.sign_in(librarian_tokens, request),
        http.coded_errors,
        add_routes,
        store: database.upkeep(),
      )
    })
  }
}
