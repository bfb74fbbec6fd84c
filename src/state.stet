// The stored data, and the rules that every change to it has to pass.
import error
import server/saved_state { Tx }
import server/store
import ./access
import ./fairness
import ./hours { Hours }
import ./machines { Machine, MachineIndexes }
import ./promises
import ./turns
import ./visits { EndReason, Visit, VisitIndexes }
import ./waits { Wait, WaitIndexes }

pub type State {
  // By name.
  pub machines: store.Table<Text, Machine, store.InMemory, MachineIndexes> = store.Table(),
  // By the ticket's id, which only its patron knows.
  pub visits: store.Table<Text, Visit, store.InMemory, VisitIndexes> = store.Table(),
  pub last_number: Int = 0,
  pub waits: store.Table<Int, Wait, store.InMemory, WaitIndexes> = store.Table(),
  pub last_wait: Int = 0,
  pub hours: Hours = Hours {},
}

pub State is store.Tables

pub const database = saved_state.Database<State>.new()

// The waiting patrons and their ids, from the front.
pub fn State.line(self) -> List<(Text, Visit)> {
  claim fairness.is_line(self, result)

  // Nobody is ahead of a displaced patron but another one.
  claim every at, entry in result {
    if entry.1.is_displaced() {
      every ahead in 0..at { result[ahead].1.is_displaced() }
    }
  }

  line = @visits.all_by(it => it.line).to_list()
  prove every at, entry in line {
    every ahead in 0..at { not fairness.is_ahead(entry.1, line[ahead].1) }
  }

  // The store doesn't promise a proof that a walk gives each row only once, so that's checked here.
  for at, (_, visit) in line {
    invariant every done in 0..at {
      every ahead in 0..done { fairness.is_ahead(line[ahead].1, line[done].1) }
    }

    if at > 0 and line[at - 1].1.number == visit.number {
      panic("no ticket number is in the line twice")
    }
  }

  line
}

pub spec fn State.is_waiting(self, id: Str, visit: Visit) -> Bool {
  @visits.row(id) == visit and visit.stage is :waiting(_)
}

// The patron that a machine is calling or serving, and their id.
pub fn State.occupant(self, name: Str) -> (Text, Visit)? {
  claim if result is some((id, visit)) { @visits.row(id) == visit and @is_at(id, name) }
  claim every id: Text {
    if @is_at(id, name) { result is some((found, _)) and found == id }
  }

  @visits.find(it => it.machine, name)
}

pub spec fn State.is_at(self, id: Str, name: Str) -> Bool {
  match @visits.row(id)?.stage {
    some(:called(call)) => call.machine == name
    some(:seated(session)) => session.machine == name
    some(:waiting(_)) | some(:ended(_)) | none => false
  }
}

// Every visit ends here, so that the report can't miss a patron who was never called.
pub fn State.end_visit(edit self, id: Str, visit: Visit, reason: EndReason, now: Moment) {
  waits.record_if_never_called(edit self, visit, now)
  @visits.put(id, visit.ended(reason, now))
}

pub fn State.machine_with_key(self, hash: Str) -> Text? {
  (name, _) = try @machines.find(it => it.key_hash, hash)
  name
}

pub State is saved_state.Stored {
  fn check_caller(self, user: saved_state.AppUser, _now: Moment) {
    hash = user.key_hash else return
    if @machine_with_key(hash) is none { fail error.new(401, code: "key_revoked") }
  }

  // The numbers are those of the rules in NOTES.md.
  fn rules(before: State, after: State, edit tx: Tx) {
    // Rule 1: minutes.
    kept_minutes = tx.keeps_rule(
      "nobody loses their guaranteed minutes",
      promises.keeps_minutes(before, after, tx.now),
    )
    proved require kept_minutes

    // Rule 2: warnings.
    kept_warnings = tx.keeps_rule(
      "extra time ends only after a full warning",
      promises.warns_in_full(before, after, tx.now),
    )
    proved require kept_warnings

    // Rule 3: ending a session.
    kept_handovers = tx.keeps_rule(
      "a session is ended only for someone who can use its machine, or by a closure",
      promises.ends_only_for_someone(before, after, tx.now),
    )
    proved require kept_handovers

    kept_stalls = tx.keeps_rule(
      "a session stalls only when its warning is two minutes behind",
      promises.stalls_only_when_behind(before, after, tx.now),
    )
    proved require kept_stalls

    // Rule 4: failures.
    kept_faults = tx.keeps_rule(
      "a failed machine's patron goes to the front with their unused minutes",
      promises.makes_up_for_faults(before, after, tx.now),
    )
    proved require kept_faults

    kept_places = tx.keeps_rule(
      "a patron is put at the front only by a fault, and keeps their place",
      promises.keeps_places_in_line(before, after, tx.now),
    )
    proved require kept_places

    kept_silences = tx.keeps_rule(
      "a call's silences are added up exactly",
      promises.adds_up_silences(before, after, tx.now),
    )
    proved require kept_silences

    // Rule 5: usable machines. It's the unique index of visits by machine that refuses a taken one.
    kept_placements = tx.keeps_rule(
      "nobody is sent to a machine that is paused, is set aside or won't do",
      promises.calls_to_usable_machines(before, after, tx.now),
    )
    proved require kept_placements

    kept_standings = tx.keeps_rule(
      "a machine is set aside from its second lost call until it's resumed or steady",
      promises.sets_aside_while_unsteady(before, after, tx.now),
    )
    proved require kept_standings

    // Rules 6 and 7: scarce equipment, and turns. This is about every row, so it's proved without
    // also being tested at each change. `serving.call_patron` asks for the rest of rule 6.
    proved require turns.are_kept(before, after, tx.now)

    // Rule 8: time to sit down.
    kept_calls = tx.keeps_rule(
      "a call is missed only after five minutes",
      promises.holds_calls(before, after, tx.now),
    )
    proved require kept_calls

    // Rule 9: records.
    kept_records = tx.keeps_rule(
      "a ticket's details and a machine's kind are never rewritten",
      promises.keeps_records(before, after),
    )
    proved require kept_records

    // Rule 10: roles. A proof doesn't know who a route's caller is, so these are only tested at
    // each change. Rule 11 is about replies, which can't be seen from here.
    tx.guard_rule(
      "only the right caller ends a visit, moves one up, or speaks for a machine",
      promises.respects_roles(before, after, access.actor(tx), tx.now),
    )
    tx.guard_rule(
      "only a librarian sets or cancels a closure",
      promises.keeps_closures(before, after, access.actor(tx), tx.now),
    )

    // Rule 12: closing.
    kept_hours = tx.keeps_rule(
      "nobody joins while the library is closed, or is called from five minutes before",
      promises.keeps_hours(before, after, tx.now),
    )
    proved require kept_hours

    // Rule 13: moving up.
    kept_moves = tx.keeps_rule(
      "moving a ticket up changes nothing else about it, and no other ticket",
      promises.moves_up_alone(before, after),
    )
    proved require kept_moves

    // Rules 1, 2, 4 and 8 all rest on this.
    kept_time = tx.keeps_rule(
      "time is counted only as it passes",
      promises.counts_real_time(before, after, tx.now),
    )
    proved require kept_time
  }
}
