// These break each promise on purpose. No route does, so nothing else would notice a weakened one.
import ./hours { Closure }
import ./kinds { Kind }
import ./machines { Machine, Standing }
import ./visits { Call, EndReason, Ending, Place, Session, Stage, Warning }

const earlier = Moment.epoch()
const now = earlier + 10s

fn seated(used: Duration, warning: Warning = :unwarned) -> Stage {
  :seated(Session { machine: "pc", used, warning })
}

fn called(held_for: Duration = 0s) -> Stage { :called(Call { machine: "pc", held_for }) }
fn waiting(is_displaced: Bool = false) -> Stage { :waiting(Place { since: earlier, is_displaced }) }
fn ended(reason: EndReason) -> Stage { :ended(Ending { reason, at: now }) }
fn cut_off() -> Stage { ended(:time_up) }

fn patron(stage: Stage, guaranteed: Duration = 60m, needs: Kind = :ordinary) -> Visit {
  Visit { number: 1, pin: "000000", needs, guaranteed, stage }
}

// A library with one ordinary machine.
fn library(last_contact: Moment?, patrons: [Visit], is_paused: Bool = false) -> State {
  var state = State {}
  state.machines.insert("pc", Machine { kind: :ordinary, key_hash: "", last_contact, is_paused })
  for at, visit in patrons { state.visits.insert("{at}", visit) }
  state
}

test "minutes can't be overcharged, cut short, dropped or never given" {
  before = library(earlier, [patron(seated(59m))])
  expect keeps_minutes(before, library(now, [patron(seated(59m + 10s))]), now)
  expect not keeps_minutes(before, library(now, [patron(seated(59m + 11s))]), now)
  expect not keeps_minutes(before, library(now, [patron(cut_off())]), now)
  expect not keeps_minutes(before, library(now, []), now)
  expect not keeps_minutes(library(now, []), library(now, [patron(waiting(), 15m)]), now)
}

test "a warning can't be skipped, cut short or hurried" {
  over = library(now, [patron(cut_off())])
  expect warns_in_full(library(earlier, [patron(seated(2h, :shown_for(290s)))]), over, now)

  before = library(earlier, [patron(seated(2h, each(:unwarned, :requested, :shown_for(289s))))])
  expect not warns_in_full(before, over, now)
  expect not warns_in_full(before, library(now, [patron(seated(2h, :shown_for(300s)))]), now)
}

test "a patron who is unseated from a working machine is cut off, wherever they're put" {
  before = library(now, [patron(seated(23m))])
  after = library(now, [patron(each(waiting(), waiting(is_displaced: true), called()), 37m)])
  expect not keeps_minutes(before, after, now)
  expect not warns_in_full(before, after, now)
  expect not ends_only_for_someone(before, after, now)
}

test "a patron who leaves, logs out or has their machine paused isn't cut off" {
  before = library(now, [patron(seated(23m))])
  after = each(
    library(now, [patron(ended(:left))]),
    library(now, [patron(ended(:finished))]),
    library(now, [patron(waiting(is_displaced: true), 37m)], is_paused: true),
  )
  expect keeps_minutes(before, after, now)
  expect warns_in_full(before, after, now)
  expect ends_only_for_someone(before, after, now)
}

test "a patron who hasn't sat down can't be logged out, or have their time run out" {
  before = library(now, [patron(each(waiting(), called()), 0s)])
  expect not keeps_minutes(
    before,
    library(now, [patron(ended(each(:finished, :time_up)), 0s)]),
    now,
  )
}

test "a call can't be hurried, or missed early" {
  missed = library(now, [patron(ended(:missed_call))])
  expect holds_calls(library(earlier, [patron(called(290s))]), missed, now)

  before = library(earlier, [patron(called(289s))])
  expect holds_calls(before, library(now, [patron(called(299s))]), now)
  expect not holds_calls(before, library(now, [patron(called(300s))]), now)
  expect not holds_calls(before, missed, now)
  expect not holds_calls(
    library(earlier, [patron(waiting())]),
    library(now, [patron(called(10s))]),
    now,
  )
}

test "a contact can't be postdated, nor a call, a session or a warning backdated" {
  expect not counts_real_time(library(earlier, []), library(now + 1s, []), now)

  (was, visit) = each(
    (waiting(), called()),
    (called(), seated(0s)),
    (seated(2h, :requested), seated(2h, :shown_for(0s))),
  )
  before = library(earlier, [patron(was)])
  expect counts_real_time(before, library(now, [patron(visit)]), now)
  expect not counts_real_time(before, library(earlier, [patron(visit)]), now)
}

test "a session can't end for nobody, or for someone who needs another machine" {
  (needs, next) = (each(Kind.ordinary, :scanner), each(called(), waiting()))
  before = library(earlier, [patron(seated(2h)), patron(waiting(), needs: needs)])
  after = library(now, [patron(cut_off()), patron(next, needs: needs)])
  expect ends_only_for_someone(before, after, now) == (needs == :ordinary and next == called())
}

test "nor can it end for them by rewriting their needs, or the machine's kind" {
  before = library(earlier, [patron(seated(2h)), patron(waiting(), needs: :scanner)])
  var relabeled = library(now, [patron(cut_off()), patron(called(), needs: :scanner)])
  expect relabeled.machines.update("pc", machine => { machine.kind = :scanner })
  for after in [library(now, [patron(cut_off()), patron(called())]), relabeled] {
    expect not ends_only_for_someone(before, after, now)
    expect not keeps_records(before, after)
  }
}

fn warned_since(warned_at: Moment, has_stalled: Bool = false) -> State {
  session = Session { machine: "pc", warning: :shown_for(1m), warned_at, has_stalled }
  library(now, [patron(:seated(session))])
}

test "a session can't stall early, have its warning backdated, or lose its stall" {
  behind = each(2m, 2m + 1s)
  warned_at = now - 1m - behind
  (running, stalled) = (warned_since(warned_at), warned_since(warned_at, has_stalled: true))
  expect stalls_only_when_behind(running, stalled, now) == (behind > 2m)
  expect not stalls_only_when_behind(stalled, running, now)
  expect not stalls_only_when_behind(warned_since(now), running, now)
  expect not stalls_only_when_behind(
    library(now, [patron(each(called(), seated(2h)))]),
    running,
    now,
  )
}

test "a paused machine's patron can't be left there, sent to the back or given other minutes" {
  before = library(now, [patron(seated(23m))])
  front = waiting(is_displaced: true)
  expect makes_up_for_faults(before, library(now, [patron(front, 37m)], is_paused: true), now)

  wrong = each(patron(seated(23m)), patron(waiting(), 37m), patron(front, 36m), patron(front, 60m))
  expect not makes_up_for_faults(before, library(now, [wrong], is_paused: true), now)
}

test "a waiting patron can't lose the front of the line, or be given it" {
  (was_displaced, is_displaced) = (each(true, false), each(true, false))
  before = library(now, [patron(waiting(was_displaced))])
  after = library(now, [patron(waiting(is_displaced))])
  expect keeps_places_in_line(before, after, now) == (was_displaced == is_displaced)
}

test "only a patron whose own machine has failed can be put at the front" {
  (front, is_paused) = (patron(waiting(is_displaced: true)), each(true, false))
  after = library(now, [front], is_paused)
  expect keeps_places_in_line(library(now, [patron(each(called(), seated(0s)))]), after, now)
    == is_paused
  expect not keeps_places_in_line(library(now, [patron(each(waiting(), cut_off()))]), after, now)
  expect not keeps_places_in_line(library(now, []), after, now)
}

test "a patron who has been called can't be sent to the back" {
  after = library(now, [patron(waiting())], is_paused: each(true, false))
  expect not keeps_places_in_line(library(now, [patron(called())]), after, now)
}

fn silent_for(silence: Duration, patrons: [Visit]) -> State { library(now - silence, patrons) }

test "silence takes back a call only after two minutes, to the front and with the same minutes" {
  silence = each(-1h, 2m, 2m + 1ms)
  before = silent_for(silence, [patron(called(), 40m)])
  front = waiting(is_displaced: true)
  expect keeps_places_in_line(before, silent_for(silence, [patron(front, 40m)]), now)
    == (silence > 2m)
  expect not keeps_places_in_line(before, silent_for(silence, [patron(waiting(), 40m)]), now)
  expect not keeps_minutes(before, silent_for(silence, [patron(each(front, called(1s)), 39m)]), now)
}

fn called_through(silent_for: Duration) -> Stage { :called(Call { machine: "pc", silent_for }) }

test "an earlier silence takes a call back only with another of over a minute" {
  silence = each(1m, 1m + 1ms)
  before = silent_for(silence, [patron(called_through(90s))])
  after = silent_for(silence, [patron(waiting(is_displaced: true))])
  expect keeps_places_in_line(before, after, now) == (silence > 1m)
}

test "a call's silence can't be made up, cut short, or carried over to the next call" {
  (stage, silence, right) = each(
    (called(10s), 1m, 0s),
    (called(10s), 90s, 90s),
    (called_through(90s), 10s, 90s),
    (called_through(90s), 70s, 0s),
    (waiting(), 90s, 0s),
  )
  charged = each(0s, 30s, 1m, 90s, 160s)
  after = library(now, [patron(:called(Call { machine: "pc", held_for: 1s, silent_for: charged }))])
  expect adds_up_silences(silent_for(silence, [patron(stage)]), after, now) == (charged == right)
}

test "silence can't cost a patron their seat or any of their minutes" {
  before = silent_for(1h, [patron(seated(20m))])
  moved = silent_for(1h, [patron(waiting(is_displaced: true), 40m)])
  expect not keeps_places_in_line(before, moved, now) and not keeps_minutes(before, moved, now)
  expect not keeps_minutes(before, library(now, [patron(seated(20m + 1s))]), now)
}

test "a call can start again only after two minutes of silence, and then it can't be missed" {
  silence = each(2m, 2m + 1ms)
  before = silent_for(silence, [patron(called(5m))])
  expect holds_calls(before, library(now, [patron(called())]), now) == (silence > 2m)
  expect holds_calls(before, library(now, [patron(ended(:missed_call))]), now) == (silence <= 2m)
}

// Adds a second machine, which has just been heard from.
fn with_spare(take state: State, kind: Kind = :ordinary, is_paused: Bool = false) -> State {
  state.machines.insert("spare", Machine { kind, key_hash: "spare", last_contact: now, is_paused })
  state
}

test "only a silent machine's call can move, and only as a new call to a machine that will do" {
  (silence, kind, is_paused) =
    (each(2m, 2m + 1ms), each(Kind.ordinary, :short_stay), each(true, false))
  (call, seat) =
    (Stage.called(Call { machine: "spare" }), Stage.seated(Session { machine: "spare" }))
  (was, stage) = (each(called(), seated(0s)), each(call, seat))
  before = with_spare(silent_for(silence, [patron(was)]), kind, is_paused)
  after = with_spare(silent_for(silence, [patron(stage)]), kind, is_paused)
  expect calls_to_usable_machines(before, after, now)
    == (silence > 2m and was == called() and stage == call and kind == :ordinary and not is_paused)
}

test "a session can end for a patron who is called elsewhere only if that machine is silent" {
  silence = each(2m, 2m + 1ms)
  session = Stage.seated(Session { machine: "spare", used: 2h })
  before = with_spare(silent_for(silence, [patron(session), patron(called())]))
  after =
    with_spare(silent_for(silence, [patron(cut_off()), patron(:called(Call { machine: "spare" }))]))
  expect ends_only_for_someone(before, after, now) == (silence > 2m)

  // Like any other, the new call has to begin at a contact.
  expect counts_real_time(before, after, now) and not counts_real_time(before, after, now + 1s)
}

test "a patron can't be called to a paused or unsuitable machine" {
  before = library(now, [patron(waiting())])
  expect calls_to_usable_machines(before, library(now, [patron(called())]), now)
  expect not calls_to_usable_machines(
    before,
    library(now, [patron(called())], is_paused: true),
    now,
  )
  expect not calls_to_usable_machines(
    before,
    library(now, [patron(called(), needs: :accessible)]),
    now,
  )
}

fn with_standing(take state: State, standing: Standing) -> State {
  expect state.machines.update("pc", machine => { machine.standing = standing })
  state
}

test "a patron can't be called to a machine that's set aside" {
  before = each(library(now, [patron(waiting())]), silent_for(3m, [patron(called(10s))]))
  after = library(now, [patron(called())])
  expect calls_to_usable_machines(before, with_standing(copy after, :lost_a_call), now)
  expect not calls_to_usable_machines(before, with_standing(after, :set_aside(9m)), now)
}

fn any_standing() -> Standing { each(Standing.trusted, :lost_a_call, :set_aside(0s)) }

test "a lost call has to be counted once, and only the second sets a machine aside" {
  (was, right) = each((Standing.trusted, Standing.lost_a_call), (:lost_a_call, :set_aside(0s)))
  (standing, front) = (any_standing(), patron(waiting(is_displaced: true)))
  before = with_standing(silent_for(3m, [patron(called(10s))]), was)
  after = each(silent_for(3m, [front]), library(now, [patron(called())]))
  expect sets_aside_while_unsteady(before, with_standing(after, standing), now)
    == (standing == right)
}

test "a session's start clears a lost call, and a missed call neither clears nor adds one" {
  (stage, right) = each((seated(0s), Standing.trusted), (ended(:missed_call), Standing.lost_a_call))
  standing = any_standing()
  before = with_standing(library(earlier, [patron(called(5m))]), :lost_a_call)
  after = with_standing(library(now, [patron(stage)]), standing)
  expect sets_aside_while_unsteady(before, after, now) == (standing == right)
}

test "a machine is trusted again after just ten minutes with no gap of over a minute" {
  (steady_for, gap, right) = each(
    (9m, 1m, Standing.trusted),
    (9m, 59s, Standing.set_aside(9m + 59s)),
    (9m, 1m + 1ms, Standing.set_aside(0s)),
  )
  standing = each(any_standing(), :set_aside(9m), :set_aside(9m + 59s), :set_aside(10m))
  before = with_standing(silent_for(gap, []), :set_aside(steady_for))
  expect sets_aside_while_unsteady(before, with_standing(library(now, []), standing), now)
    == (standing == right)
}

test "only a librarian brings a machine back any sooner" {
  (actor, before) = (any_actor(), with_standing(library(now, []), :set_aside(9m)))
  expect respects_roles(before, library(now, []), actor, now) == (actor is :librarian)
}

test "a ticket can't be given other needs, another number or another PIN, or be reopened" {
  before = library(now, [patron(waiting())])
  visit = patron(each(waiting(), called()))
  expect keeps_records(before, library(now, [visit]))

  wrong = each(
    Visit { ..visit, needs: :scanner },
    Visit { ..visit, number: 9 },
    Visit { ..visit, pin: "1" },
  )
  expect not keeps_records(before, library(now, [wrong]))
  expect not keeps_records(library(now, [patron(cut_off())]), library(now, [visit]))
}

test "a new ticket can't skip the line, or have a number that may be used twice" {
  (stage, number) = (each(waiting(), called(), seated(0s)), each(7, 8, 9))
  before = State { ..library(now, []), last_number: 7 }
  after = State { ..library(now, [Visit { ..patron(stage), number }]), last_number: 8 }
  expect keeps_records(before, after) == (stage == waiting() and number == 8)
  expect not keeps_records(before, State { ..library(now, []), last_number: 6 })
}

fn any_actor() -> Actor {
  each(Actor.librarian, :machine("pc"), :machine("other"), :anonymous)
}

test "each way of ending a visit is open to one caller" {
  (reason, allowed) = each(
    (EndReason.left, Actor.anonymous),
    (:removed, :librarian),
    (:finished, :machine("pc")),
    (:missed_call, :machine("pc")),
    (:time_up, :machine("pc")),
    (:closed, :machine("pc")),
  )
  actor = any_actor()
  (before, after) = (library(now, [patron(seated(0s))]), library(now, [patron(ended(reason))]))
  expect respects_roles(before, after, actor, now) == (actor == allowed)
}

test "only a librarian adds, pauses, resumes or removes a machine, and only the machine checks in" {
  actor = any_actor()
  (open, other) = (library(none, []), each(State {}, library(none, [], is_paused: true)))
  expect respects_roles(open, other, actor, now) == (actor is :librarian)
  expect respects_roles(other, open, actor, now) == (actor is :librarian)
  expect respects_roles(open, library(now, []), actor, now) == (actor == :machine("pc"))
  expect not respects_roles(State {}, library(now, []), actor, now)
}

// Adds a closure, whose times are given from now.
fn with_closure(take state: State, from: Duration, until: Duration = 16h) -> State {
  state.hours.closures.push(Closure { from: now + from, until: now + until })
  state
}

test "only a librarian adds a closure, or drops one that isn't over" {
  (actor, until) = (any_actor(), each(0s, 1ms))
  closed = with_closure(State {}, from: -1h, until)
  expect keeps_closures(closed, closed, actor, now)
  expect keeps_closures(State {}, closed, actor, now) == (actor is :librarian)
  expect keeps_closures(closed, State {}, actor, now) == (actor is :librarian or until == 0s)
}

test "last call ends a ticket only once it has come, and not one that's displaced or called" {
  (stage, from) = (each(waiting(), waiting(is_displaced: true), called()), each(15m, 15m + 1ms))
  before = with_closure(library(now, [patron(stage)]), from)
  expect keeps_minutes(before, library(now, [patron(ended(:closed))]), now)
    == (stage == waiting() and from == 15m)
}

test "a closure ends a displaced patron's visit only once it has begun, and if they're owed nothing" {
  (owed_time, from) = (each(0s, 1ms), each(0s, 1ms))
  before = with_closure(library(now, [patron(waiting(is_displaced: true), owed_time)]), from)
  expect keeps_minutes(before, library(now, [patron(ended(:closed))]), now)
    == (owed_time == 0s and from == 0s)
}

test "nobody can join during a closure, or be called from five minutes before it until it's over" {
  (before, stage, notice) = each(
    (library(now, []), waiting(), 0s),
    (library(now, [patron(waiting(is_displaced: true))]), called(), 5m),
    (silent_for(3m, [patron(called(10s))]), called(), 5m),
  )
  (from, until, is_open) = each(
    (notice + 1ms, 1h, true),
    (notice, 1h, false),
    (0s, 1h, false),
    (-1h, 1ms, false),
    (-1h, 0s, true),
  )
  after = library(now, [patron(stage)])
  expect keeps_hours(with_closure(before, from, until), after, now) == is_open
}

test "a ticket that last night's closure should have ended can't be called" {
  was = each(patron(waiting()), patron(waiting(is_displaced: true), 0s))
  before = with_closure(library(now, [was]), from: -16h, until: 0s)
  expect not keeps_hours(before, library(now, [Visit { ..was, stage: called() }]), now)
}

test "a first session has to be guaranteed just the usual time, or just the time until closing" {
  (from, right) = each((2h, 60m), (28m, 28m), (0s, 0s), (-1h, 0s))
  given = each(0s, 27m, 28m, 29m, 60m, 2h)
  before = with_closure(library(now, [patron(called())]), from)
  expect keeps_minutes(before, library(now, [patron(seated(0s), given)]), now) == (given == right)
}

test "closing can't shorten a session that's running, or one that makes up for a failure" {
  was = each(patron(seated(0s)), patron(called(), 40m), Visit {
    ..patron(called()),
    has_lost_seat: true,
  })

  before = with_closure(library(now, [was]), from: 28m)
  sitting = Visit { ..was, stage: seated(0s) }
  expect keeps_minutes(before, library(now, [sitting]), now)
  expect not keeps_minutes(before, library(now, [Visit { ..sitting, guaranteed: 28m }]), now)
}

test "a lost seat has to be recorded, and can't be made up or forgotten" {
  (stage, had_lost_seat) = each((seated(0s), false), (called(), false), (called(), true))
  has_lost_seat = each(true, false)
  before = library(now, [Visit { ..patron(stage), has_lost_seat: had_lost_seat }])
  after = library(now, [Visit { ..patron(waiting(is_displaced: true)), has_lost_seat }])
  expect keeps_records(before, after) == (has_lost_seat == (had_lost_seat or stage == seated(0s)))
}

test "closing can end a session only while closed, after its minutes and a full warning" {
  (used, shown) = (each(60m - 10s, 60m - 11s), each(290s, 289s))
  (from, until) = each((0s, 1h), (1ms, 1h), (-1h, 0s))
  before = with_closure(library(earlier, [patron(seated(used, :shown_for(shown)))]), from, until)
  after = library(now, [patron(ended(:closed))])
  expect keeps_minutes(before, after, now) == (used == 60m - 10s)
  expect warns_in_full(before, after, now) == (shown == 290s)
  expect ends_only_for_someone(before, after, now) == (from == 0s)
}

test "silence moves a seated patron only after two minutes of a closure, with all their minutes" {
  (silence, from, until, is_dead) = each(
    (2m + 1ms, -1h, 1h, true),
    (2m, -1h, 1h, false),
    (1h, -2m, 1h, false),
    (1h, -30m, -28m, false),
    (1h, -30m, -28m + 1ms, true),
  )
  before = with_closure(silent_for(silence, [patron(seated(20m))]), from, until)
  front = waiting(is_displaced: true)
  moved = silent_for(silence, [patron(front, 40m)])
  expect keeps_places_in_line(before, moved, now) == is_dead
    and keeps_minutes(before, moved, now) == is_dead
  expect warns_in_full(before, silent_for(silence, [patron(ended(:closed))]), now) == is_dead
  for wrong in [patron(front, 39m), patron(called(), 39m), patron(ended(:closed))] {
    expect not keeps_minutes(before, silent_for(silence, [wrong]), now)
  }
}

test "a paused machine's patron can end as closed only if their session was dead and used up" {
  (silence, used) = (each(2m, 3m), each(59m, 60m))
  before = with_closure(silent_for(silence, [patron(seated(used))]), from: -1h)
  after = library(now - silence, [patron(ended(:closed))], is_paused: true)
  expect makes_up_for_faults(before, after, now) == (silence == 3m and used == 60m)
}

fn moved_up(is_displaced: Bool = false, since: Moment = earlier) -> Stage {
  :waiting(Place { since, is_displaced, is_moved_up: true })
}

test "only a librarian moves a ticket up" {
  (actor, is_displaced) = (any_actor(), each(true, false))
  before = library(now, [patron(waiting(is_displaced))])
  after = library(now, [patron(moved_up(is_displaced))])
  expect respects_roles(before, after, actor, now) == (actor is :librarian)
}

test "moving a ticket up can't put it at the front, restart its wait, or be undone" {
  (before, after) = (library(now, [patron(waiting())]), library(now, [patron(moved_up())]))
  expect keeps_places_in_line(before, after, now) and not keeps_places_in_line(after, before, now)

  wrong = each(moved_up(is_displaced: true), moved_up(since: now))
  expect not keeps_places_in_line(before, library(now, [patron(wrong)]), now)
}

test "moving a ticket up can't change its minutes, or touch another ticket" {
  (plain, moved) = (patron(waiting()), patron(moved_up()))
  before = library(now, [plain, plain])
  expect moves_up_alone(before, library(now, [moved, plain]))
  expect not moves_up_alone(before, library(now, [patron(moved_up(), 59m), plain]))

  other = each(moved, patron(waiting(), 59m), patron(ended(:removed)))
  expect not moves_up_alone(before, library(now, [moved, other]))
}

test "a new ticket, or one that's back in the line, can't already be moved up" {
  before =
    each(library(now, []), library(now, [patron(called())]), library(now, [patron(seated(0s))]))
  expect not moves_up_alone(before, library(now, [patron(moved_up(each(true, false)))]))
}
