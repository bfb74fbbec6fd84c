# Library computer waiting list

An HTTP service where a library's free computers claim the next suitable patron, and sessions extend
until someone waiting needs that kind of machine.

A machine is `short_stay`, `ordinary`, `scanner`, `accessible` or `accessible_scanner`, and a patron
asks for the plainest of those that will do. A short stay is guaranteed 15 minutes, and any other 60.
Extra time ends after a 5-minute warning. NOTES.md has the finer rules.

## Running it

    stet build
    export TOKEN=$(python3 -c 'import secrets; print(secrets.token_hex(16))')
    LIBRARIAN_TOKENS=lee:$TOKEN tmp/main &

`LIBRARIAN_TOKENS` is `name:token` pairs, separated by commas. The service listens on `HOST` and
`PORT` (127.0.0.1:8080), and keeps its data in the folder `DATA` (data/). If it's called by a domain
name, put that in `HOSTS`.

The service logs to standard error, and every check-in adds a line of about 120 bytes. That's about 1 MB
a day for each machine that stays on, so the log needs rotating.

```sh
field() { python3 -c "import json, sys; print(json.load(sys.stdin)['$1'])"; }
post() { curl -s "127.0.0.1:8080$1" --json "$2" ${3:+--oauth2-bearer "$3"}; }

KEY=$(post /machines '{"name": "pc-1", "kind": "scanner"}' $TOKEN | field key)
PIN=$(post /tickets '{"needs": "scanner"}' | field pin)
post /machine/check-in '{"shows_warning": false}' $KEY
# {"show":"calling","number":1,"seconds_to_arrive":300}
post /machine/start "{\"pin\": \"$PIN\"}" $KEY
# {"show":"session","number":1,"guaranteed_seconds_left":3600}
curl -s 127.0.0.1:8080/waits --oauth2-bearer $TOKEN
```

## Routes

Patrons don't sign in. Machines and librarians send their key or token as a bearer token. Errors look
like `{"error": "wrong_pin", "message": "…"}`. To retry a join safely, send a random
`idempotency-key` header. Keep it secret, since anyone at the same address who sends it within a day is
shown that ticket.

| Caller | Route | What it does |
|-|-|-|
| Patron | `POST /tickets` `{needs}` | Joins. The ticket has a secret `id`, a `number` and a `pin` |
| | `GET /tickets/:id` | Shows their position, their machine, or why their visit ended |
| | `DELETE /tickets/:id` | Gives up their place or their session |
| | `GET /closures` | Lists the closures that aren't over |
| Machine | `POST /machine/check-in` `{shows_warning}` | Asks what to show, and claims the next patron if it can |
| | `POST /machine/start` `{pin}` | Starts the session of the patron that it's calling |
| | `POST /machine/finish` `{number}` | Logs that patron out |
| Librarian | `POST /machines` `{name, kind}` | Adds a machine, and shows its `key` once |
| | `GET /machines` | Shows each machine's screen, `is_in_touch`, `is_set_aside` and `missed_calls` |
| | `POST /machines/:name/pause` | Takes it out of use, and sends its patron to the front |
| | `POST /machines/:name/resume` | Puts it back in use, even if it's set aside, and clears its `missed_calls` |
| | `DELETE /machines/:name` | Pauses and removes it, and revokes its key |
| | `GET /line` | Lists the waiting tickets from the front, each with `is_displaced` and `is_moved_up` |
| | `POST /line/:number/move-up` | Moves a waiting ticket up the line |
| | `DELETE /line/:number` | Removes a waiting ticket |
| | `GET /waits` | For each kind: `working_machines`, `waiting_now`, `called_in_last_day` and `never_called_in_last_day` |
| | `PUT /closures` `{closures}` | Replaces the list of times when the library is closed |

`GET /waits` gives the count, average and longest of each sort of wait. `never_called_in_last_day` covers
tickets that were given up, removed or ended by last call without ever being called. Each is timed from
joining to its end, but never past closing.

A machine should check in about every 10 seconds, and at once when it puts up a warning. Each reply's
`show` is `free`, `closed`, `paused`, `calling`, `session` or `warning`, and a warning's `reason` is
`line` or `closing`. The machine logs its patron out when `show` is no longer `session` or `warning`, and
never by a countdown of its own. Its requests are safe to send again, and any `idempotency-key` on them
is ignored. A `start` or `finish` that starts or ends no session doesn't count as hearing from the machine,
for any rule or report, so it has to go on checking in.

While a machine is calling someone, its silences of over a minute add up, each in full, including one that's
still under way. Once they total over two minutes, the call is taken back, and the patron goes to the front
of the line.

A machine is **set aside** once two of its calls are taken back for silence, with no session started there
between them. Like a paused one, it calls nobody and isn't counted as free or working, though it shows `free`
or `closed` unless it's paused too. That lasts until it has since checked in for ten minutes with no gap of
over a minute, or is resumed. Coming back, or any resume, starts the count afresh. This has limits:
- A machine is trusted again after ten steady minutes, even if it's still faulty, and can then lose two more
  calls. So several such machines could still take turns to keep a patron waiting.
- Until then it's unused even if no other machine will do. Resume it if you know that it's sound.
- The service's own outage counts as silence, so two of those can set a sound machine aside.

The service can't tell a broken keyboard from a patron who has gone home, so a missed call always costs
the ticket. A machine that checks in but takes no PIN ends a ticket every 5 minutes until it's paused.
Librarians can spot one by its `missed_calls`, the number of tickets in a row that ended there as
`missed_call`. That goes back to 0 when a session starts there, or when it's resumed, paused or not.

## Moving a ticket up

To help a patron who can't wait, or who missed their call and has taken a new ticket, send its number:

    curl -X POST 127.0.0.1:8080/line/17/move-up --oauth2-bearer $TOKEN

The answer is 204, or 404 if that ticket isn't waiting. Moving it up again changes nothing. The line is
in this order, and by ticket number within each group:

1. Patrons whose machine failed, with any of them who were moved up first.
2. Other tickets that were moved up.
3. Patrons who need equipment.
4. Everyone else.

Calls and warnings follow that order. So a moved-up patron may get the last scanner ahead of someone who
needs it, if nothing plainer is free. They still wait out other patrons' guaranteed minutes and warnings.

A move lasts until the ticket is called, and can't be undone. It doesn't change the ticket's minutes,
when its wait began, or what last call does to it.

## Closing

Send every closure that's to come, and any that's under way, since each list replaces the last. It takes
up to 400, in order and with a gap between each and the next:

    {"closures": [{"from": "2027-01-08T17:00:00.000Z", "until": "2027-01-09T09:00:00.000Z"}]}

| When | What happens |
|-|-|
| In the last hour | A first session is guaranteed no more than the time until closing |
| 15 minutes before | Joining gets 409 `closed`. Waiting tickets end as `closed`, unless their machine failed |
| 5 minutes before | Nobody is called from now until reopening. Every session with at most 5 guaranteed minutes left is warned |
| While closed | An empty machine shows `closed`, and no longer `free`. A session ends as `closed` once its guarantee and its warning are over |
| At reopening | Those who kept their place are called first, and have the usual 5 minutes to sit down |

**A session can run past closing** if:
- its patron sat down before the closure was sent or moved earlier. They keep their minutes.
- it makes up for a failed machine. It has all of the unused minutes.
- it began in the last 5 minutes, or after closing on an earlier call. It still gets a whole warning.
- its machine hid the warning, or was out of touch for over a minute. That time isn't counted.

**To send that patron home, pause their machine, no sooner than 5 minutes before closing.** That saves
their remaining minutes, and a place at the front, for reopening. Pausing any sooner may get them called to
another machine, and if they've gone, the missed call costs them those minutes. Resume the machine
afterwards. A patron with no guaranteed minutes left ends as `closed` instead, and one who logs out gives up
the rest.

**Switch machines off only once they show `closed`.** A session fails when its machine is silent for over two
minutes of a closure. If its patron has any guaranteed time left, even seconds, they keep the front
overnight, and a machine spends 5 minutes calling them in the morning.

**The service's own outage during a closure counts as the machines' silence.** So one of over two minutes
logs out everyone who is still seated, with no warning. They keep any guaranteed minutes, and the front.

## What's proved

The proofs are about the stored data, and about requests that don't panic. They trust the store's
library and the server's clock. They don't cover how a request is read or a reply is sent, or what a
machine really shows. So a broken machine that still checks in uses up its patron's minutes until it's paused.

In these rules:
- A machine is *free* if it has no patron, isn't paused or set aside, and was heard from in the last minute.
- A call *fails* when its machine is paused or removed, or when its gaps of over a minute add up to over two
  minutes. A session fails when its machine is paused, removed, or silent for over two minutes on end during
  a closure. The patron who then waits again is *displaced*.
- A session has *stalled* if a warning on it fell behind, because its machine hid it or was silent.

**Proved of every route and background job** (src/promises.stet, whose rules are also checked at every change):
- A patron loses their seat only when their guaranteed minutes are used up and five minutes of warning
  have been counted, unless they leave or log out, or their session fails.
- When a session is ended that way, either the library is closed, or the machine goes at once to a
  waiting patron who can use it.
- A first session is guaranteed the usual time or the time until closing, whichever is less, and nothing
  if it starts while closed. A later one has exactly the unused minutes, whatever the closures are.
- Minutes, warnings and calls are counted down only by the time between their machine's requests, and
  not by a gap of over a minute.
- A call is missed only after five minutes. That ends the ticket, along with any minutes that it's owed.
- A call is taken back only if it fails.
- Pausing or removing a machine displaces its patron, unless closing was already due to end their visit.
- A displaced patron has exactly their unused minutes, and is ahead of everyone who isn't displaced for as
  long as they wait. Only a failure displaces anyone. Being ahead doesn't always mean being called first,
  as the rules on passing over say below.
- Closing ends a ticket without a warning in just two cases. One is a waiting ticket that isn't displaced,
  from 15 minutes before closing. The other is a patron with no guaranteed minutes left, once the closure
  has begun, who is displaced or whose session has failed.
- Nobody joins while the library is closed, or is called from five minutes before closing until reopening.
- Nobody is called to a machine that's paused, is set aside or lacks what they need.
- A machine is set aside when, and only when, a second call of its own is taken back for silence. The count
  starts afresh when a session starts there, or it comes back. It comes back when it has been heard from for
  ten minutes with no gap of over a minute. The only other way for it to come back, or for its count to be
  cleared, is a change in which it isn't heard from, as a resume is.
- A session counts as stalled only once a warning has fallen over two minutes behind.
- Moving a ticket up changes nothing else about it, and no other ticket. It stays moved up for the rest
  of that wait, and no longer.
- A ticket starts in the line, with a higher number than any before it. Its needs, number and PIN never
  change, it's never reopened, and a machine's kind never changes.

**Proved of every call of a patron** (src/turns.stet):
- Patrons with the same needs are called in the line's order.
- A machine passes over a patron who could use it only if another that suits them is free. One whose
  session has just been ended may also pass over them if another that suits them can be warned, and
  hasn't stalled. So a displaced or moved-up patron may wait out a warning while someone behind them is called.
- Nobody is called to a machine while a plainer one that would do is free and suits nobody else in the line.
- No session is ended for a patron while a machine that would do for them is free and suits nobody else
  in the line.

**Proved of a check-in,** which makes all of today's calls and warnings (src/serving.stet, in the terms
of src/duties.stet, src/fairness.stet and src/plans.stet). The first three go further than the rules above, since they
share the machines among the whole line, one to a patron:
- A free machine takes a patron only if every plainer free one that they could use is needed too.
- It passes over a patron who could use it, or stays free while calls are allowed, only if there's
  another free machine for them.
- Apart from closing, a session is warned or ended only if the free machines leave out someone who could
  use its machine. Every plainer machine that suits them and can be warned must be needed too, or have
  stalled.
- A session is warned only in its last five guaranteed minutes or later.
- If a machine doesn't report a warning that it was asked to show, its session goes on, and none of the
  warning counts. The exception is a session that had already failed.
- Every call whose silences add up to over two minutes is taken back. Its patron is displaced, or gets a
  whole new call from the machine that's asking.
- From five minutes before closing until reopening, the machine's session is warned if it has at most five
  guaranteed minutes left. While closed, it's ended once its guarantee and its warning are over.
- Whatever closing has made due is done first, even if that closure is over by now. The same goes for a join.
- A check-in never records that a patron left or logged out.

**Proved of other actions** (src/floor.stet, src/serving.stet and src/api/screens.stet). That each route passes on what was
sent is only tested, and a change can still be refused if it can't be saved, as on a full disk:
- A known machine is never refused a check-in, a pause or a resume, and a resume leaves it trusted with
  nothing counted. A new name is accepted up to the limit.
- No join is accepted from 15 minutes before closing until reopening.
- A called patron's PIN starts their session, and no other PIN does.
- A `start` or `finish` that's accepted, but starts or ends no session, doesn't count as hearing from the machine.
- A seated patron's screen is their warning if they have one, and otherwise their session, unless the
  machine is paused.
- Any waiting ticket can be moved up, and no other. That leaves nobody ahead of it but displaced patrons,
  and moved-up tickets with lower numbers. Everyone keeps their minutes, and no other ticket passes anyone.
  It doesn't follow that the ticket is called any sooner, and it can be called a few minutes later.

**Only checked at run time:**
- At every change, no machine has two patrons.
- At every change, only a librarian adds, pauses, resumes or removes a machine, ends its time set aside early,
  removes or moves up a ticket, or adds or cancels a closure. Only a machine itself checks in, logs its
  patron out or times them out. A visit ends as `left` only in a change that has no signed-in caller.
- A list of closures that's sent has at most 400, in order.
- Whenever the line is read, nobody is in it twice.

**Only tested:**
- That a session is warned and ended for the line when it should be, whose ends first, and that a warning
  stays where it is.
- That the line keeps moving, even past faulty machines, and that a call is over in 8 minutes while any
  machine keeps checking in.
- That the free machines, and then those that can be warned, are each shared among as many patrons as they
  could be, and those nearest the front.
- That joining, leaving, logging out and removing a machine or a ticket are accepted.
- Signing in, who may read each route, and that only its patron can give up a ticket.
- That replies to others don't depend on a ticket's id or PIN (src/access.tests, where a new route has to
  be added).
- The count of missed calls, and that no call depends on it.
- That a list of closures is stored as sent, and that what it makes due is done within 15 seconds with no
  requests.
- The replies, including positions, the times on a screen, the `closed` screen and a warning's `reason`.
- The report of waits, which count from a reopening, and that it has every ticket that was never called.
- Recovery from crashes and disk faults.

test/full_library.py and test/full_closing.py run the built service at its limits. slow/lost_calls.py takes
back two calls from each of 1,000 machines, and slow/missed_closure.py fails a session on each. Those
two need over two minutes, so they're run by hand.
