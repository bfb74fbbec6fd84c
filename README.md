# Library computer waiting list

An HTTP service where a library's free computers claim the next suitable patron, and sessions extend
until someone waiting needs that kind of machine.

A machine is `short_stay`, `ordinary`, `scanner`, `accessible` or `accessible_scanner`, and a patron
asks for the plainest of those that will do. A short stay is guaranteed 15 minutes, and any other 60.
Extra time ends after a 5-minute warning. NOTES.md has the finer rules.

## Running it

    stet build
    export TOKEN=$(python3 -c 'import secrets; print(secrets.token_hex(16))')
    LIBRARIAN_TOKENS=lee:$TOKEN tmp/main &

`LIBRARIAN_TOKENS` is `name:token` pairs, separated by commas. The service listens on `HOST` and
`PORT` (127.0.0.1:8080), and keeps its data in the folder `DATA` (data/). If it's called by a domain
name, put that in `HOSTS`.

The service logs to standard error, and every check-in adds a line of about 120 bytes. That's about 1 MB
a day for each machine that stays on, so the log needs rotating.

```sh
field() { python3 -c "import json, sys; print(json.load(sys.stdin)['$1'])"; }
post() { curl -s "127.0.0.1:8080$1" --json "$2" ${3:+--oauth2-bearer "$3"}; }

KEY=$(post /machines '{"name": "pc-1", "kind": "scanner"}' $TOKEN | field key)
PIN=$(post /tickets '{"needs": "scanner"}' | field pin)
post /machine/check-in '{"shows_warning": false}' $KEY
# {"show":"calling","number":1,"seconds_to_arrive":300}
post /machine/start "{\"pin\": \"$PIN\"}" $KEY
# {"show":"session","number":1,"guaranteed_seconds_left":3600}
curl -s 127.0.0.1:8080/waits --oauth2-bearer $TOKEN
```

## Routes

Patrons don't sign in. Machines and librarians send their key or token as a bearer token. Errors look
like `{"error": "wrong_pin", "message": "…"}`. To retry a join safely, send a random
`idempotency-key` header. Keep it secret, since anyone at the same address who sends it within a day is
shown that ticket.

| Caller | Route | What it does |
|-|-|-|
| Patron | `POST /tickets` `{needs}` | Joins. The ticket has a secret `id`, a `number` and a `pin` |
| | `GET /tickets/:id` | Shows their position, their machine, or why their visit ended |
| | `DELETE /tickets/:id` | Gives up their place or their session |
| | `GET /closures` | Lists the closures that aren't over |
| Machine | `POST /machine/check-in` `{shows_warning}` | Asks what to show, and claims the next patron if it can |
| | `POST /machine/start` `{pin}` | Starts the session of the patron that it's calling |
| | `POST /machine/finish` `{number}` | Logs that patron out |
| Librarian | `POST /machines` `{name, kind}` | Adds a machine, and shows its `key` once |
| | `GET /machines` | Shows each machine's screen, whether it's in touch, and its `missed_calls` |
| | `POST /machines/:name/pause` | Takes it out of use, and sends its patron to the front |
| | `POST /machines/:name/resume` | Puts it back in use, and clears its `missed_calls` |
| | `DELETE /machines/:name` | Pauses and removes it, and revokes its key |
| | `GET /line` | Lists the waiting tickets from the front, each with `is_displaced` and `is_moved_up` |
| | `POST /line/:number/move-up` | Moves a waiting ticket up the line |
| | `DELETE /line/:number` | Removes a waiting ticket |
| | `GET /waits` | For each kind: working machines, and the count, average and longest of the current waits and the last day's |
| | `PUT /closures` `{closures}` | Replaces the list of times when the library is closed |

A machine should check in about every 10 seconds, and at once when it puts up a warning. Each reply's
`show` is `free`, `closed`, `paused`, `calling`, `session` or `warning`, and a warning's `reason` is
`line` or `closing`. The machine logs its patron out when `show` is no longer `session` or `warning`, and
never by a countdown of its own. Its requests are safe to send again, and any `idempotency-key` on them
is ignored. If it goes over two minutes without checking in while it's calling someone, the call is taken
back and they go to the front of the line.

The service can't tell a broken keyboard from a patron who has gone home, so a missed call always costs
the ticket. A machine that checks in but takes no PIN ends a ticket every 5 minutes until it's paused.
Librarians can spot one by its `missed_calls`, the number of tickets in a row that ended there as
`missed_call`. That goes back to 0 when a session starts there, or when it's resumed, paused or not.

## Moving a ticket up

To help a patron who can't wait, or who missed their call and has taken a new ticket, send its number:

    curl -X POST 127.0.0.1:8080/line/17/move-up --oauth2-bearer $TOKEN

The answer is 204, or 404 if that ticket isn't waiting. Moving it up again changes nothing. The line is
in this order, and by ticket number within each group:

1. Patrons whose machine failed, with any of them who were moved up first.
2. Other tickets that were moved up.
3. Patrons who need equipment.
4. Everyone else.

Calls and warnings follow that order. So a moved-up patron may get the last scanner ahead of someone who
needs it, if nothing plainer is free. They still wait out other patrons' guaranteed minutes and warnings.

A move lasts until the ticket is called, and can't be undone. It doesn't change the ticket's minutes,
when its wait began, or what last call does to it.

## Closing

Send every closure that's to come, and any that's under way, since each list replaces the last. It takes
up to 400, in order and with a gap between each and the next:

    {"closures": [{"from": "2027-01-08T17:00:00.000Z", "until": "2027-01-09T09:00:00.000Z"}]}

| When | What happens |
|-|-|
| In the last hour | A first session is guaranteed no more than the time until closing |
| 15 minutes before | Joining gets 409 `closed`. Waiting tickets end as `closed`, unless their machine failed |
| 5 minutes before | Every session with at most 5 guaranteed minutes left is warned |
| While closed | Nobody is called. A session ends as `closed` once its guarantee and its warning are over |
| At reopening | Those who kept their place are called first, and have the usual 5 minutes to sit down |

**A session can run past closing** if:
- its patron sat down before the closure was sent or moved earlier. They keep their minutes.
- it makes up for a failed machine. It has all of the unused minutes.
- it began in the last 5 minutes, or after closing on an earlier call. It still gets a whole warning.
- its machine hid the warning, or was out of touch for over a minute. That time isn't counted.

**To send that patron home, pause their machine.** That saves their remaining minutes, and a place at
the front, for reopening. Resume the machine afterwards. Switching it off saves them too, after two
minutes of the closure, and needs no resume. A patron with no guaranteed minutes left ends as `closed`
instead, and one who logs out gives up the rest.

## What's proved

The proofs are about the stored data, and about requests that don't panic. They trust the store's
library and the server's clock, and say nothing of how a reply is sent or of what a machine really shows.

Of every route and background job, and also checked at every change (src/promises.stet):
- A patron loses their seat only when their guaranteed minutes are used up and five minutes of warning
  have been counted, unless they leave or log out, or their machine is paused, removed or silent for
  over two minutes of a closure.
- Either the library is then closed, or their machine goes at once to a patron who was waiting, or whose
  call or session has just failed, and whose needs it already met.
- A first session is guaranteed the usual time or the time until closing, whichever is less, and nothing
  if it starts while closed. A later one has exactly the unused minutes, whatever the closures are.
- A closure ends a ticket without a warning only if it's waiting after last call and isn't displaced, or
  if the closure has begun, it's owed no minutes, and it's displaced or its machine has been silent as
  above. Any other patron whom that silence moves keeps exactly their minutes, at the front or on a new call.
- Nobody joins or is called while the library is closed.
- A session counts as stalled only once a warning has fallen over two minutes behind.
- A call is missed only after five minutes. It's taken back only from a machine that's paused, removed
  or silent for over two minutes. Its patron keeps exactly their minutes, and either waits again at the
  front or is given a whole new call.
- Minutes, warnings and calls are counted down only by the time between their machine's requests, and
  not by a gap of over a minute.
- The patron of a machine that's paused or removed waits again with exactly their unused minutes,
  ahead of everyone whose machine hasn't failed. They stay ahead of those for as long as they wait, and
  the front is given only to them and to those whose calls or sessions went silent. The exception is a
  silent session with no minutes left, which the closure may end first.
- Moving a ticket up changes nothing else about it, and no other ticket. It stays moved up for the rest
  of that wait, and no longer.
- Nobody is called to a machine that's paused or lacks what they need.
- A ticket starts in the line, with a higher number than any before it. Its needs, number and PIN never
  change, it's never reopened, and a machine's kind never changes.

Of every route and background job, with no check at run time (src/turns.stet):
- Patrons with the same needs are called in the line's order.
- A machine passes over a patron who could use it only if another that suits them is free. One whose
  session has just been ended may also pass over them if another that suits them can be warned, and
  hasn't stalled.
- No machine is taken while a plainer one that would do is free and suits nobody else in the line. Nor
  is a session ended while any such machine is free.

The last two don't count how many patrons need that other machine. These do, and are proved of the
check-in, which makes all of today's calls (src/floor.stet, in the terms of src/fairness.stet and
src/plans.stet). They go by the whole stored line, and by exactly the machines that are free or can be
warned:
- A free machine takes a patron only if every plainer one that they could use is needed too.
- It passes over a patron who could use it, or stays free while the library is open, only if there's
  another free machine for them.
- Apart from closing, a session is warned or ended only if the free machines leave out someone who could
  use its machine, and every plainer machine that suits them and can be warned is needed too, or has
  stalled.
- A session is warned only in its last five guaranteed minutes or later. A check-in that doesn't
  report a warning that it was asked for ends no session, and leaves none of the warning counted,
  unless the session had already failed by its silence in a closure.
- A check-in leaves nobody called to a machine that has been silent for over two minutes. Each such
  patron starts a new wait at the front, or is called afresh by the machine that's asking.
- From five minutes before closing until reopening, a check-in leaves its machine's session warned if it
  has at most five guaranteed minutes left. While closed, it ends one whose guarantee and warning are over.
- A check-in, like a join that's accepted, first ends every ticket and fails every session that the stored
  closures have made due, even those closures that are over. No join is accepted from last call.
- A check-in never records that a patron left or logged out.

Of the actions in src/floor.stet, once a route has let the caller in: a known machine is never refused a
check-in, a pause or a resume, a new name is accepted up to the limit, and a called patron's PIN starts
their session, as no other does. The screen that's worked out for a seated patron's machine is their
warning if they have one, and otherwise their session, unless it's paused (src/api/screens.stet).

Moving up is accepted for every waiting ticket, and for no other. It leaves nobody ahead of that ticket but
patrons whose machine failed, and moved-up tickets with lower numbers. Everyone keeps their minutes, and
no other ticket passes anyone.

**Only checked at run time:**
- At every change, no machine has two patrons.
- At every change, only a librarian adds, pauses, resumes or removes a machine, removes or moves up a
  ticket, or adds or cancels a closure. Only a machine itself checks in, logs its patron out or times them
  out. A visit ends as `left` only in a change that has no signed-in caller.
- A list of closures that's sent has at most 400, in order.
- Whenever the line is read, nobody is in it twice.

**Only tested:** that a session is warned and ended when it should be, and whose ends first; that a
warning stays where it is; that the line keeps moving, even past faulty machines; that the free machines,
and then those that can be warned, are each shared among as many patrons as they could be, and those
nearest the front; that joining, leaving, logging out and removing a machine or a ticket are accepted;
signing in, and who may read each route; that only its patron can give up a ticket; that today's replies
to others don't depend on a ticket's id or PIN (src/access.tests, where a new route has to be added); the
count of missed calls, and that no call depends on it; that what closing makes due is done within 15
seconds with no requests; that a list of closures is stored as sent; the `closed` screen and a warning's
`reason`; the replies and the report of waits, which count from a reopening; and recovery from crashes
and disk faults.

test/full_library.py and test/full_closing.py run the built service at its limits. slow/dead_calls.py takes
back a call from each of 1,000 machines at once, and slow/missed_closure.py fails a session on each. Those
two need over two minutes, so they're run by hand.
