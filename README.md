# Library computer waiting list

This is an HTTP service that shares a public library's computers among its patrons. Patrons join one line and
say what equipment they need, and each free computer, or *machine*, asks the service whom to serve next. A
session goes on past its guaranteed time for as long as nobody who is waiting needs that machine.

## How a visit goes

1. **The patron joins the line,** and gets a ticket with a number and a PIN. They ask for the plainest kind of
   machine that will do, which is `short_stay`, `ordinary`, `scanner`, `accessible` or `accessible_scanner`.
2. **A machine calls them.** Each machine checks in about every 10 seconds. A free one is given a patron whom
   it suits, and shows their number. The plainest machines are used first, so that equipment stays available.
3. **They sit down and type their PIN.** They have 5 minutes to do so. A missed call ends the ticket.
4. **They use the machine.** A short stay is guaranteed 15 minutes on any machine, and any other visit 60.
   After that, either kind goes on as extra time.
5. **They leave.** They can log out at any time. If someone who is waiting needs the machine, or the library
   is closing, the screen shows a 5-minute warning. The session ends once that and the guaranteed minutes are
   both over.

If a machine breaks, a librarian pauses it. Its patron is then *displaced*, which means that they go to the
front of the line with the guaranteed minutes that they haven't used.

The rest of this page says how to run the service, what's proved of it, and what its routes do. NOTES.md has
the finer rules.

## Running it

This takes one patron through a whole visit. Run it from the project's folder, with `stet`, `python3` and
`curl` installed. The first build takes a minute or two.

```sh
stet build
TOKEN=$(python3 -c 'import secrets; print(secrets.token_hex(16))')
LIBRARIAN_TOKENS=lee:$TOKEN DATA=$(mktemp -d) PORT=8080 tmp/main 2>server.log &
curl -s -o /dev/null --retry 10 --retry-connrefused 127.0.0.1:8080/healthz

field() { python3 -c "import json, sys; print(json.load(sys.stdin)['$1'])"; }
post() { curl -s -w '\n' "127.0.0.1:8080$1" --json "$2" -H "authorization:${3:+ Bearer $3}"; }

# A librarian adds a machine, and a patron joins the line.
KEY=$(post /machines '{"name": "pc-1", "kind": "scanner"}' $TOKEN | field key)
PIN=$(post /tickets '{"needs": "scanner"}' | field pin)

# The machine calls the patron, who sits down, and later logs out.
post /machine/check-in '{"shows_warning": false}' $KEY
post /machine/start "{\"pin\": \"$PIN\"}" $KEY
post /machine/finish '{"number": 1}' $KEY

kill $!
```

The last three requests print what the machine should show:

```json
{"show":"calling","number":1,"seconds_to_arrive":300}
{"show":"session","number":1,"guaranteed_seconds_left":3600}
{"show":"free"}
```

`LIBRARIAN_TOKENS` is `name:token` pairs, separated by commas. The service listens on `HOST` and
`PORT` (127.0.0.1:8080), and keeps its data in the folder `DATA` (data/). If it's called by a domain
name, put that in `HOSTS`.

The service logs to standard error, and every check-in adds a line of about 120 bytes. That's about 1 MB
a day for each machine that stays on, so the log needs rotating.

There may be 1,000 machines and 2,000 waiting patrons, though a displaced patron always gets back in. One
address may join or leave 120 times a minute. A machine's name is 1 to 40 of `a-z`, `0-9` and `-`.

## What's proved, and what's only tested

**SPEC.md's four promises are proved of every route and background job,** with the exceptions given here. They
are also checked whenever the data changes. A machine *fails* when it's paused or removed, or when it's silent
for over two minutes of a call or, during a session, of a closure.

1. **Nobody loses their guaranteed minutes.** A seated patron has all of them, unless they leave or log out.
   A first session is guaranteed the usual time or the time until closing, whichever is less, and nothing if
   it starts while closed. A ticket ends, along with any minutes that it's owed, if its patron misses a
   five-minute call or a librarian removes it from the line. From 15 minutes before closing, a waiting ticket
   also ends unless it's displaced.
2. **Extra time ends only after a full warning** of five minutes, unless the patron leaves or logs out, or their
   machine fails. Minutes and warnings are counted only between a machine's requests, and not across a gap of
   over a minute.
3. **A session is ended only for someone who can use that machine,** and who is called to it at once, or because
   the library is closed. This has the same exceptions as the second promise.
4. **A patron whose machine fails goes to the front with exactly their unused minutes.** A pause or a removal
   does that at once. For silence, it's proved of the next check-in from any machine, which may call them again
   straight away. While they wait, they're ahead of everyone who isn't displaced, and only a failure displaces
   anyone. If they have no guaranteed minutes left, a closure that has begun ends their visit instead.

The proofs are about the stored data, and about requests that don't panic. They trust the store's library and
the server's clock. They don't cover how a request is read or a reply is sent, or what a machine really shows.
So a broken machine that still checks in uses up its patron's minutes until it's paused.

**These are proved too,** some only of the action that does the job today, such as a check-in. A machine is
*free* if it has no patron, isn't paused or set aside (see Faulty machines), and was heard from in the last minute.
- Nobody is called to a machine that's paused, is set aside or lacks what they need. Only a called patron's own
  PIN starts their session.
- Patrons with the same needs are called in the line's order. A machine passes over a patron who could use it
  only if another that suits them is free or, when it's ending a session, could be warned instead. So a
  patron at the front may wait out a warning while someone behind them is called.
- A free machine takes a patron only if every plainer free one that they could use is needed too. While calls
  are allowed, it stays free only if there's another free machine for everyone who could use it.
- Apart from closing, a session is warned or ended only if the free machines leave out someone who could use
  its machine. A warning begins no sooner than the last five guaranteed minutes, and doesn't count unless the
  machine says that it's showing.
- Nobody joins from 15 minutes before closing, or is called from 5 minutes before, until reopening. A machine
  that checks in has its session warned and ended for closing as soon as the table under Closing allows.
- A machine is set aside just when a second call of its own is taken back for silence, counting from when a
  session last started there or it was last resumed or came back. It comes back after ten steady minutes, and
  no sooner through its own requests.
- Any waiting ticket can be moved up. That changes nobody's minutes, and no other ticket passes anyone.
- A ticket's needs, number and PIN never change, and an ended ticket stays ended.

**These are only checked as the service runs.** No machine has two patrons, and nobody is in the line twice.
Only a librarian manages machines and closures, or removes or moves up a ticket, and a machine speaks only for
itself. A list of closures is in order, and has at most 400.

**These are only tested:**
- A session is warned and ended for the line when it should be, the right one ends first, and a warning stays
  where it is.
- The line keeps moving, even past faulty machines, and a call is over in 8 minutes while any machine keeps
  checking in.
- The machines are shared among as many patrons as they could be, and those nearest the front.
- Each route passes on what was sent, and joining, leaving, logging out and removing a machine or a ticket are
  accepted. Any change can still be refused if it can't be saved, as on a full disk.
- Callers have to sign in where the routes below say so, only its patron can give up a ticket, and replies to
  others don't depend on a ticket's id or PIN.
- The replies are right, including positions, times, `missed_calls` and the report of waits.
- A list of closures is stored as sent, and what it makes due is done within 15 seconds with no requests.
- The service recovers from crashes and disk faults, and works at its limits.

`stet prove` checks the proofs, and `stet prove --list-claims` prints all of them in full. `stet test --scripts`
runs the tests. The two scripts in slow/ take over two minutes each, so they're run by hand.

## Routes

Patrons don't sign in. Machines and librarians send their key or token as a bearer token. Errors look
like `{"error": "wrong_pin", "message": "…"}`. To retry a join safely, send a random
`idempotency-key` header. Keep it secret, since anyone at the same address who sends it within a day is
shown that ticket.

| Caller | Route | What it does |
|-|-|-|
| Anyone | `GET /healthz` | Answers 200 while the service is up |
| Patron | `POST /tickets` `{needs}` | Joins. The ticket has a secret `id`, a `number` and a `pin` |
| | `GET /tickets/:id` | Shows their position, their machine, or why their visit ended |
| | `DELETE /tickets/:id` | Gives up their place or their session |
| | `GET /closures` | Lists the closures that aren't over |
| Machine | `POST /machine/check-in` `{shows_warning}` | Asks what to show, and claims the next patron if it can |
| | `POST /machine/start` `{pin}` | Starts the session of the patron that it's calling |
| | `POST /machine/finish` `{number}` | Logs that patron out |
| Librarian | `POST /machines` `{name, kind}` | Adds a machine, and shows its `key` once |
| | `GET /machines` | Shows each machine's screen, `is_in_touch`, `is_set_aside` and `missed_calls` |
| | `POST /machines/:name/pause` | Takes it out of use, and sends its patron to the front |
| | `POST /machines/:name/resume` | Puts it back in use, even if it's set aside, and clears its `missed_calls` |
| | `DELETE /machines/:name` | Pauses and removes it, and revokes its key |
| | `GET /line` | Lists the waiting tickets from the front, each with `is_displaced` and `is_moved_up` |
| | `POST /line/:number/move-up` | Moves a waiting ticket up the line |
| | `DELETE /line/:number` | Removes a waiting ticket |
| | `GET /waits` | For each kind: `working_machines`, `waiting_now`, `called_in_last_day` and `never_called_in_last_day` |
| | `PUT /closures` `{closures}` | Replaces the list of times when the library is closed |

`GET /waits` gives the count, average and longest of each sort of wait. `never_called_in_last_day` covers
tickets that were given up, removed or ended by last call without ever being called. Each is timed from
joining to its end, but never past closing.

## What a machine has to do

A machine should check in about every 10 seconds, and at once when it puts up a warning. Each reply's
`show` is `free`, `closed`, `paused`, `calling`, `session` or `warning`, and a warning's `reason` is
`line` or `closing`. The machine logs its patron out when `show` is no longer `session` or `warning`, and
never by a countdown of its own. Its requests are safe to send again, and any `idempotency-key` on them
is ignored. A `start` or `finish` that starts or ends no session doesn't count as hearing from the machine,
for any rule or report, so it has to go on checking in.

## Faulty machines

While a machine is calling someone, its silences of over a minute add up, each in full, including one that's
still under way. Once they total over two minutes, the call is *lost*. It's taken back, and the patron
goes to the front of the line.

A machine is **set aside** once two of its calls are taken back for silence, with no session started there
between them. Like a paused one, it calls nobody and isn't counted as free or working, though it shows `free`
or `closed` unless it's paused too. That lasts until it has since checked in for ten minutes with no gap of
over a minute, or is resumed. Coming back, or any resume, starts the count afresh. This has limits:
- A machine is trusted again after ten steady minutes, even if it's still faulty, and can then lose two more
  calls. So several such machines could still take turns to keep a patron waiting.
- Until then it's unused even if no other machine will do. Resume it if you know that it's sound.
- The service's own outage counts as silence, so two of those can set a sound machine aside.

The service can't tell a broken keyboard from a patron who has gone home, so a missed call always costs
the ticket. A machine that checks in but takes no PIN ends a ticket every 5 minutes until it's paused.
Librarians can spot one by its `missed_calls`, the number of tickets in a row that ended there as
`missed_call`. That goes back to 0 when a session starts there, or when it's resumed, paused or not. It has no
effect on who is called where.

## Moving a ticket up

To help a patron who can't wait, or who missed their call and has taken a new ticket, send its number:

    curl -X POST 127.0.0.1:8080/line/17/move-up --oauth2-bearer $TOKEN

The answer is 204, or 404 if that ticket isn't waiting. Moving it up again changes nothing. The line is
in this order, and by ticket number within each group:

1. Patrons whose machine failed, with any of them who were moved up first.
2. Other tickets that were moved up.
3. Patrons who need equipment.
4. Everyone else.

Calls and warnings follow that order. So a moved-up patron may get the last scanner ahead of someone who
needs it, if nothing plainer is free. They still wait out other patrons' guaranteed minutes and warnings, so
a move doesn't always get them called sooner, and can get them called a few minutes later.

A move lasts until the ticket is called, and can't be undone. It doesn't change the ticket's minutes,
when its wait began, or what last call does to it.

## Closing

Send every closure that's to come, and any that's under way, since each list replaces the last. It takes
up to 400, in order and with a gap between each and the next:

    {"closures": [{"from": "2027-01-08T17:00:00.000Z", "until": "2027-01-09T09:00:00.000Z"}]}

| When | What happens |
|-|-|
| In the last hour | A first session is guaranteed no more than the time until closing |
| 15 minutes before | Joining gets 409 `closed`. Waiting tickets end as `closed`, unless their machine failed |
| 5 minutes before | Nobody is called from now until reopening. Every session with at most 5 guaranteed minutes left is warned |
| While closed | An empty machine shows `closed`, and no longer `free`. A session ends as `closed` once its guarantee and its warning are over |
| At reopening | Those who kept their place are called first, and have the usual 5 minutes to sit down |

**A session can run past closing** if:
- its patron sat down before the closure was sent or moved earlier. They keep their minutes.
- it makes up for a failed machine. It has all of the unused minutes.
- it began in the last 5 minutes, or after closing on an earlier call. It still gets a whole warning.
- its machine hid the warning, or was out of touch for over a minute. That time isn't counted.

**To send that patron home, pause their machine, no sooner than 5 minutes before closing.** That saves
their remaining minutes, and a place at the front, for reopening. Pausing any sooner may get them called to
another machine, and if they've gone, the missed call costs them those minutes. Resume the machine
afterwards. A patron with no guaranteed minutes left ends as `closed` instead, and one who logs out gives up
the rest.

**Switch machines off only once they show `closed`.** A session fails when its machine is silent for over two
minutes of a closure. If its patron has any guaranteed time left, even seconds, they keep the front
overnight, and a machine spends 5 minutes calling them in the morning.

**The service's own outage during a closure counts as the machines' silence.** So one of over two minutes
logs out everyone who is still seated, with no warning. They keep any guaranteed minutes, and the front.
