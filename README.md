# Library computer waiting list

An HTTP service where a library's free computers claim the next suitable patron, and sessions extend
until someone waiting needs that kind of machine.

A machine is `short_stay`, `ordinary`, `scanner`, `accessible` or `accessible_scanner`, and a patron
asks for the plainest of those that will do. A short stay is guaranteed 15 minutes, and any other 60.
Extra time ends after a 5-minute warning. NOTES.md has the finer rules and the open questions.

## Running it

    stet build
    export TOKEN=$(python3 -c 'import secrets; print(secrets.token_hex(16))')
    LIBRARIAN_TOKENS=lee:$TOKEN tmp/main &

`LIBRARIAN_TOKENS` is `name:token` pairs, separated by commas. The service listens on `HOST` and
`PORT` (127.0.0.1:8080), and keeps its data in the folder `DATA` (data/). If it's called by a domain
name, put that in `HOSTS`.

```sh
field() { python3 -c "import json, sys; print(json.load(sys.stdin)['$1'])"; }
post() { curl -s "127.0.0.1:8080$1" --json "$2" ${3:+--oauth2-bearer "$3"}; }

KEY=$(post /machines '{"name": "pc-1", "kind": "scanner"}' $TOKEN | field key)
PIN=$(post /tickets '{"needs": "scanner"}' | field pin)
post /machine/check-in '{"shows_warning": false}' $KEY
# {"show":"calling","number":1,"seconds_to_arrive":300}
post /machine/start "{\"pin\": \"$PIN\"}" $KEY
# {"show":"session","number":1,"guaranteed_seconds_left":3600}
curl -s 127.0.0.1:8080/waits --oauth2-bearer $TOKEN
```

## Routes

Patrons don't sign in. Machines and librarians send their key or token as a bearer token. Errors look
like `{"error": "wrong_pin", "message": "…"}`. To retry a join safely, send a random
`idempotency-key` header.

| Caller | Route | What it does |
|-|-|-|
| Patron | `POST /tickets` `{needs}` | Joins. The ticket has a secret `id`, a `number` and a `pin` |
| | `GET /tickets/:id` | Shows their position, their machine, or why their visit ended |
| | `DELETE /tickets/:id` | Gives up their place or their session |
| Machine | `POST /machine/check-in` `{shows_warning}` | Asks what to show, and claims the next patron if it can |
| | `POST /machine/start` `{pin}` | Starts the session of the patron that it's calling |
| | `POST /machine/finish` `{number}` | Logs that patron out |
| Librarian | `POST /machines` `{name, kind}` | Adds a machine, and shows its `key` once |
| | `GET /machines` | Shows each machine's screen, and whether it's in touch |
| | `POST /machines/:name/pause` | Takes it out of use, and sends its patron to the front |
| | `POST /machines/:name/resume` | Puts it back in use |
| | `DELETE /machines/:name` | Pauses and removes it, and revokes its key |
| | `GET /line` | Lists the waiting tickets from the front |
| | `DELETE /line/:number` | Removes a waiting ticket |
| | `GET /waits` | For each kind: working machines, and the count, average and longest of the current waits and the last day's |

A machine should check in about every 10 seconds, and at once when it puts up a warning. Each reply's
`show` is `free`, `paused`, `calling`, `session` or `warning`. The machine logs its patron out when
that is no longer `session` or `warning`, and never by a countdown of its own.

## What's proved

Of every route and background job (src/promises.stet):
- A session's time is never up while it has guaranteed minutes left, and those are counted down only
  by the time between its machine's requests.
- Nor is it up until five minutes of warning have been counted in the same way.
- When it's up, its machine goes at once to a waiting patron who can use it.
- The patron of a machine that's paused or removed waits again with exactly their unused minutes,
  ahead of everyone whose machine hasn't failed.
- Nobody is called to a machine that's paused or lacks what they need.

Of the matching, given the line and the machines that are free (src/matching.stet):
- A free machine takes a patron only if every plainer one that they could use is needed too.
- It passes over a patron who could use it only if there's another free machine for them.
- Patrons with the same needs are called in the line's order.
- A busy machine is wanted only if the free ones leave out someone who could use it.

**Checked at every change:** no machine has two patrons.

**Only tested:** finding which machines are free and whose extra time ends first; that the line keeps
moving, and the matching serves as many as any could; that a warning counts only while the machine
reports showing it; the time allowed to answer a call; who may call each route; that a session
ends as `left` or `finished` only when its patron asks; the replies and the report of waits; and
recovery from crashes and disk faults.
