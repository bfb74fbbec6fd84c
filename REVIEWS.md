# Reviews

## 2027-01-08, of b037ad9

One bug, where the program doesn't do what README.md tells librarians it will. I found no panic, no broken
rule of NOTES.md, and nothing that the wrong caller could see or change.

### Bug: sending a patron home just before closing loses their minutes
- **Input.** Computers `a` and `b` are ordinary, and check in every 10 seconds. Ticket 1 sits down at `a` at
  16:40 with an hour, and then a closure from 17:00 is sent. At 16:58 a librarian pauses `a` and sends the
  patron home.
- **Right answer.** README.md says of a session that can run past closing: "To send that patron home, pause
  their machine. That saves their remaining minutes, and a place at the front, for reopening." It doesn't say
  to wait for closing. So the ticket should have 2520 seconds and position 1 in the morning.
- **What it did.** `b` called the ticket at once, and by 17:04 it had ended as `missed_call` with 0 seconds.
  The pause got the usual 204. The built service lost the minutes when paused 15 seconds before closing, and
  kept them when paused 5 seconds after. After last call, a free computer is the usual case.
- The closing ticket's case 6 wants a patron who is paused at 16:50 to be called again, so the fault may be
  in README.md's advice.

### For the owner to decide
README.md or NOTES.md allows each of these, but each could hurt a patron. I saw them all.
1. **Moving a ticket up can make it wait longer.** Sessions began at scanner `s` at 10:00 and at ordinary `a`
   at 10:04. Ticket 3, a short stay, and ticket 4, ordinary, join at 10:10. Left alone, 4 is called to `s` at
   11:00:20, and 3 to `a` at 11:04:20. If 4 is moved up at 10:59:30, it shows position 1, but 3 gets `s` at
   11:00:20 and 4 waits until 11:04:20. The scanner goes to someone who doesn't need it either way. This
   follows from "a patron at the front waits out the warning on the plainest computer that will do".
2. **A move can cost a scanner patron an hour, to save 20 seconds.** Ordinary `a` has 20 seconds of warning
   left for an ordinary ticket. That ticket is moved up as the only scanner becomes free, so it gets the
   scanner and `a`'s warning is withdrawn. The scanner patron whom it passed was still waiting 59 minutes
   later, with `a` still in extra time.
3. **Switching computers off at closing leaves tickets for the morning.** A patron sat down at 16:30, and their
   computer's last check-in was at 16:59:50. They kept the front overnight for their last 10 seconds. At 09:00
   the computer called them for 5 minutes while a new patron waited, and then showed a missed call. Any
   session that began in the last hour is open to this.
4. **Answering a call after closing costs the whole hour.** A patron who was displaced before they sat down was
   called at 16:58, and typed their PIN at 17:01. They got 0 seconds, and ended as `closed`. Had they not been
   called, they'd have kept their place and their hour.
5. **A displaced patron who misses one call loses all that they're owed,** which was 50 minutes in my run.
6. **A computer that hides its warning keeps its session.** As the only one, it kept a patron waiting for the
   hour that I ran it.
7. **Wrong PINs aren't limited.** 500 in a row each got 403, and the call stood.
8. **A clock that's a day fast for 5 seconds** ends the waiting tickets and drops that night's closure for good.

NOTES.md's open question, on whether a moved-up ticket passes a displaced patron, is still open.

### What I tried
- **On the built service:** strangers and the wrong role; repeated, reused and simultaneous idempotency keys;
  odd ticket numbers, paths and bodies; closures with offsets, leap seconds and the years 0 and 9999; moves,
  removals and check-ins at once; the limit on joins; kills; a second server on the same data; and data behind
  a link. With its data file cut in half, it starts from the first half, and says so only in the log.
- **At the limits:** 1,000 computers all under warning, 2,000 tickets with 600 moved up, 400 closures, and a
  kill part way. Every warning ran its 5 minutes, and no ticket was called twice. A round of 1,000 check-ins
  took about 4 seconds, and the service used 25 MB after the restart.
- **In simulated time:** a full disk at last call, an outage over two nights, and 150 random ten-hour days with
  closures, moves, pauses and silent computers. In those days no session ended short of its minutes or its
  warning. Once a computer that suited them could be warned, the first in line waited under 12 minutes.

## 2027-01-08, of cf52595

A second review of the same code. One new bug, where a faulty computer stops the line. The bug above is still
open.

### Bug: a computer that keeps resending a request keeps a patron from the sound ones
README.md says that a computer's requests are safe to send again. Here `a` resends one every 10 seconds, and
doesn't check in meanwhile, as it might if it can't get or read the reply. The others check in as usual.
- **Input 1, a log-out.** `a` is ordinary, and `s` is a free scanner. Ticket 1 logs out at `a`, which goes on
  sending `POST /machine/finish {"number": 1}`. Ticket 2, ordinary, joins.
- **Input 2, a start.** `a` and `b` are short-stay. Ticket 1 sits down at `a`, which goes on sending
  `POST /machine/start` with that PIN. Ticket 2 sits down at `b` 2 seconds later. Ticket 3, a short stay, joins.
- **Right answer.** `s` calls ticket 2 within minutes, and `b` is warned and then calls ticket 3. SPEC.md
  extends a session only "until someone waiting needs that kind of machine", and README.md lists as tested
  "that the line keeps moving, even past faulty machines". With `a` silent instead, `b` called ticket 3 at
  15 minutes 20 seconds.
- **What it did.** On the built service, ticket 2 was still at position 1 after 20 minutes, with both computers
  showing `free`. In input 2, ticket 3 was still waiting after 25 minutes, and nobody had been warned. In
  simulated time, with ordinary computers, a resent log-out kept a patron waiting for the 3 hours that I ran
  it, and a resent start for 4 hours, beside sound computers in extra time.
- Every resend got 200. Librarians saw `a` as in touch with no missed calls, and `GET /waits` counted it as
  working.

### For the owner to decide
NOTES.md allows each of these, and none is listed above. I saw them all.
1. **A computer that keeps rebooting can keep a patron from ever being served.** `a` checks in once every 4
   minutes, and `b` is sound and in extra time. Each time, `a` calls the only waiting patron, which withdraws
   `b`'s warning, and 2 minutes later the call is taken back. After 3 hours the patron was still waiting, and
   `b`'s patron had had 45 warnings. `a` had 0 `missed_calls`, and `GET /waits` gave the longest wait as 110
   seconds. Every 6 minutes starved the patron too, and every 8 didn't.
2. **A computer that checks in every 90 seconds holds its call without end.** It's never missed or taken back.
   The ticket still had 300 seconds to arrive after 25 minutes beside a free computer, and after 3 simulated
   hours. The patron wasn't in `GET /line`. If that computer takes no PIN, only a pause gets them another.
3. **The report leaves out those who were never called.** A ticket waited from 14:01 until last call at 16:45,
   and then was gone from `GET /waits`, whose longest wait of the last day was under a second. So the report
   can look best for the equipment that's shortest.
4. **An old outage can give the scanner away.** The service was down for 3 minutes during a warning on ordinary
   `a`, and the waiting patron then gave up. At 12:00, 45 minutes later, an ordinary ticket joined, with `a`
   and scanner `s` both in extra time. The scanner's session was ended for it. Without the outage, `a`'s was.
5. **An outage during a closure logs patrons out with no warning, at working computers.** The service was down
   for 130 seconds of a 10-minute closure. A patron who sat down before it was sent had 48 minutes left, and
   their computer's next reply was `closed`. They kept those minutes and the front, but not their seat.

### What I tried
- **Upgrades:** data saved by builds of 048bd32, 3b50d4c and 09dfade, with seated, called, waiting and ended
  tickets. The order, the minutes and a repeated join were kept, and moves and closures then worked. Each
  older build refused the upgraded data, and left it whole.
- **Secrets:** wrong paths, methods and PIN types put no ticket id, PIN, key or token in the log, except an id
  that a librarian sent in place of a ticket number. A removed computer's key stayed dead after its name was
  reused, and 800 bad sign-ins from one address didn't lock out a computer or a librarian there.
- **Long use:** 576,000 check-ins left under 5 MB of data and 22 MB in memory, and a restart after a kill took
  under a second. With 2,000 waiting and 32 clients polling a ticket, no check-in took over 25 ms. A closed
  library's data didn't grow while idle, and its line outlasted SIGTERM.
- **Matching:** 100,000 drawn libraries, of up to 16 computers and 22 patrons, some with warnings running. Each
  served just the patrons that a separate count says is best for the front.
- README.md's example runs as written.
