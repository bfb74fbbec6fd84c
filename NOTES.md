# Notes

## Rules that must always hold
`State.rules` in src/state.stet cites these by number.

1. **Minutes.** Nobody loses their guaranteed minutes. Closing never takes away any that a patron was
   guaranteed on sitting down, and nor does their computer's silence.
2. **Warnings.** Extra time ends only after a full warning. Closing ends no session at a working computer
   without one.
3. **Ending a session.** A session is ended only for someone who can use that computer, or by a closure that
   has begun.
4. **Failures.** A call is taken back, or a patron is sent from their seat to the line, only when their computer
   fails: it's paused or removed, or it's silent for over two minutes of that call or, in a session, of a
   closure. The patron then goes to the front with exactly their unused minutes. They stay there while they
   wait, and nothing else puts anyone there. A closure ends their visit only if they have no guaranteed
   minutes left.
5. **Usable computers.** Nobody is sent to a computer that is paused, is set aside, is taken, or lacks what
   they need.
6. **Scarce equipment.** It goes to someone who doesn't need it only when every plainer free computer that
   they could use is needed too.
7. **Turns.** Patrons with the same needs are called in the line's order, and a computer passes over someone
   who could use it only when there's another for them.
8. **Time to sit down.** A patron who is called has the full time to sit down.
9. **Records.** A ticket's needs, number and PIN never change, nor does a computer's kind. An ended ticket
   stays ended.
10. **Roles.** Only a librarian manages computers, sets closures, or removes or moves up a ticket, and a
    computer speaks only for itself.
11. **Secrets.** A ticket's id and PIN are shown only to whoever took it, or already has its id or the
    idempotency key that it was taken with.
12. **Closing.** Nobody joins while the library is closed. Nobody is called from five minutes before closing
    until reopening.
13. **Moving up.** Moving a ticket up changes nobody's minutes, and leaves the other tickets in the same order
    among themselves.

## Other rules
- A short stay is guaranteed 15 minutes, and any other 60. A warning lasts 5 minutes, and a patron who
  is called has 5 minutes to sit down.
- The line has patrons whose computer failed first, then those who were moved up, then those who need
  equipment, then the rest. Each group is in order of ticket number. So while only equipped computers
  work, a stream of patrons who need them keeps the rest waiting.
- A patron whose computer failed can be moved up too, and passes the others at the front who haven't been.
- A ticket is moved up only until it's called. If that call or its session fails, the patron goes to the
  front like any other, and isn't moved up.
- The last scanner or accessible computer isn't kept empty. It goes to a patron who doesn't need it when
  nobody ahead does and nothing plainer is free, even if a plainer one is in extra time. Someone who
  needs it and comes later waits out that patron's guaranteed minutes.
- A patron who could have a scanner or an accessible computer leaves the one that's needed by someone
  nearer the front. If both can be spared, they keep to one that's already being warned.
- Any free computer that suits a patron is used before anyone is warned for them.
- A warning goes to the plainest kind of computer that will do, and there to whoever has had the most
  extra time. It may begin 5 minutes before the guarantee ends.
- A patron at the front waits out the warning on the plainest computer that will do, even after a
  failure. Someone behind them may get another kind meanwhile.
- A warning is withdrawn when nobody needs that computer any longer, as when a plainer one can be
  warned instead. The next starts from 5 minutes, as does one that the computer stops showing. Of two
  on the same kind of computer, the one that would end later is withdrawn, unless it has stalled.
- A computer that never shows its warning keeps its session. Librarians see its warning stay at 300
  seconds, and can pause it.
- A warning has stalled once it's over 2 minutes behind, because it was hidden or its computer was
  silent, even if that was the service's outage. It goes on, but another session is warned as well. The
  patron gets whichever finishes first, and the other warning is withdrawn. The same goes for any later
  warning in a session that has stalled.
- A computer that's silent for over a minute is left out of the matching, and that time doesn't count
  against its patron's minutes, warning or call. While the library is open, one who has sat down stays
  until a librarian pauses it.
- Once a call's silences add up to over 2 minutes, even through the service's outage, the next check-in
  from any computer takes it back, be it a paused one or the silent one itself. Until then the patron's
  PIN still works there. They wait again as after a pause, and their next call has the full 5 minutes.
  Unless that sets the computer aside, it may call them again as soon as it checks in.
- Only calls that a check-in takes back count toward setting a computer aside, and not one that a pause
  takes first. A missed call or a pause doesn't clear the count.
- The ten steady minutes begin at a computer's first check-in after it's set aside. Check-ins count while
  it's paused or the library is closed. The one that completes the ten minutes may call a patron.
- A computer's failure is dated from its last check-in, however much later a librarian pauses it.
- A patron whose computer fails in extra time still goes to the front, with no guaranteed minutes. Their
  next session is all extra time, so it lasts at least one warning.
- A missed call costs the ticket, along with any minutes owed after a failure.
- A computer's `missed_calls` starts at 0, as it does in data saved before it was counted. Nothing changes
  it but a missed call, a session's start or a resume: not a pause, a restart, a ticket given up or a call
  taken back. It has no effect on who is called where.
- Wrong PINs aren't limited, since a stranger could then lock out the patron who was called. So someone
  with a computer's key could try them all, and take a turn at that computer.
- A short stay is 15 minutes on any computer, and extends like any other session.
- Anyone who can reach the service may join. It has no list of library cards and keeps nothing personal,
  so one person can take two tickets. One address can fill the line in 17 minutes, and each false ticket
  can end someone's extra time and hold a computer for 5 minutes.
- Nobody can join if no computer suits them, counting those that are paused or set aside. Those who are
  already waiting stay in the line if the last such computer is removed.
- A wait runs from joining, or from a pause or a call taken back, to the next call. It's reported under
  what the patron needs. A displaced patron's wait that ends with no call isn't reported.
- A ticket that was never called is in the report for 24 hours from when it ended, even if the service was
  down and ended it late. If it joined after the `from` of a closure that was sent late, its wait is 0.
- Last call is 15 minutes before a closure. From then until reopening nobody can join, and waiting
  tickets end as `closed`, unless they're displaced. Cancelling the closure doesn't bring them back.
- A first session is guaranteed no more than the time until closing. A later one has exactly the unused
  minutes. A patron who was displaced before they sat down still has their first session to come.
- From 5 minutes before a closure until reopening, every session in its last 5 guaranteed minutes or in
  extra time is warned. It ends once the library is closed, and its guarantee and warning are both over.
- A call made over 5 minutes before closing, or before the closure was sent, runs its course. It's a missed
  call as usual if the patron doesn't come.
- A warning for the line that would end in the last 5 minutes frees its computer for nobody. The session goes
  on until closing.
- While the library is closed, a displaced patron who has used up their guarantee ends as `closed`. Any
  other keeps their place, even one who hasn't sat down yet and so is shown 0 guaranteed seconds.
- If a call made before closing is only taken back after reopening, its patron goes to the front, even
  with no guaranteed minutes left.
- Once the library reopens, a wait that began earlier counts from the reopening, as does its `since` in
  `GET /line`. Cancelling a closure that has begun reopens the library at that moment.
- Data saved before there were closures doesn't say who has sat down. A ticket there that's waiting or
  called counts as having done so if any of its minutes are used.
- Closures that are already over are ignored, but still have to be in order, and count toward the 400.
- A closure that's sent after its start counts from its `from`, so a session whose computer has been
  silent for over 2 minutes since then fails at once. Whatever was due under the old list still happens.
- The server's clock is trusted, so it should be adjusted gradually. A step forward of under a minute
  comes off patrons' minutes and warnings, and one of over 2 minutes takes back every call. After a small
  step back, librarians see computers as out of touch for that long. Any step back delays the taking back
  of a dead computer's call by as much. A step past the end of a closure drops it from the list for good.
- An ended ticket can be looked up for an hour.
- There may be 1,000 computers and 2,000 waiting patrons, though one whose computer fails always gets
  back in. An address may join or leave 120 times a minute.
