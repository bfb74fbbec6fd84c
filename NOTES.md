# Notes

## Rules that must always hold
`State.rules` in src/state.stet cites these by number.

1. **Minutes.** Nobody loses their guaranteed minutes. Closing never takes away any that a patron was
   guaranteed on sitting down, and nor does their computer's silence.
2. **Warnings.** Extra time ends only after a full warning. Closing ends no session at a working computer
   without one.
3. **Ending a session.** A session is ended only for someone who can use that computer, or by a closure that
   has begun.
4. **Failures.** A call is taken back, or a patron is sent from their seat to the line, only when their computer
   fails: it's paused or removed, or it's silent for over two minutes of that call or, in a session, of a
   closure. The patron then goes to the front with exactly their unused minutes. They stay there while they
   wait, and nothing else puts anyone there. A closure ends their visit only if they have no guaranteed
   minutes left.
5. **Usable computers.** Nobody is sent to a computer that is paused, is set aside, is taken, or lacks what
   they need.
6. **Scarce equipment.** It goes to someone who doesn't need it only when every plainer free computer that
   they could use is needed too.
7. **Turns.** Patrons with the same needs are called in the line's order, and a computer passes over someone
   who could use it only when there's another for them.
8. **Time to sit down.** A patron who is called has the full time to sit down.
9. **Records.** A ticket's needs, number and PIN never change, nor does a computer's kind. An ended ticket
   stays ended.
10. **Roles.** Only a librarian manages computers, sets closures, or removes or moves up a ticket, and a
    computer speaks only for itself.
11. **Secrets.** A ticket's id and PIN are shown only to whoever took it, or already has its id or the
    idempotency key that it was taken with.
12. **Closing.** Nobody joins while the library is closed. Nobody is called from five minutes before closing
    until reopening.
13. **Moving up.** Moving a ticket up changes nobody's minutes, and leaves the other tickets in the same order
    among themselves.

## Other rules
These are the ones that neither SPEC.md nor README.md gives.

### Joining
- Anyone who can reach the service may join. It has no list of library cards and keeps nothing personal,
  so one person can take two tickets. One address can fill the line in 17 minutes, and each false ticket
  can end someone's extra time and hold a computer for 5 minutes.
- Nobody can join if no computer suits them, counting those that are paused or set aside. Those who are
  already waiting stay in the line if the last such computer is removed.
- Wrong PINs aren't limited, since a stranger could then lock out the patron who was called. So someone
  with a computer's key could try them all, and take a turn at that computer.
- An ended ticket can be looked up for an hour.

### Who gets which computer
- While only equipped computers work, a stream of patrons who need them keeps the rest waiting.
- The last scanner or accessible computer isn't kept empty. It goes to a patron who doesn't need it when
  nobody ahead does and nothing plainer is free, even if a plainer one is in extra time. Someone who
  needs it and comes later waits out that patron's guaranteed minutes.
- A patron who could have a scanner or an accessible computer leaves the one that's needed by someone
  nearer the front. If both can be spared, they keep to one that's already being warned.

### Warnings
- A warning goes to the plainest kind of computer that will do, and there to whoever has had the most extra
  time. It's withdrawn when nobody needs that computer any longer, as when a plainer one can be warned instead.
  Of two on the same kind, the one that would end later is withdrawn, unless it has stalled. The next starts
  from 5 minutes. Even a displaced patron waits out that warning, while someone behind may get another kind.
- A warning that the computer stops showing starts again, so one that never shows it keeps its session.
  Librarians see that warning stay at 300 seconds, and can pause the computer. A warning has stalled once
  it's over 2 minutes behind, because it was hidden or its computer was silent, even through the service's
  outage. It goes on, but another session is warned as well. The patron gets whichever finishes first, and the
  other warning is withdrawn. The same goes for any later warning in a session that has stalled.

### Failures
- A computer that's silent for over a minute is left out of the matching, and that time doesn't come off a
  called patron's 5 minutes. While the library is open, one who has sat down there stays until a librarian pauses
  it. The failure is then dated from its last check-in.
- A patron whose computer fails in extra time still goes to the front, with no guaranteed minutes. Their
  next session is all extra time, so it lasts at least one warning.
- A lost call can be taken back by the check-in of a paused computer, or of the silent one itself. Until it is,
  the patron's PIN still works there. Their next call has the full 5 minutes, and may come from the same
  computer as soon as it checks in, unless it's now set aside.
- A lost call that a pause takes back first doesn't count toward setting a computer aside, and neither a missed
  call nor a pause clears the count. The ten steady minutes begin at the computer's first check-in after it's set
  aside, and run while it's paused or the library is closed. The check-in that completes them may call a patron.

### Closures
- A closure counts from its `from`, even if it's sent later, so a session whose computer has been silent for
  over 2 minutes since then fails at once. Whatever was due under the old list still happens. Cancelling one
  that has begun reopens the library at that moment, but brings back no ticket. One that's already over is
  ignored, but still has to be in order, and counts toward the 400.
- A call made over 5 minutes before closing, or before the closure was sent, runs its course, and can be missed
  as usual. If it's only taken back after reopening, its patron goes to the front, even with no guaranteed
  minutes left.
- A warning for the line that would end in the last 5 minutes frees its computer for nobody. The session goes
  on until closing.
- A patron who was displaced before they sat down still has their first session to come. They keep their place
  while the library is closed, though they're shown 0 guaranteed seconds.

### Waits
- A wait runs from joining, or from a pause or a call taken back, to the next call, and is reported under what
  the patron needs. Once the library reopens, one that began earlier counts from the reopening, as does its
  `since` in `GET /line`. A displaced patron's wait that ends with no call isn't reported.
- A ticket that was never called is in the report for 24 hours from when it ended, even if the service was
  down and ended it late. If it joined after the `from` of a closure that was sent late, its wait is 0.

### The clock, and older data
- The server's clock should be adjusted gradually. A step forward of under a minute comes off patrons' minutes
  and warnings, and one of over 2 minutes takes back every call. After a small step back, librarians see
  computers as out of touch for that long. Any step back delays the taking back of a silent computer's call by
  as much. A step past the end of a closure drops it from the list for good.
- In data saved before missed calls were counted, `missed_calls` starts at 0. Data saved before there were
  closures doesn't say who has sat down, so a ticket there that's waiting or called counts as having done so
  if any of its minutes are used.
