# Notes

## Open questions
SPEC.md leaves these open. Each has the answer that the program gives today.

- **How long are the times?** A short stay is guaranteed 15 minutes, and any other 60. A warning
  lasts 5 minutes, and a patron who is called has 5 minutes to sit down.
- **Should the last scanner or accessible computer be kept empty?** It isn't. It goes to a patron who
  doesn't need it when nobody waiting does and nothing plainer is free. Someone who needs it and
  comes later then waits out that patron's guaranteed minutes.
- **What if a computer fails during extra time?** Its patron still goes to the front, with no
  guaranteed minutes. Their next session is all extra time, so it lasts at least one warning.
- **When did a computer fail?** At its last check-in, however much later a librarian pauses it.
- **Who may join?** Anyone who can reach the service. It has no list of library cards and keeps
  nothing personal, so it can't stop one person from taking two tickets.
- **What happens at closing time?** Nothing. Tickets that are left wait until they're called or
  removed, and a computer should finish its session before it's switched off.

## Rules that must always hold
1. Nobody loses their guaranteed minutes.
2. Extra time ends only after a full warning.
3. A session is ended early only for someone who can use that machine.
4. A patron whose computer fails goes to the front with exactly their unused minutes.
5. Nobody is sent to a computer that is paused, is taken, or lacks what they need.
6. Scarce equipment stays free while the plainer free computers can take everyone who could use them.
