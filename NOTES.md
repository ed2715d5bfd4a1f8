# Notes

## Rules that must always hold
1. A key's combined demand is what I'd get by combining its current holders' demands afresh.
2. After a report, the supplier has every key that somebody holds, at its combined demand. If I gave
   a room, a held key may wait instead, and the supplier hears nothing of it.
3. What comes and goes between two reports produces nothing. If I leave out such a demand, every
   report has the same notices, and leaves the same line and deadlines. A room that's changed and
   changed back starts no key and ends no linger.
4. A key's starts and stops strictly alternate, beginning with a start, and it only changes while
   it's running. A report's stops come first, early ones included.
5. A key with a holder is never stopped, however urgent a newcomer is, and however small the room.
6. The room is neither overfilled nor wasted, and only a lack of it ends a linger early.
   - No start takes the supplier over its room, even partway through a report's notices. It's only
     over if I set a room below what was running, and a report leaves it so only if every running
     key is held.
   - After a report, a key waits only if all the room is taken by held keys.
   - An unwanted key lingers for the whole of its time, and the first report after that stops it,
     unless a start or a lowered room needs its room sooner. Then the earliest deadlines go first,
     and no more of them than are needed.
7. Keys start in the line's order: the more urgent first, then the one that has waited through more
   reports, and then the one that was declared first. That goes by each key's earliest demand that
   still stood when it joined the line. Changing a demand, or the room, doesn't make it later.
8. Only my own calls alter my demands, and replacing my list leaves me with exactly that list.
9. If I report whenever `next_report_at()` says to, I miss nothing, and my loop doesn't spin. Any
   time that it names is the deadline of a key that's lingering, so neither waiting nor being over
   the room makes a report due.
10. Memory follows the most that the table has held at once. Nothing is kept for a demand or a
    holder that has gone, a linger that was canceled, or a key that was stopped or left the line.
11. The limit is only absent if I left it out or asked to lift it.

## Other rules
- A report is due at once if, since the last one, an edit has changed the room, or a demand on a key
  that's now held, running or waiting. That's so even if a later edit undid it, and whatever
  deadlines there are.
- When a combined demand is `==` to the supplied one, `supplied` keeps the value that was heard. One
  that holds a NaN is never `==`, so beside a NaN the supplier does hear that 0.0 became -0.0, or
  that a Set came out in another order.
- The combining and urgency functions have no way to fail, and no edit calls them. If the urgency
  function panics, so does the report.
- An urgency can be any Int. Without a room, the urgency function is never called, except by the
  report that empties the line after I lift the limit.
- Time may go backward from one report to the next. Each lingering key keeps the deadline that it
  was given.
- A linger can't be negative, and one that would end after the distant future ends then. That's
  still a deadline, so `next_report_at()` names it and isn't idle.
- Apart from stops coming first, a report's order isn't promised, but the same calls always give the
  same order.
