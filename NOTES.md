# Notes

## Open questions about the spec
- If I replace my list with one that has the same keys in another order, before any report, which
  order counts? A whole list counts in its own order, but changing a demand doesn't make it later.
  For now a demand that I already have keeps its turn, and the list's new demands follow in its
  order. To have all of a list count afresh, withdraw everything first.

## Rules that must always hold
1. A key's combined demand is what I'd get by combining its current holders' demands afresh.
2. After a report, the supplier has every key that somebody holds, at its combined demand. If I gave
   a room, a held key may wait instead, and the supplier hears nothing of it.
3. Interest that comes and goes between two reports produces nothing. If I leave out such a demand,
   every report has the same notices, and leaves the same line and deadlines.
4. A key's starts and stops strictly alternate, beginning with a start, and it only changes while
   it's running.
5. A key with a holder is never stopped, however urgent a newcomer is, and however small the room.
6. An unwanted key lingers for the whole of its time, and the first report after that stops it. If I
   gave a room, a linger may end early for a key that needs its room, or because I lowered the room,
   earliest deadline first.
7. Nothing that one holder does alters another's demands, and replacing my list leaves me with
   exactly that list.
8. A report's stops come first, early ones included.
9. If I report whenever `next_report_at()` says to, I miss nothing, and my loop doesn't spin.
   Waiting alone never makes a report due.
10. A holder that has gone leaves no entry behind, and nor does a key once it's stopped, or
    dropped from the line.
11. Any time that the registry names for my next report is the deadline of a key that's lingering.
12. No start takes the supplier over its room, even partway through a report's notices. It's only
    over if I set a room below what was running. A report leaves it over only if every running key
    is held. Then it starts nothing and nothing lingers, and being over makes no report due.
13. Room is never wasted. After a report, a key waits only if all the room is taken by held keys,
    and no more lingers were cut short than its starts and the room needed.
14. Keys start in the line's order: the more urgent first, then the one that has waited through more
    reports, and then the one that was declared first. That goes by each key's earliest demand that
    still stood when it joined the line, and changing a demand doesn't make it later.
15. Changing the room alters nobody's demands, and a key that goes on waiting keeps its place.
16. A room that's changed and changed back between two reports starts no key and ends no linger.
17. Memory follows the most that the table has held at once. Demands that have gone, and lingers
    that were canceled, don't pile up.
18. The limit is only absent if I left it out or asked to lift it.

## Other rules
- A report is due at once if, since the last one, an edit has changed a demand on a key that's now
  held, running or waiting. That's so even if a later edit undid it, and whatever deadlines there
  are. The same goes for a change of the room, even one that I then changed back.
- Declaring the very demand that a holder already has does nothing, and makes no report due. One
  that's only `==` to it, such as -0.0 for 0.0 or a Set in another order, takes its place. An
  `is_identical` that's written by hand is trusted, and is its author's responsibility.
- When a combined demand is `==` to the supplied one, `supplied` keeps the value that was heard. One
  that holds a NaN is never `==`, so beside a NaN the supplier does hear that 0.0 became -0.0, or
  that a Set came out in another order.
- The combining and urgency functions have no way to fail, and `declare` doesn't call them. If one
  panics, so does the report.
- An urgency can be any Int, and the greater is the more urgent. Without a room, the urgency
  function is never called, except by the report that empties the line after I lift the limit.
- Time may go backward from one report to the next. Each lingering key keeps the deadline that it
  was given.
- A key that was never started doesn't linger.
- A linger can't be negative, and one that would end after the distant future ends then. That's
  still a deadline, so `next_report_at()` names it and isn't idle.
- Apart from stops coming first, a report's order isn't promised, but the same calls always give the
  same order. The same goes for ties between deadlines.
