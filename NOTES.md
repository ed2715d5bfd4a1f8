# Notes

## Open questions about the spec
- **When does lingering begin?** The spec only says that the caller passes times in. Here it begins
  at the first report that finds the key unwanted, and not at the withdrawal. So only `report` takes
  a time, and a holder who comes and goes between two reports can't put off a stop.
- **May the combining function depend on the order of the demands?** The spec doesn't say. Here it
  may: it's always given them in order of holder. Otherwise a holder who left and came back could
  change the result. The price is that holders need a type with `<`, such as Int or Text.

## Rules that must always hold
1. A key's combined demand is what I'd get by combining its current holders' demands afresh.
2. After a report, the supplier has every key that somebody holds, at its combined demand.
3. Interest that comes and goes between two reports produces nothing.
4. A key's starts and stops strictly alternate, beginning with a start, and it only changes while
   it's running.
5. A key with a holder is never stopped.
6. An unwanted key lingers for the whole of its time, and the first report after that stops it.
7. Nothing that one holder does alters another's demands, and replacing my list leaves me with
   exactly that list.

## Other rules
- Declaring the very demand that a holder already has does nothing, and makes no report due. One
  that's only `==` to it, such as -0.0 for 0.0 or a Set in another order, takes its place.
- A combined demand isn't a change if it's `==` to the supplied one, or is the very same value, as
  one NaN is to another.
- Time may go backward from one report to the next. Each lingering key keeps the deadline that it
  was given.
- A key that was never started doesn't linger.
- A linger can't be negative, and one that would end after the distant future ends then.
- Apart from stops coming first, a report's order isn't promised, but the same calls always give the
  same order.
