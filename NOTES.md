# Notes

## Open questions about the spec
- **When does lingering begin?** The spec only says that the caller passes times in. Here it begins
  at the first report that finds the key unwanted, and not at the withdrawal. So only `report` takes
  a time, and a holder who comes and goes between two reports can't put off a stop.
- **How should `next_report_at()` say "at once"?** Here it returns the distant past, so a caller who
  passes that to `report` as the time loses the linger. README.md warns of it. A variant such as
  `at_once | at(time) | idle` would rule the mistake out, but every importer would need an edit.
- **May the combining function depend on the order of the demands?** The spec doesn't say. Here it
  may: it's always given them in order of holder. Otherwise a holder who left and came back could
  change the result. The price is that holders need a type with `<`, such as Int or Text.
- **Is a combined demand that's `==` to the supplied one a change?** Here it isn't, so a supplier
  doesn't hear that a union of fields came out in another order. It doesn't hear that 0.0 became
  -0.0 either, and `supplied` keeps the value that it did hear. A combined demand that holds a NaN
  is never `==`, so beside a NaN it does hear of both.
- **What if the combining function can't combine a key's demands?** Here it has no way to fail, and
  `declare` doesn't call it. If it panics, no key is reported until the bad demand is gone. Letting
  it fail would need a fourth kind of notice, or a `declare` that can refuse.
- **May a demand's type hide a float, a Set, a Map or a Url's marks?** Rules 1 and 3 need to know
  whether two values are the very same, which `==` can't say of those. Here the compiler refuses a
  type that hides its parts and can't be a key, such as a Url, until it has a line for `Comparable`
  (README.md). Accepting it would bring back an exception to rule 3, for a NaN.
- **Should declaring the same demand again be free?** Here it is, so `declare` trusts
  `is_identical`, and a wrong one that's written by hand loses a demand. If `declare` always stored
  the demand, rule 1 would hold for any type. But each repeat would then make a report due and
  combine its key again, so a loop that replaces its list on every pass would spin.

## Rules that must always hold
1. A key's combined demand is what I'd get by combining its current holders' demands afresh.
2. After a report, the supplier has every key that somebody holds, at its combined demand.
3. Interest that comes and goes between two reports produces nothing.
4. A key's starts and stops strictly alternate, beginning with a start, and it only changes while
   it's running.
5. A key with a holder is never stopped.
6. An unwanted key lingers for the whole of its time, and the first report after that stops it.
7. Nothing that one holder does alters another's demands, and replacing my list leaves me with
   exactly that list.
8. A report's stops come first.
9. If I report whenever `next_report_at()` says to, I miss nothing, and my loop doesn't spin.
10. A holder that has gone leaves no entry behind, and nor does a key once it's stopped.

## Other rules
- Declaring the very demand that a holder already has does nothing, and makes no report due. One
  that's only `==` to it, such as -0.0 for 0.0 or a Set in another order, takes its place.
- Time may go backward from one report to the next. Each lingering key keeps the deadline that it
  was given.
- A key that was never started doesn't linger.
- A linger can't be negative, and one that would end after the distant future ends then.
- Apart from stops coming first, a report's order isn't promised, but the same calls always give the
  same order.
