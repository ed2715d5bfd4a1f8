# Reviews

## 2027-01-08, at b595942: no bug found

**Tried,** from a program that imports the package:
- About 800,000 reports against a new checker of the rules, with up to 3,000 Text keys. It mixed
  every edit with a room that grew, shrank and was lifted, the least and greatest urgencies, many
  ties, time going backward, lingers from 0 s to forever, and a shutdown. All agreed.
- Optional and empty types as keys and demands, and a linger from the distant past to the distant
  future. All were right.
- A million keys: with tied deadlines, falling deadlines, a room cut by one at each report, a limit
  lifted and put back, and a supplier far over its room. Each took about a second or less, in under
  450 MB. Ten million keys passing through a room of 10 stayed at 13 MB.

**For the owner to decide.** README.md or NOTES.md allows each of these, but each could hurt a user.
1. **Many holders of one key are slow if a report follows each edit.** Holders joined one key, each
   with a demand of two field names and a period, and the shortest period won. 20,000 took 7 s,
   50,000 took 92 s, and 100,000 hadn't finished after 9 minutes. Calling the same function afresh
   on a plain list after each join took 0.2 s and 1.1 s for the first two. That's within README.md's
   cost for each demand, but is it fast enough? With Int demands, 100,000 took 2.7 s.
2. **A supplier can stay over its room with no signal.** With "a", "b" and "c" held and running,
   `set_room(1)` gives an empty report, and the registry is idle. It also happens when the new room
   was enough at the time of the call: with three keys held and "a" lingering, `set_room(3)` and
   then declaring "a" again leaves four running. This is the open question in NOTES.md.
3. **Passing interest can decide a tie for the room.** With a room of 1, declaring "a", "b" and "c"
   starts "a". If "x" is declared before them and withdrawn after them, the same report starts "c",
   and "a" waits for as long as "c" is held. Such ties aren't promised, but SPEC.md says that passing
   interest produces nothing. Should keys that come between the same two reports go in the order
   that they were declared?
4. **One bad demand stops every key's report.** With a sum as the function, demands of the greatest
   Int and 1 on one key are accepted. The next report panics, so a good key beside it isn't started.
5. **A wrong hand-written `is_identical` loses a demand silently.** With one that ignores a field,
   declaring a new value for that field gave no notice, and `combined` kept the old one.

**What's called proved.** In a copy, each of these slips passed `stet prove` and failed the tests:
reversing the urgency in `urgency_of`, and treating a room of 1 as 2 in `Room.most_keys`. The claims
share those helpers with the code, so those two jobs are only tested.

## 2027-01-08, at 504f6e8: one bug, in memory use

**Bug: memory grows with demands that were withdrawn long ago, until the program runs out.** All of
these use `Registry<Int, Int, Int, Int>`, with the fastest rate winning. The figures are peak memory.

- **Input A.** Each dashboard in turn opens an overview of 10,000 sensors, and then picks one.
  `overview` is a Map of the keys 0 to 9,999, each at rate 1.
  ```stet
  for holder in 0..holders {
    registry.replace(holder, overview)
    registry.replace(holder, Map.of_pairs([(holder, 1)]))
    _ = registry.report(now)
  }
  ```
  2,000 holders took **1 GB**, with or without a report between the two calls, and 8,000 took
  **4 GB**. Under `stet run --wasm`, 10,000 ended with "The program ran out of memory."
- **Input B.** Each of a million holders in turn declares a key of its own, declares 100 shared keys
  and withdraws those 100, and a report follows. That took **4.2 GB**.
- **Input C.** There's one holder, and a linger of an hour. 2,000 times over, it replaces its list
  with `overview`, declares one new key, reports, withdraws all and reports, with each report 1 ms
  after the last. 12,000 keys were running at the end, and that took **1 GB**.
- **The right answer** is memory in proportion to the table. B ends as README.md's "million keys,
  each with its own holder", which it says take about 450 MB, and never has over 100 demands more.
  Without the passing interest, it took 337 MB. A with 2,000 holders, and C, never have more than
  12,000 demands or keys, which is a few MB at that rate. With `withdraw_all(holder)` between its two
  calls, A gave as many notices and running keys in 13 MB, and the Wasm run finished.

It counts because it's far beyond the most that the table ever held, nothing warns of it, and it can
end a program whose table is small. I saw no wrong notice.

**Also tried,** from a program that imports the package, with nothing wrong:
- Up to 2,500 holders of a key, with a function that shows their order. They were extreme Ints, u64s,
  i128s, bytes, tuples, records, and Texts with NULs, accents and long common prefixes. Keys included
  variants, records, Lists, Boxes and Frozens. A new checker agreed on about 29,000 reports with a
  changing room, in each of a native, a JavaScript and a Wasm build.
- Arguments read from the registry that's being edited, edits inside a loop over a report, copies of
  a registry, and 16 tasks sharing one.
- 37 kinds of demand, such as refined, distinct and recursive types, Decimals, and a record with its
  own `==`. Each was told apart from a near twin, or refused as README.md says.
- A million keys that differ only in their high bits (3 s), and 200,000 small reports after a
  million keys had gone (1 s).

**For the owner to decide.**
1. **`set_room(Room.of(granted))` lifts the limit when the grant is 0.** `Room.of` is the usual way
   to convert a number without a panic. It gives none below 1, and none means no limit. With a room
   of 1 and two keys waiting, that compiled with no warning, and the next report started both. So a
   supplier that has no room gets every key. Should README.md warn of it, or lifting have a call of
   its own?
2. **A large demand costs more than README.md's "few microseconds",** even if the function ignores
   most of it. With 1,000 holders of a key, each naming 1,000 fields, and a function that reads only
   their rates, each report after one edit took 11 ms. This adds to point 1 of the last review.
