# Reviews

## 2027-01-08, at b595942: no bug found

**Tried,** from a program that imports the package:
- About 800,000 reports against a new checker of the rules, with up to 3,000 Text keys. It mixed
  every edit with a room that grew, shrank and was lifted, the least and greatest urgencies, many
  ties, time going backward, lingers from 0 s to forever, and a shutdown. All agreed.
- Optional and empty types as keys and demands, and a linger from the distant past to the distant
  future. All were right.
- A million keys: with tied deadlines, falling deadlines, a room cut by one at each report, a limit
  lifted and put back, and a supplier far over its room. Each took about a second or less, in under
  450 MB. Ten million keys passing through a room of 10 stayed at 13 MB.

**For the owner to decide.** README.md or NOTES.md allows each of these, but each could hurt a user.
1. **Many holders of one key are slow if a report follows each edit.** Holders joined one key, each
   with a demand of two field names and a period, and the shortest period won. 20,000 took 7 s,
   50,000 took 92 s, and 100,000 hadn't finished after 9 minutes. Calling the same function afresh
   on a plain list after each join took 0.2 s and 1.1 s for the first two. That's within README.md's
   cost for each demand, but is it fast enough? With Int demands, 100,000 took 2.7 s.
2. **A supplier can stay over its room with no signal.** With "a", "b" and "c" held and running,
   `set_room(1)` gives an empty report, and the registry is idle. It also happens when the new room
   was enough at the time of the call: with three keys held and "a" lingering, `set_room(3)` and
   then declaring "a" again leaves four running. This is the open question in NOTES.md.
3. **Passing interest can decide a tie for the room.** With a room of 1, declaring "a", "b" and "c"
   starts "a". If "x" is declared before them and withdrawn after them, the same report starts "c",
   and "a" waits for as long as "c" is held. Such ties aren't promised, but SPEC.md says that passing
   interest produces nothing. Should keys that come between the same two reports go in the order
   that they were declared?
4. **One bad demand stops every key's report.** With a sum as the function, demands of the greatest
   Int and 1 on one key are accepted. The next report panics, so a good key beside it isn't started.
5. **A wrong hand-written `is_identical` loses a demand silently.** With one that ignores a field,
   declaring a new value for that field gave no notice, and `combined` kept the old one.

**What's called proved.** In a copy, each of these slips passed `stet prove` and failed the tests:
reversing the urgency in `urgency_of`, and treating a room of 1 as 2 in `Room.most_keys`. The claims
share those helpers with the code, so those two jobs are only tested.
