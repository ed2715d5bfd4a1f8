# interest

Many parts of a program may want the same sensor, feed or other costly thing, each at a different
rate or with different fields. This package keeps track of who wants what, and tells you just what
has to be started, changed or stopped. It can also keep something running for a while after its last
user has left, in case one comes back. It reads no clock and does no I/O.

These words are used throughout:

- A *key* names something that can be wanted, such as a sensor.
- A *holder* is a part of your program that wants keys, such as a page.
- A *demand* says how one holder wants one key, such as ten readings a second. A function of yours
  *combines* all the demands on a key into one.
- The *supplier* is whatever really starts and stops the keys. The package never calls it. You ask
  the *registry* for a *report*, and pass on its *notices*.

## A first program

Make a program, and add this package to it. Put the path of this folder in place of `PACKAGE`.

```sh
stet new station tool empty
cd station
stet add PACKAGE shared/interest
```

Replace src/main.stet with this:

```stet
import shared/interest { Registry }

// These are the types of a holder, a key, a demand and a combined demand.
type Sensors = Registry<Text, Text, Int, Int>

// A demand here is a number of readings a second, and the fastest wins.
fn fastest(rates: [Int]) -> Int { rates.max() else panic("there's always a demand") }

fn tell_supplier(edit sensors: Sensors, now: MonotonicTime) {
  for sensor, notice in sensors.report(now) {
    match notice {
      :start(rate) => Console.print("start {sensor} at {rate}")
      :change(before, after) => Console.print("change {sensor} from {before} to {after}")
      :stop => Console.print("stop {sensor}")
    }
  }
}

fn main() {
  var sensors = Sensors.new(fastest, linger: 30s)
  now = Clock.monotonic()

  // Two holders want the wind, so it starts once, at the faster rate.
  sensors.declare("logger", "wind", 1)
  sensors.replace("dashboard", Map.of_pairs([("wind", 10), ("rain", 2)]))
  tell_supplier(edit sensors, now)

  // The dashboard closes, so the wind slows down. Nobody wants the rain, but it lingers.
  sensors.withdraw_all("dashboard")
  tell_supplier(edit sensors, now)

  // You pass the time in, so this needn't wait for the linger to end.
  tell_supplier(edit sensors, now + 30s)
}
```

Run it with `stet run`. It prints:

```text
start wind at 10
start rain at 2
change wind from 10 to 1
stop rain
```

demo/main.stet is a longer example, whose demands have both fields and rates.

## Using it

### Declaring demands

A holder sets its demand on one key with `declare`, or its whole list with `replace`. It lets go
with `withdraw` or `withdraw_all`. These edits tell the supplier nothing. The next report gives only
their net effect, so a demand that comes and goes between two reports is never heard of.

Your combining function has to be a named function, which may carry arguments, as in
`capped(_, 100)`. It gets all the demands on one key, and there's always at least one. They come in
ascending order of holder, so a holder's type needs `<`, as Int, Text and tuples have. For a
variant, use its `name`.

Check a demand before you declare it. If your function panics on it, as a sum that overflows does,
then so will every report until that demand is gone.

### Lingering

A key that nobody wants any more can *linger*, so that it isn't stopped and then started again a
moment later. You give the length of the linger to `new`, and by default there's none.

The first report that finds a running key unwanted begins its linger, and the first report at or
after `now + linger` stops it, unless [its room is needed](#limited-room) sooner. Until then it
keeps its last demand. If a report finds it held again, there's no stop or start, and only a change
if the demand differs. A key that was never started doesn't linger.

To shut down, withdraw every holder and call `report(MonotonicTime.distant_future())`.

### When to report

Nothing happens until you ask for a report, so you need one after your edits, and another when a
linger ends. `next_report_at()` says when the next one is due.

This loop tells the supplier all that's due. Call it with the present time after your edits, and
again when the time that it returns has come. If it returns none, nothing is due until your next
edit.

```stet
fn catch_up(edit registry: Registry<Text, Text, Int, Int>, now: MonotonicTime) -> MonotonicTime? {
  loop {
    match registry.next_report_at() {
      :at_once => {}
      :at(deadline) => if deadline > now { return deadline }
      :idle => return none
    }

    for sensor, notice in registry.report(now) { Console.print("{sensor}: {notice}") }
  }
}
```

### All the calls

Some of these only matter if [the supplier's room is limited](#limited-room).

| Call | What it does |
|-|-|
| `new(combine, linger: 0s, urgency: …)` | Makes an empty registry with no limit. `urgency` only matters if it gets one later. |
| `with_room(combine, room, linger: 0s, urgency: …)` | Makes one for [a supplier with limited room](#limited-room). |
| `declare(holder, key, demand)` | Sets a holder's demand on a key, in place of any that it had. |
| `withdraw(holder, key)` | Removes that demand, if there is one. |
| `replace(holder, demands)` | Makes a Map the holder's whole list. |
| `withdraw_all(holder)` | Removes all of a holder's demands. |
| `set_room(room)`, `lift_limit()` | [Changes the room](#changing-the-room), or lets any number of keys run. |
| `report(now)` | Returns at most one notice for each key, with stops first, and takes them as heard. |
| `next_report_at()` | When to report next: `:at_once` if a demand or the room has changed, else `:at(time)` for the earliest stop, else `:idle`. |
| `combined(key)` | The key's combined demand right now, or none if nobody holds it. |
| `supplied` | A Map of the running keys, each with its last reported demand. Replay it to a supplier that reconnects. |
| `lingers_until(key)` | When an unwanted key is due to stop, as of the last report. |
| `is_waiting(key)`, `waiting_count()`, `waiting()` | Which held keys found no room, as of the last report. The list has the next to start first. |
| `demand(holder, key)`, `keys_of(holder)`, `holders_of(key)` | Who wants what. |

## Limited room

Some suppliers can only run so many keys at once. That number is the *room*. It counts lingering
keys, and has to be at least 1. To give one, add `Room` as a fifth type, and call `with_room` in
place of `new`. A registry without that type can't have a room, so its users can rely on every held
key's being supplied.

```stet
import shared/interest { Registry, Room }

type Sensors = Registry<Text, Text, Int, Int, Room>

fn fastest(rates: [Int]) -> Int { rates.max() else panic("there's always a demand") }

// A key is as urgent as its combined rate. Without this function, all keys are equally urgent.
fn by_rate(rate: Int) -> Int { rate }

fn tell(edit sensors: Sensors) {
  for sensor, notice in sensors.report(Clock.monotonic()) { Console.print("{sensor}: {notice}") }
  for sensor in sensors.waiting() { Console.print("{sensor} waits") }
}

fn main() {
  var sensors = Sensors.with_room(fastest, room: 2, linger: 30s, urgency: by_rate)

  // Prints "wind: start(10)", "rain: start(2)" and "air waits".
  sensors.replace("dashboard", Map.of_pairs([("air", 1), ("rain", 2), ("wind", 10)]))
  tell(edit sensors)

  // Rain would linger, but air needs its room. Prints "rain: stop" and "air: start(1)".
  sensors.withdraw("dashboard", "rain")
  tell(edit sensors)

  // The supplier grants more room. Prints "snow: start(5)".
  sensors.set_room(3)
  sensors.declare("dashboard", "snow", 5)
  tell(edit sensors)

  // It asks for that back, so air can't linger. Prints "air: stop".
  sensors.set_room(2)
  sensors.withdraw("dashboard", "air")
  tell(edit sensors)
}
```

With a room, two rules bend: a held key may wait instead of being supplied, and a linger may end
early, for a key that needs its room or because the room was lowered.

### Which key starts next

The keys that are waiting for room form a line. A report first begins, cancels and ends lingers.
Then it takes the held keys that aren't running. The one with the greater urgency goes first, judged
by its combined demand at this report, and among equals, the one that has waited through more
reports, and then [the one that was declared first](#ties). Each starts if there's free room. If
there's none, the lingering key with the earliest deadline is stopped to make some, even if its
linger has only just begun. If nothing lingers, the rest wait. A running key that somebody holds
never gives way.

### Keys that wait

The supplier hears nothing of a waiting key, and its demands can be read and edited like any others.
An edit can alter its urgency, but not how long it has waited, even if the key is withdrawn and
declared again between two reports. A report that finds it unheld drops it, with no notice and no
linger, and after that it would wait afresh. Waiting never makes a report due, but an edit that
changes a waiting key's demands makes one due at once.

### Changing the room

`set_room(4)` sets a new room, whether or not there was one, and `lift_limit()` lifts the limit. To
set a room, the registry's type has to have `Room`. Neither call tells the supplier anything, but
`room` reads the new value and a report is due at once. Setting the room that's already there does
nothing, and nor does lifting a limit that isn't there. That report goes by the last room that you
set, and takes in all of your other edits, from before the call or after it.

- With more room, or no limit, it starts as many waiting keys as fit, in the line's order.
- With less, it cuts lingers short, earliest deadline first, and no more of them than it must.

`set_room` and `with_room` panic on a number below 1, and the compiler refuses an optional room. So
if a supplier may grant 0, write `room = Room.of(granted) else { … }`, and say there what's to
happen.

**A held key is never stopped, even to fit the room.** If more held keys are running than the new
room allows, the supplier stays over it, and `supplied.size` is greater than `room` after the
report. Until they fit, nothing starts, and a key that a report finds unwanted is stopped with no
linger. Being over makes no report due. To give the room back sooner, withdraw the demands that you
can spare.

### Ties

Keys that join the line at the same report are taken to have come in the order that they were
declared. Each goes by the earliest of its demands that still stand at that report. Changing a
demand doesn't make it later. So when a holder replaces its list, the demands that it already has
keep their turns, and the new ones follow in the list's own order. To make a whole list count
afresh, withdraw everything first, with `withdraw_all`.

Which key gives way among equal deadlines isn't promised, but the same calls always settle it the
same way. A demand that comes and goes between two reports alters no tie.

## Speed and memory

A report combines only the keys whose demands have changed and those that it starts, and never scans
the table or the line. But to combine a key, it copies every holder's demand in full, even the parts
that your function doesn't read. So one edit costs the next report the number of that key's holders
times the size of their demands, and your function's own time. `combined` costs the same. An edit
may compare and copy the demands that it's given, and a report does that with each combined demand.

With small demands, that's a few microseconds or less for each, even with a million keys or holders.
But with 1,000 holders of a key, each naming 1,000 fields, a report after one edit takes 10 to 20
ms. If a key has many holders:

- Put a demand's large parts in a `Frozen`, which is shared and not copied, as in
  `data Watch { fields: Frozen<Set<Text>>, period: Duration }`. That edit and report then take about
  0.1 ms, so long as your function doesn't go through the fields.
- Leave out of a demand whatever your function doesn't read.
- Report once after a batch of edits, and not after each, since the cost is paid for each report.

Memory follows the most that the table has held at once, however much has passed through it. A
million keys, each with its own holder, take about 450 MB, whether they run or wait.

## Demands that hold floats, Sets, Urls or functions

You can skip this section unless the compiler says that one of your types isn't
`interest.Comparable`, or you care about values such as -0.0 and NaN.

Your function may tell apart demands that are `==`, such as 0.0 and -0.0, or a Set in two orders,
since it always gets the very demands that were declared. The supplier hears of a change unless the
combined demand is `==` to the one that it has, or is the very same, as two NaNs are.

So demands and combined demands have to be `interest.Comparable`. Floats, any type that can be a
Map's key, and the tuples, variants, `data` records, Lists, Sets and Maps of those already are, and
so are SortedSets and SortedMaps. A record that keeps a float, a Set or a Map in a private field
needs a line, which the compiler asks for:

```stet
type Watch { fields: Set<Text>, rate: F64 }
Watch is interest.Comparable { may read }
```

A Url and a stored function have parts that the package can't read, so the compiler refuses them.
Use plain data in their place, such as the Url's text or a variant. Or else put them in a record
that gives its own `is_identical`, as test/importer.sh does. That has to be true exactly when
nothing could tell the two values apart:

- If it's true of two demands that differ, the second is silently lost. So is a change in a field
  that your line says to `skip`.
- If it's false of a combined demand and its copy, and `==` is too, passing interest is reported as
  a change.
- `==` isn't enough for a function that carries a float, a Set or a Map, as `scaled(_, 0.0)` does,
  or for Urls that may have come from `any_url` or `net.any_plaintext`.

## What's proved

The compiler proves these rules for every input, and not just for the cases in a test.

### Demands

- A key's combined demand is exactly your function's result for its current holders' demands.
- `declare`, `withdraw`, `replace` and `withdraw_all` leave the holder with just the demands that
  they describe, and alter nobody else's. A `declare` of the demand that's already there, or a
  `withdraw` of one that isn't, changes nothing at all.
- The table of demands keeps no entry for a holder or a key that has none.
- No lookup in the package's own indexes can fail. `stet add` still counts some as guards, since
  your release doesn't repeat these proofs.

### Reports

- After a report, every held key is running or waiting for room. With no limit, none waits.
- A held key that's running is then supplied at its combined demand, or at one that's `==` to it. It
  gets a notice only if that wasn't so already. A waiting key gets no notice.
- A held key is never stopped.
- Only a key that isn't running is started, and only a running one is changed or stopped. Nothing
  else alters which keys are running, so starts and stops alternate.
- A report's stops come before its starts and changes.
- An unwanted key's deadline is `linger` after the report that finds it unwanted. The first report
  at or after that time stops it. With no limit, no earlier report does.
- If a key's demands are the very same at two reports, the second says nothing of it, whatever
  happened in between. There are three exceptions: its linger ran out, its linger was cut short for
  room, or it was waiting and now has room to start.
- If the held keys and the room are the same at two reports, the second starts no key, cuts no
  linger short and resets no wait. That's so even if they were changed and changed back in between.

### The next report

- Any time that `next_report_at()` names is the deadline of a running key that nobody holds.
- A report before that time, or while the answer is `:idle`, has nothing to say. It begins or ends
  no linger or wait.
- Straight after a report, the answer is `:idle` or a later time, and a report at that time stops a
  key.

### The room

- A supplier that acts on a report's notices in order is within its room after each start. If it was
  within its room before the report, then it is after every notice. A report only leaves it over if
  every running key is held.
- After a report, a key waits only if it's held and all the room is taken by held keys.
- A report only cuts lingers short if it ends with no room free, so it cuts no more than it must.
  The earliest deadlines go first.
- No key starts while one that's more urgent, or as urgent and longer in the line, is left waiting.
  `waiting()` lists just the waiting keys, in that order.
- A waiting key never loses credit for the time that it has waited. Only a report alters the line.
- `set_room` and `lift_limit` alter no demand, running key, deadline or place in the line. They make
  a report due at once, unless the room is the same, and then they change nothing at all.
- No other call alters the room. A registry that was given one has one until `lift_limit` is called.

### Which types the proofs cover

The proofs cover any combining and urgency functions that return, with any room or none. They're for
holders and keys that are Ints, and for three kinds of demand, each combined into its own type:
Ints, floats (with NaN and both zeros), and a record of a Set and a float. What each of the demo's
calls does is also proved for its types, whose holders and keys are Text, and which have no room.
Other types run the same code, but have no proof of their own.

The test for sameness is proved exact for those three kinds of demand, for a Map of floats, and for
a sample record with a List, an array, a tuple, an optional, a variant and a Frozen. Nothing checks
an `is_identical` that you write yourself.

## What's only tested

The proofs leave out these parts of how the registry behaves:

- The rules on the room are proved for the limit and the urgencies that the registry works with.
  It's only tested that the limit is the number that you gave, that a key's urgency is your
  function's answer for its combined demand, and that keys are equally urgent by default
  (tests/room.tests).
- The proofs allow any order among keys that join the line at the same report, or that have the same
  deadline. It's only tested that keys which join together go in the order that they were declared
  (tests/room.tests), and that leaving out passing interest alters no later notice, line or deadline
  (tests/passing_interest.tests).
- Exactly which edits make a report due at once is only tested. tests/model.tests does that as it
  compares every edit and report with a slow model. Its demands are Ints, floats and Sets, with a
  room for the first two, and with a room that changes for Ints.
- Sameness is only tested for Deques, BitSets, SortedSets, SortedMaps, distinct and recursive types,
  and records with private fields (sameness.tests).

Speed and memory are only tested too, and the figures above were measured by hand:

- A million keys or holders take seconds, and not hours, even if they all wait or the room keeps
  changing (test/scale.stet).
- Demands that have gone, and lingers that were canceled, don't pile up in memory
  (tests/memory.tests and test/memory.stet). A report doesn't copy what's in a `Frozen`.

Scripts test the package from a program that imports it:

- The first program, the loop and the example with a room all work as they stand here
  (test/first_program.sh, test/next_report.sh and test/room.sh).
- The compiler refuses the types whose sameness can't be known (test/lookalikes.sh), and won't take
  the answer of `next_report_at()` for a time or an optional time (test/next_report.sh).
- `with_room` and `set_room` refuse a room that's below 1 or optional (test/room.sh).
- Such a program can be released (test/importer.sh), and can prove claims of its own that rest on
  the package's (slow/importer_claims.sh, which is run by hand).

To check all of this, run `stet prove --thorough` and then `stet test --thorough --scripts` in this
folder.
