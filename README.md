# interest

A table of who wants which keys and how strongly. Many parts of a program may watch the same sensor
or feed, each wanting different fields at a different rate. They declare their demands here, a
function of yours combines the demands on each key, and a report gives the net starts, changes and
stops that the supplier needs to hear. The package reads no clock and does no I/O.

Add it to your program with `stet add PATH/TO/THIS/FOLDER shared/interest`.

```stet
import shared/interest { Registry }

// A demand here is a number of readings a second, and the fastest wins.
fn fastest(rates: [Int]) -> Int { rates.max() else panic("there's always a demand") }

fn main() {
  // The types are of a holder, a key, a demand and a combined demand.
  var registry = Registry<Text, Text, Int, Int>.new(fastest, linger: 30s)
  registry.declare("logger", "wind", 1)
  registry.replace("dashboard", Map.of_pairs([("wind", 10), ("rain", 2)]))

  // Prints "start wind at 10" and "start rain at 2".
  for sensor, notice in registry.report(Clock.monotonic()) {
    match notice {
      :start(rate) => Console.print("start {sensor} at {rate}")
      :change(before, after) => Console.print("change {sensor} from {before} to {after}")
      :stop => Console.print("stop {sensor}")
    }
  }
}
```

demo/main.stet is a longer example, with fields, rates and a key that lingers.

## Calls

| Call | What it does |
|-|-|
| `new(combine, linger: 0s)` | Makes an empty registry. |
| `declare(holder, key, demand)` | Sets a holder's demand on a key, in place of any that it had. |
| `withdraw(holder, key)` | Removes that demand, if there is one. |
| `replace(holder, demands)` | Makes a Map the holder's whole list. |
| `withdraw_all(holder)` | Removes all of a holder's demands. |
| `report(now)` | Returns at most one notice for each key, with stops first, and takes them as heard. |
| `next_report_at()` | When to report next. It's the distant past if a demand has changed, else the earliest stop, else none. |
| `combined(key)` | The key's combined demand right now, or none if nobody holds it. |
| `supplied` | A Map of the running keys, each with its last reported demand. Replay it to a supplier that reconnects. |
| `lingers_until(key)` | When an unwanted key is due to stop, as of the last report. |
| `demand(holder, key)`, `keys_of(holder)`, `holders_of(key)` | Who wants what. |

**Combining.** `combine` is a named function, which may carry arguments, as in `capped(_, 100)`. It
gets all the demands on one key, never none, in ascending order of holder. So a holder's type needs
`<`, as Int, Text and tuples have. For a variant, use its `name`.

**Lingering.** The first report that finds a running key unwanted begins its linger, and the first
report at or after `now + linger` stops it. Until then it keeps its last demand. If a report finds
it held again, there's no stop or start, and only a change if the demand differs. To shut down,
withdraw every holder and call `report(MonotonicTime.distant_future())`.

**Cost.** A report combines only the keys whose demands have changed, each from all of its demands,
and never scans the table. With a million keys or holders, a call takes a few microseconds for each
demand that it involves. A million keys, each with its own holder, take about 450 MB.

## What's proved

- A key's combined demand is your function's result for its current holders' demands.
- After a report, every held key is supplied at its combined demand. A held key is never stopped.
- Only a key that isn't running is started, and only a running one is changed or stopped. Nothing
  else alters which keys are running, so starts and stops alternate. A change is always to a
  different demand.
- If a key's demands are the same at two reports, then whatever happened between them, the second
  says nothing of it, apart from a stop that was due anyway.
- An unwanted key is stopped by the first report at or after its deadline, and by no earlier one.
- A report before `next_report_at()`, or while that's none, has nothing to say.
- `declare`, `withdraw`, `replace` and `withdraw_all` leave the holder with just the demands that
  they describe, and alter nobody else's.

The proofs are for registries of Ints, with any combining function that returns. All but the first
and the fourth are also checked for the demo's types, and for floats, where a NaN counts as a
different demand each time it's compared.

## What's only tested

That stops come first, that `next_report_at()` is no earlier than it need be, that departed keys and
holders leave no entries behind, and the costs above (test/scale.stet). tests/model.tests also
compares every edit and report with a slow model. The package's lookups in its own indexes are
checked at run time.
