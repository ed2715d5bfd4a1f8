// A dashboard and a logger share a weather station's sensors. Each wants its own fields at its own
// rate, and the station only hears what it has to do about that.

import interest { Registry }

data Watch { fields: Set<Text>, period: Duration }

type Watches = Registry<Text, Text, Watch, Watch>

fn watch(fields: List<Text>, period: Duration) -> Watch { Watch { fields: Set.of(fields), period } }

// Every field that anybody wants, as often as anybody wants it.
fn satisfy_all(watches: [Watch]) -> Watch {
  var all = watches[0]
  for other in watches[1..] {
    all.fields.add_all(other.fields)
    all.period = min(all.period, other.period)
  }

  all
}

fn Watch.summary(self) -> Text { "{@fields.keys().sorted().join(" and ")} every {@period}" }

fn tell_station(edit watches: Watches, now: MonotonicTime, event: Str) {
  Console.print(event)
  for sensor, notice in watches.report(now) {
    match notice {
      :start(wanted) => Console.print("  start {sensor}: {wanted.summary()}")
      :change(_, wanted) => Console.print("  change {sensor}: {wanted.summary()}")
      :stop => Console.print("  stop {sensor}")
    }
  }
}

// Skips ahead to each report that's due, until no key lingers.
fn wait_for_stops(edit watches: Watches, began: MonotonicTime) {
  var now = began
  loop {
    match watches.next_report_at() {
      :at_once => {}
      :at(deadline) => now = max(now, deadline)
      :idle => return
    }

    tell_station(edit watches, now, "After {now - began}, nobody has come back.")
  }
}

fn main() {
  var watches = Watches.new(satisfy_all, linger: 30s)

  // The registry never reads a clock, so the demo can skip ahead without waiting.
  began = Clock.monotonic()

  watches.declare("logger", "wind", watch(["speed"], 60s))
  watches.declare("dashboard", "wind", watch(["direction"], 1s))
  watches.declare("dashboard", "rain", watch(["depth"], 5s))
  tell_station(edit watches, began, "The logger and the dashboard open.")

  watches.declare("tooltip", "air", watch(["pressure"], 1s))
  watches.withdraw_all("tooltip")
  tell_station(edit watches, began + 1s, "A tooltip comes and goes, and the station hears nothing.")

  watches.replace("dashboard", Map.of_pairs([("air", watch(["humidity"], 10s))]))
  tell_station(edit watches, began + 2s, "The dashboard turns to another page, and rain lingers.")
  wait_for_stops(edit watches, began + 2s)
}
