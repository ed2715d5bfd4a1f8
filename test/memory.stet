// Passes millions of demands through tables that stay small, each under a limit on its memory.

import interest { Registry }
import tasks
import ./rates { fastest }

const megabyte = 1_000_000

type Rates = Registry<Int, Int, Int, Int>
data Heard { starts: Int = 0, changes: Int = 0, stops: Int = 0 }
data Misheard { what: Text, found: Heard, expected: Heard }

fn Heard.report(edit self, edit registry: Rates, now: MonotonicTime) {
  for _, notice in registry.report(now) {
    match notice {
      :start(_) => @starts += 1
      :change(_, _) => @changes += 1
      :stop => @stops += 1
    }
  }
}

fn overview() -> Map<Int, Int> { Map.of_pairs(List.filled_by(10_000, key => (key, 1))) }

fn dashboards_keep_one_sensor(now: MonotonicTime, is_overview_reported: Bool) -> Heard {
  var registry = Rates.new(fastest), heard = Heard {}
  list = overview()
  for holder in 0..1000 {
    registry.replace(holder, list)
    if is_overview_reported { heard.report(edit registry, now) }
    registry.replace(holder, Map.of_pairs([(holder, 1)]))
    heard.report(edit registry, now)
  }

  heard
}

fn holders_pass_over_shared_keys(now: MonotonicTime) -> Heard {
  var registry = Rates.new(fastest), heard = Heard {}
  for holder in 0..100_000 {
    registry.declare(holder, holder, 1)
    for key in -100..0 { registry.declare(holder, key, 1) }
    for key in -100..0 { registry.withdraw(holder, key) }
    heard.report(edit registry, now)
  }

  heard
}

fn most_lingers_are_canceled(began: MonotonicTime) -> Heard {
  var registry = Rates.new(fastest, linger: 1h), heard = Heard {}
  list = overview()
  for round in 0..1000 {
    registry.replace(0, list)
    registry.declare(0, 10_000 + round, 1)
    heard.report(edit registry, began + round * 2ms)
    registry.withdraw_all(0)
    heard.report(edit registry, began + round * 2ms + 1ms)
  }

  heard
}

fn crowds_leave_one_holder(now: MonotonicTime) -> Heard {
  var registry = Rates.new(fastest), heard = Heard {}
  for key in 0..10_000 {
    for holder in 0..300 { registry.declare(holder, key, 1) }
    for holder in 1..300 { registry.withdraw(holder, key) }
    heard.report(edit registry, now)
  }

  heard
}

// Takes the most memory that the run may use, and what the supplier should hear.
fn expect_within(what: Str, memory: Int, expected: Heard, run: concurrent fn() -> Heard) {
  Console.print(what)
  found = tasks.isolated(limits: tasks.Limits { memory }, run)
  if found != expected { fail Misheard { what, found, expected } }
}

fn main() {
  now = Clock.monotonic()
  expect_within("dashboards keep one sensor", 50 * megabyte, Heard { starts: 1000 }, () => {
    dashboards_keep_one_sensor(now, false)
  })

  // Each overview starts the keys that no earlier dashboard kept, and 1,000 are left running.
  reported = Heard { starts: 9_500_500, stops: 9_499_500 }
  expect_within("their overviews are reported too", 50 * megabyte, reported, () => {
    dashboards_keep_one_sensor(now, true)
  })

  expect_within("holders pass over shared keys", 100 * megabyte, Heard { starts: 100_000 }, () => {
    holders_pass_over_shared_keys(now)
  })

  expect_within("most lingers are canceled", 50 * megabyte, Heard { starts: 11_000 }, () => {
    most_lingers_are_canceled(now)
  })

  expect_within("crowds leave one holder", 15 * megabyte, Heard { starts: 10_000 }, () => {
    crowds_leave_one_holder(now)
  })
}
