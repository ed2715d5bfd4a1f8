// Runs large tables through the registry and prints how long each takes. If a call's cost grew with
// the whole table, these would take hours and not seconds.

import interest { Registry }

const size = 1_000_000

type Rates = Registry<Int, Int, Int, Int>
data Miscount { what: Text, found: Int, expected: Int }

fn fastest(rates: [Int]) -> Int { rates.max() else panic("there's always a demand") }

fn expect_count(what: Str, found: Int, expected: Int) {
  if found != expected { fail Miscount { what, found, expected } }
}

// Visits each number below `size` once, out of order.
fn scattered(n: Int) -> Int { n * 387_419 % size }

fn one_holder_of_many_keys(now: MonotonicTime) {
  var registry = Rates.new(fastest, linger: 1s), list = Map<Int, Int>()
  for key in 0..size { list[key] = 1 }
  registry.replace(0, list)
  expect_count("starts", registry.report(now).size, size)
  registry.replace(0, list)
  expect_count("notices for the same list", registry.report(now).size, 0)
  registry.withdraw_all(0)
  expect_count("early stops", registry.report(now).size, 0)
  expect_count("stops", registry.report(now + 1s).size, size)
}

fn many_holders_of_one_key(now: MonotonicTime) {
  var registry = Rates.new(fastest)
  for n in 0..size { registry.declare(scattered(n), 0, n) }
  expect_count("starts", registry.report(now).size, 1)
  expect_count("the fastest rate", registry.supplied[0], size - 1)
  for holder in 0..size { registry.withdraw_all(holder) }
  expect_count("stops", registry.report(now).size, 1)
}

// Each key gets a deadline of its own, and half of them are lingering at once.
fn many_small_reports(began: MonotonicTime) {
  var registry = Rates.new(fastest, linger: size / 2 * 1ms), stops = 0, waits = 0
  for key in 0..size { registry.declare(key, key, 1) }
  expect_count("starts", registry.report(began).size, size)
  for n in 0..size {
    registry.withdraw(scattered(n), scattered(n))
    stops += registry.report(began + n * 1ms).size
    if registry.next_report_at() is :at(_) { waits += 1 }
  }

  expect_count("stops", stops, size / 2)
  expect_count("waits for a deadline", waits, size)
}

fn timed<E>(name: Str, run: fn(MonotonicTime) fails E) fails E {
  began = Clock.monotonic()
  run(began)
  Console.print("{name}: {(Clock.monotonic() - began).ms()} ms")
}

fn main() {
  timed("one holder of many keys", one_holder_of_many_keys)
  timed("many holders of one key", many_holders_of_one_key)
  timed("many small reports", many_small_reports)
}
