// Runs large tables through the registry and prints how long each takes. If a call's cost grew with
// the whole table, these would take hours and not seconds.

import interest { Registry, Room }
import ./rates { by_rate, fastest }

const size = 1_000_000

type Rates = Registry<Int, Int, Int, Int>
type RatesWithRoom = Registry<Int, Int, Int, Int, Room>
data Miscount { what: Text, found: Int, expected: Int }

fn expect_count(what: Str, found: Int, expected: Int) {
  if found != expected { fail Miscount { what, found, expected } }
}

// Visits each number below `size` once, out of order.
fn scattered(n: Int) -> Int { n * 387_419 % size }

fn one_holder_of_many_keys(now: MonotonicTime) {
  var registry = Rates.new(fastest, linger: 1s), list = Map<Int, Int>()
  for key in 0..size { list[key] = 1 }
  registry.replace(0, list)
  expect_count("starts", registry.report(now).size, size)
  registry.replace(0, list)
  expect_count("notices for the same list", registry.report(now).size, 0)
  registry.withdraw_all(0)
  expect_count("early stops", registry.report(now).size, 0)
  expect_count("stops", registry.report(now + 1s).size, size)
}

fn many_holders_of_one_key(now: MonotonicTime) {
  var registry = Rates.new(fastest)
  for n in 0..size { registry.declare(scattered(n), 0, n) }
  expect_count("starts", registry.report(now).size, 1)
  expect_count("the fastest rate", registry.supplied[0], size - 1)
  for holder in 0..size { registry.withdraw_all(holder) }
  expect_count("stops", registry.report(now).size, 1)
}

// Each key gets a deadline of its own, and half of them are lingering at once.
fn many_small_reports(began: MonotonicTime) {
  var registry = Rates.new(fastest, linger: size / 2 * 1ms), stops = 0, waits = 0
  for key in 0..size { registry.declare(key, key, 1) }
  expect_count("starts", registry.report(began).size, size)
  for n in 0..size {
    registry.withdraw(scattered(n), scattered(n))
    stops += registry.report(began + n * 1ms).size
    if registry.next_report_at() is :at(_) { waits += 1 }
  }

  expect_count("stops", stops, size / 2)
  expect_count("waits for a deadline", waits, size)
}

fn a_long_line(now: MonotonicTime) {
  var registry = RatesWithRoom.with_room(fastest, room: 1, linger: 30s), handovers = 0
  for key in 0..size { registry.declare(key, key, 1) }
  expect_count("starts", registry.report(now).size, 1)
  expect_count("waiting keys", registry.waiting_count(), size - 1)
  for _ in 0..100_000 {
    running = copy registry.supplied.key_at(0)
    registry.withdraw(running, running)
    notices = registry.report(now).into_list()
    if notices is [(stopped, :stop), (_, :start(1))] and stopped == running { handovers += 1 }
  }

  expect_count("handovers", handovers, 100_000)
  expect_count("waiting keys", registry.waiting_count(), 899_999)
  expect_count("keys in the line", registry.waiting().size, 899_999)
}

// Each key has an urgency of its own, and each report moves one from anywhere to the front.
fn a_line_that_keeps_changing(now: MonotonicTime) {
  var registry = RatesWithRoom.with_room(fastest, room: 1, urgency: by_rate), notices = 0
  for key in 0..size { registry.declare(key, key, scattered(key)) }
  expect_count("starts", registry.report(now).size, 1)
  for key in 0..100_000 {
    registry.declare(key, key, size + key)
    notices += registry.report(now).count((_, notice) => notice is not :change(_, _))
  }

  expect_count("starts and stops", notices, 0)
  expect_count("the first in line", registry.waiting()[0], 99_999)
}

// The room is full of lingering keys, and each newcomer displaces one.
fn many_early_stops(now: MonotonicTime) {
  var registry = RatesWithRoom.with_room(fastest, room: size, linger: 30s), notices = 0
  for key in 0..size { registry.declare(0, key, 1) }
  expect_count("starts", registry.report(now).size, size)
  registry.withdraw_all(0)
  for key in size..size + 100_000 {
    registry.declare(0, key, 1)
    notices += registry.report(now).size
  }

  expect_count("starts and stops", notices, 200_000)
  expect_count("running keys", registry.supplied.size, size)
}

fn a_room_that_keeps_growing(now: MonotonicTime) {
  var registry = RatesWithRoom.with_room(fastest, room: 1, linger: 30s), lone_starts = 0
  for key in 0..size { registry.declare(key, key, 1) }
  expect_count("starts", registry.report(now).size, 1)
  for room in 2..=100_001 {
    registry.set_room(room)
    if registry.report(now).into_list() is [(_, :start(1))] { lone_starts += 1 }
  }

  expect_count("reports with just a start", lone_starts, 100_000)
  expect_count("waiting keys", registry.waiting_count(), 899_999)
  registry.lift_limit()
  expect_count("starts with no limit", registry.report(now).size, 899_999)
}

// Half of the keys linger, and the room ends up far too small for the other half.
fn a_room_that_keeps_shrinking(now: MonotonicTime) {
  var registry = RatesWithRoom.new(fastest, linger: 30s), lone_stops = 0
  for key in 0..size { registry.declare(key % 2, key, 1) }
  expect_count("starts", registry.report(now).size, size)
  registry.withdraw_all(1)
  for n in 1..=100_000 {
    registry.set_room(size - n)
    if registry.report(now).into_list() is [(_, :stop)] { lone_stops += 1 }
  }

  registry.set_room(1)
  expect_count("the other lingers", registry.report(now).size, size / 2 - 100_000)
  for n in 0..100_000 {
    registry.withdraw(0, 2 * n)
    if registry.report(now).into_list() is [(_, :stop)] { lone_stops += 1 }
  }

  expect_count("reports with just a stop", lone_stops, 200_000)
}

fn timed<E>(name: Str, run: fn(MonotonicTime) fails E) fails E {
  began = Clock.monotonic()
  run(began)
  Console.print("{name}: {(Clock.monotonic() - began).ms()} ms")
}

fn main() {
  timed("one holder of many keys", one_holder_of_many_keys)
  timed("many holders of one key", many_holders_of_one_key)
  timed("many small reports", many_small_reports)
  timed("a long line", a_long_line)
  timed("a line that keeps changing", a_line_that_keeps_changing)
  timed("many early stops", many_early_stops)
  timed("a room that keeps growing", a_room_that_keeps_growing)
  timed("a room that keeps shrinking", a_room_that_keeps_shrinking)
}
