// Registries that keep within a supplier's room.

import interest { Linger, Notice, Registry, Room }
import /test/rates { at, by_rate, fastest }

type Sensors = Registry<Text, Text, Int, Int, Room>
type Rows = Registry<Text, Int, Int, Int, Room>

fn heard(edit registry: Sensors, elapsed: Duration) -> List<(Text, Notice<Int>)> {
  registry.report(at(elapsed)).into_list()
}

// Returns a registry in which the `running` keys were started at 1. Here and in the next two
// helpers, a key's holder has the key's own name.
fn sensors(
  room: Room,
  running: [Str] = [],
  linger: Linger = 30s,
  is_faster_urgent: Bool = false,
) -> Sensors {
  var registry = if is_faster_urgent {
    Sensors.with_room(fastest, room, linger, urgency: by_rate)
  } else {
    Sensors.with_room(fastest, room, linger)
  }

  for key in running { registry.declare(key, key, 1) }
  expect heard(edit registry, 0s) == running.map(key => (Text(key), Notice.start(1)))
  registry
}

// Returns a full registry in which one key is held, and the others linger until the given times.
fn lingering(deadlines: [(Str, Duration)], held: Str) -> Sensors {
  var registry = sensors(room: deadlines.size + 1, running: deadlines.map(pair => pair.0) + [held])
  for (key, deadline) in deadlines {
    registry.withdraw(key, key)
    expect heard(edit registry, deadline - registry.linger).is_empty()
  }

  registry
}

// Declares each key at its rate, with a report after each that says nothing.
fn line_up(edit registry: Sensors, arrivals: [(Str, Int)]) {
  for (key, rate) in arrivals {
    registry.declare(key, key, rate)
    expect heard(edit registry, 0s).is_empty()
  }
}

fn page_declares_its_keys(edit registry: Sensors) {
  for key in ["a", "b", "c"] { registry.declare("page", key, 1) }
}

// A list of `count` rows in ascending order, each at a rate of 1.
fn rows_from(top: Int, count: Size) -> Map<Int, Int> {
  Map.of_pairs(List.filled_by(count, n => (top + n, 1)))
}

// Waiting

test "a key waits until there's room, and then starts at its present demand" {
  var registry = sensors(room: 1, running: ["a"], linger: 0s)
  line_up(edit registry, [("b", 1), ("c", 1)])
  registry.declare("other", "b", 7)
  expect heard(edit registry, 1s).is_empty()
  expect registry.combined("b") == 7 and registry.holders_of("b") == ["b", "other"]
  expect not registry.supplied.has("b") and registry.waiting() == ["b", "c"]
  registry.withdraw("a", "a")
  expect heard(edit registry, 2s) == [("a", :stop), ("b", :start(7))]
  expect registry.waiting() == ["c"]
}

test "a running key's changes are reported while others wait" {
  var registry = sensors(room: 1, running: ["a"])
  line_up(edit registry, [("b", 1)])
  registry.declare("a", "a", 3)
  expect heard(edit registry, 1s) == [("a", :change(1, 3))]
}

test "the answers about waiting are as of the last report" {
  var registry = sensors(room: 1, running: ["a"])
  line_up(edit registry, [("b", 1)])
  registry.withdraw("b", "b")
  registry.replace("page", Map.of_pairs([("c", 1), ("d", 1)]))
  expect registry.is_waiting("b") and not registry.is_waiting("c") and not registry.is_waiting("a")
  expect registry.waiting_count() == 1 and registry.waiting() == ["b"]
  expect heard(edit registry, 1s).is_empty()
  expect not registry.is_waiting("b") and registry.lingers_until("b") is none
  expect registry.waiting_count() == 2 and registry.waiting().sorted() == ["c", "d"]
}

test "waiting makes no report due, but an edit of a waiting key does" {
  var registry = sensors(room: 1, running: ["a"])
  line_up(edit registry, [("b", 1)])
  registry.declare("b", "b", 1)
  expect registry.next_report_at() is :idle
  match each(0..3) {
    0 => registry.declare("b", "b", 2)
    1 => registry.withdraw("b", "b")
    else => registry.withdraw_all("b")
  }

  expect registry.next_report_at() is :at_once
  expect heard(edit registry, 1s).is_empty() and registry.next_report_at() is :idle
}

test "with an urgency function and no room, nothing waits" {
  var registry = Registry<Int, Int, Int, Int>.new(fastest, linger: 30s, urgency: by_rate)
  for key in 0..1000 { registry.declare(key, key, key % 7) }
  expect registry.report(at(0s)).into_list()
    == List.filled_by(1000, key => (key, Notice.start(key % 7)))
  expect registry.waiting_count() == 0 and registry.waiting().is_empty()
}

// The line's order

test "a newcomer can't pass the line when room comes free" {
  var registry = sensors(room: 1, running: ["a"], linger: 0s)
  line_up(edit registry, [("b", 1)])
  registry.declare("c", "c", 1)
  registry.withdraw("a", "a")
  expect heard(edit registry, 1s) == [("a", :stop), ("b", :start(1))]
}

test "a waiting key keeps its place unless a report finds it unheld" {
  var registry = sensors(room: 1, running: ["a"])
  line_up(edit registry, [("b", 1), ("c", 1)])
  registry.withdraw("b", "b")
  registry.declare("b", "b", 1)
  expect heard(edit registry, 1s).is_empty() and registry.waiting() == ["b", "c"]
  registry.withdraw("b", "b")
  expect registry.next_report_at() is :at_once
  expect heard(edit registry, 2s).is_empty() and registry.waiting() == ["c"]
  registry.declare("b", "b", 1)
  expect heard(edit registry, 3s).is_empty() and registry.waiting() == ["c", "b"]

  for holder in ["a", "b", "c"] { registry.withdraw_all(holder) }
  expect registry.report(MonotonicTime.distant_future()).into_list() == [("a", :stop)]
  expect registry.waiting_count() == 0 and registry.next_report_at() is :idle
}

test "the more urgent key goes first, then the longer wait, and a held key never gives way" {
  var registry = sensors(room: 1, running: ["a"], is_faster_urgent: true)
  line_up(edit registry, [("b", 5), ("c", 5), ("d", 9)])
  expect registry.waiting() == ["d", "b", "c"]
  registry.declare("second", "c", 9)
  expect heard(edit registry, 1s).is_empty() and registry.waiting() == ["c", "d", "b"]
  registry.withdraw("a", "a")
  expect heard(edit registry, 2s) == [("a", :stop), ("c", :start(9))]
}

test "urgency is judged at the report that has room to give" {
  var registry = sensors(room: 1, running: ["a"], is_faster_urgent: true)
  line_up(edit registry, [("b", 9), ("c", 5)])
  registry.withdraw("a", "a")
  registry.declare("b", "b", 1)
  registry.declare("d", "d", 6)
  expect heard(edit registry, 1s) == [("a", :stop), ("d", :start(6))]
  expect registry.waiting() == ["c", "b"]
}

// Ties between keys that join the line together

test "a tooltip that comes and goes doesn't decide which key gets the room" {
  var registry = sensors(room: 1)
  key = each("x", "b")
  registry.declare("tooltip", key, 1)
  page_declares_its_keys(edit registry)
  registry.withdraw("tooltip", key)
  expect heard(edit registry, 0s) == [("a", :start(1))] and registry.waiting() == ["b", "c"]
}

test "a key goes by its earliest demand that still stands" {
  var registry = sensors(room: 1)
  registry.declare("tooltip", "b", 1)
  page_declares_its_keys(edit registry)
  expect heard(edit registry, 0s) == [("b", :start(1))] and registry.waiting() == ["a", "c"]
}

test "changing a demand doesn't make it later" {
  var registry = sensors(room: 1)
  page_declares_its_keys(edit registry)
  if each(true, false) {
    registry.declare("page", "a", 2)
  } else {
    registry.replace("page", Map.of_pairs([("c", 1), ("b", 1), ("a", 2)]))
  }

  expect heard(edit registry, 0s) == [("a", :start(2))] and registry.waiting() == ["b", "c"]
}

test "a demand that's withdrawn and declared again goes last" {
  var registry = sensors(room: 1)
  page_declares_its_keys(edit registry)
  registry.withdraw("page", "a")
  registry.declare("page", "a", 1)
  expect heard(edit registry, 0s) == [("b", :start(1))] and registry.waiting() == ["c", "a"]
}

test "a list that scrolls before the report fills from the top" {
  var registry = Rows.with_room(fastest, room: 2, linger: 30s)
  for top in [0, 2] { registry.replace("list", rows_from(top, 5)) }
  expect registry.report(at(0s)) == Map.of_pairs([(2, :start(1)), (3, :start(1))])
  expect registry.waiting() == [4, 5, 6]
}

test "rows that a list still has keep their turns, unless it withdraws everything first" {
  var registry = Rows.with_room(fastest, room: 2, linger: 30s)
  is_afresh = each(false, true)
  registry.replace("list", rows_from(2, 5))
  if is_afresh { registry.withdraw_all("list") }
  registry.replace("list", rows_from(0, 5))
  (first, second, line) = if is_afresh { (0, 1, [2, 3, 4]) } else { (2, 3, [4, 0, 1]) }
  expect registry.report(at(0s)).into_list() == [(first, :start(1)), (second, :start(1))]
  expect registry.waiting() == line
}

test "a waiting key keeps its place when the demand that won it is withdrawn" {
  var registry = sensors(room: 1, running: ["a"])
  registry.declare("tooltip", "c", 1)
  for key in ["b", "c"] { registry.declare("page", key, 1) }
  expect heard(edit registry, 1s).is_empty() and registry.waiting() == ["c", "b"]
  registry.withdraw("tooltip", "c")
  expect registry.next_report_at() is :at_once
  expect heard(edit registry, 2s).is_empty() and registry.waiting() == ["c", "b"]
}

test "demands keep their turns when nearly all of their holder's others are withdrawn" {
  var registry = Rows.with_room(fastest, room: 1, linger: 30s)
  for key in reverse 0..1000 { registry.declare("list", key, 1) }
  for key in 0..1000 {
    if key is not (10 | 500 | 990) { registry.withdraw("list", key) }
  }

  expect registry.report(at(0s)).into_list() == [(990, :start(1))]
  expect registry.waiting() == [500, 10]
}

// Lingers that give way

test "a linger that begins in this very report gives way to the first in line" {
  var registry = sensors(room: 2, running: ["a", "b"])
  registry.declare("c", "c", 1)
  expect heard(edit registry, 1s).is_empty()
  registry.declare("d", "d", 9)
  expect heard(edit registry, 2s).is_empty()
  expect registry.waiting() == ["c", "d"] and registry.next_report_at() is :idle
  registry.withdraw("a", "a")
  expect heard(edit registry, 3s) == [("a", :stop), ("c", :start(1))]
  expect registry.waiting() == ["d"]
}

test "only the earliest linger gives way to one key, whether or not its time is up" {
  var registry = lingering([("a", 40s), ("b", 50s)], held: "c")
  registry.declare("d", "d", 1)
  expect heard(edit registry, each(25s, 40s)) == [("a", :stop), ("d", :start(1))]
  expect registry.lingers_until("b") == at(50s) and registry.next_report_at() == :at(at(50s))
}

test "a lingering key that's held again doesn't give way" {
  var registry = lingering([("a", 40s), ("b", 50s)], held: "c")
  registry.declare("d", "d", 1)
  registry.declare("a", "a", 1)
  expect heard(edit registry, 25s) == [("b", :stop), ("d", :start(1))]
}

test "interest that comes and goes cuts no linger short" {
  var registry = lingering([("a", 40s), ("b", 50s)], held: "c")
  registry.declare("d", "d", 1)
  registry.withdraw("d", "d")
  expect heard(edit registry, 25s).is_empty() and registry.next_report_at() == :at(at(40s))
}

test "it's the earliest deadline that gives way, and not the oldest linger" {
  var registry = sensors(room: 2, running: ["a", "b"])
  registry.withdraw("a", "a")
  expect heard(edit registry, 10s).is_empty()
  registry.withdraw("b", "b")
  registry.declare("c", "c", 1)
  expect heard(edit registry, 5s) == [("b", :stop), ("c", :start(1))]
}

test "a linger that would never end still gives way" {
  var registry = sensors(room: 1, running: ["a"], linger: Duration.from_seconds(Int.max_value()))
  registry.withdraw("a", "a")
  expect heard(edit registry, 1s).is_empty()
  registry.declare("b", "b", 1)
  expect heard(edit registry, 2s) == [("a", :stop), ("b", :start(1))]
}

test "an early stop comes before a change that was made earlier" {
  var registry = lingering([("a", 40s), ("b", 50s)], held: "c")
  registry.declare("c", "c", 2)
  registry.declare("d", "d", 1)
  expect heard(edit registry, 25s) == [("a", :stop), ("c", :change(1, 2)), ("d", :start(1))]
}

test "a scrolling list stays within its room, and no row waits" {
  var registry = Rows.with_room(fastest, room: 100, linger: 30s)
  var starts = 0, stops = 0
  for second in 0..120 {
    registry.replace("list", rows_from(10 * second, 50))
    for _, notice in registry.report(at(second * 1s)) {
      if notice is :start(_) { starts += 1 }
      if notice is :stop { stops += 1 }
      expect starts - stops <= 100
    }

    expect registry.waiting_count() == 0
  }

  expect starts == 1240 and stops == 1140
  expect registry.supplied.keys().sorted() == List.filled_by(100, n => 1140 + n)
}

// Returns which of three keys with the same deadline gives way, if a tooltip wants `passing` while
// they're withdrawn.
fn gives_way(passing: [Str]) -> Text {
  var registry = sensors(room: 3)
  page_declares_its_keys(edit registry)
  expect heard(edit registry, 0s).size == 3
  for key in passing { registry.declare("tooltip", key, 1) }
  for key in ["a", "b", "c"] { registry.withdraw("page", key) }
  for key in passing { registry.withdraw("tooltip", key) }
  expect heard(edit registry, 10s).is_empty()
  registry.declare("d", "d", 1)
  [(stopped, :stop), ("d", :start(1))] = heard(edit registry, 11s) else panic("d needs one stop")
  expect registry.next_report_at() == :at(at(40s))
  stopped
}

test "a tooltip that comes and goes doesn't decide which linger gives way" {
  expect gives_way([each("x", "a", "b", "c")]) == gives_way([])
}

// Raising the room

test "more room starts as many waiting keys as fit, in the line's order" {
  var registry = sensors(room: 2, running: ["a", "b"])
  line_up(edit registry, [("c", 1), ("d", 1), ("e", 1)])
  registry.set_room(4)
  expect registry.next_report_at() is :at_once and registry.waiting() == ["c", "d", "e"]
  expect heard(edit registry, 1s) == [("c", :start(1)), ("d", :start(1))]
  expect registry.waiting() == ["e"] and registry.room == 4 and registry.next_report_at() is :idle
}

test "new room goes to the most urgent key, even one that's declared after the call" {
  var registry = sensors(room: 1, running: ["a"], is_faster_urgent: true)
  line_up(edit registry, [("b", 5), ("c", 2)])
  registry.set_room(2)
  registry.declare("d", "d", 9)
  expect heard(edit registry, 1s) == [("d", :start(9))] and registry.waiting() == ["b", "c"]
}

test "a room that's raised and put back starts no key" {
  var registry = sensors(room: 1, running: ["a"])
  line_up(edit registry, [("b", 1), ("c", 1)])
  registry.set_room(3)
  registry.set_room(1)
  expect heard(edit registry, 1s).is_empty() and registry.waiting() == ["b", "c"]
}

// Lowering the room

test "less room cuts the earliest lingers short, and no more than it must" {
  var registry = lingering([("a", 40s), ("b", 50s), ("c", 55s)], held: "d")
  registry.set_room(2)
  expect heard(edit registry, 26s) == [("a", :stop), ("b", :stop)]
  expect registry.lingers_until("c") == at(55s) and registry.next_report_at() == :at(at(55s))
}

test "one report gives room back, and makes room for a newcomer" {
  var registry = lingering([("a", 40s), ("b", 50s), ("c", 55s)], held: "d")
  is_declared_first = each(true, false)
  if is_declared_first { registry.declare("e", "e", 1) }
  registry.set_room(3)
  if not is_declared_first { registry.declare("e", "e", 1) }
  expect heard(edit registry, 26s) == [("a", :stop), ("b", :stop), ("e", :start(1))]
  expect registry.lingers_until("c") == at(55s)
}

test "a key that's held again after the room is lowered isn't given back" {
  var registry = lingering([("a", 40s), ("b", 50s), ("c", 55s)], held: "d")
  registry.set_room(2)
  registry.declare("a", "a", 1)
  expect heard(edit registry, 26s) == [("b", :stop), ("c", :stop)]
  expect registry.next_report_at() is :idle
}

test "a linger whose time is up counts toward the surplus" {
  var registry = lingering([("a", 40s), ("b", 50s), ("c", 55s)], held: "d")
  registry.set_room(3)
  expect heard(edit registry, 40s) == [("a", :stop)] and registry.next_report_at() == :at(at(50s))
}

test "setting the room that's already there makes no report due" {
  var registry = lingering([("a", 40s), ("b", 50s), ("c", 55s)], held: "d")
  registry.set_room(4)
  expect registry.next_report_at() == :at(at(40s))
}

test "a room that's lowered and put back ends no linger" {
  var registry = lingering([("a", 40s), ("b", 50s), ("c", 55s)], held: "d")
  registry.set_room(2)
  registry.set_room(4)
  expect registry.next_report_at() is :at_once
  expect heard(edit registry, 26s).is_empty() and registry.next_report_at() == :at(at(40s))
}

test "held keys outlast a room that's too small, and the surplus goes back as they're let go" {
  var registry = sensors(room: 3, running: ["a", "b", "c"])
  line_up(edit registry, [("d", 1)])
  registry.set_room(1)
  registry.declare("a", "a", 2)
  expect heard(edit registry, 1s) == [("a", :change(1, 2))]
  expect registry.room == 1 and registry.supplied.size == 3 and registry.next_report_at() is :idle
  for key in ["a", "b"] {
    registry.withdraw(key, key)
    expect heard(edit registry, 2s) == [(key, :stop)] and registry.waiting() == ["d"]
  }

  registry.withdraw("c", "c")
  expect heard(edit registry, 3s) == [("c", :stop), ("d", :start(1))]
}

test "keys that are held again after the call outlast the room too" {
  var registry = lingering([("a", 40s), ("b", 50s), ("c", 55s)], held: "d")
  registry.set_room(2)
  for key in ["a", "b"] { registry.declare(key, key, 1) }
  expect heard(edit registry, 26s) == [("c", :stop)] and registry.next_report_at() is :idle

  // Once the rest fit, a key lingers as usual.
  for key in ["a", "b"] { registry.withdraw(key, key) }
  expect heard(edit registry, 27s) is [(_, :stop)] and registry.next_report_at() == :at(at(57s))
}

// Lifting the limit

test "the limit can be lifted, and set again" {
  var registry = sensors(room: 1, running: ["a"])
  line_up(edit registry, [("b", 1), ("c", 1)])
  registry.lift_limit()
  expect registry.next_report_at() is :at_once
  expect heard(edit registry, 1s) == [("b", :start(1)), ("c", :start(1))]
  expect registry.room is none and registry.waiting_count() == 0
  registry.lift_limit()
  expect registry.next_report_at() is :idle
  registry.set_room(3)
  registry.declare("d", "d", 1)
  expect heard(edit registry, 2s).is_empty() and registry.waiting() == ["d"]
}

test "a limit that's lifted and put back starts no key" {
  var registry = sensors(room: 1)
  page_declares_its_keys(edit registry)
  expect heard(edit registry, 0s) == [("a", :start(1))]
  registry.lift_limit()
  registry.set_room(1)
  expect registry.next_report_at() is :at_once
  expect heard(edit registry, 1s).is_empty() and registry.waiting() == ["b", "c"]
  expect registry.next_report_at() is :idle
}

test "the report that lifts the limit takes in edits to the line, and keeps to its order" {
  var registry = sensors(room: 1, running: ["a"], is_faster_urgent: true)
  line_up(edit registry, [("b", 5), ("c", 4), ("d", 3)])
  registry.withdraw("c", "c")
  registry.lift_limit()
  registry.declare("e", "e", 1)
  registry.declare("d", "d", 9)
  registry.withdraw("a", "a")
  expect heard(edit registry, 1s) == [("d", :start(9)), ("b", :start(5)), ("e", :start(1))]
  expect registry.waiting_count() == 0 and registry.lingers_until("a") == at(31s)
}

test "a registry that began with no limit can be given one" {
  var registry = Sensors.new(fastest, linger: 30s)
  registry.lift_limit()
  expect registry.next_report_at() is :idle
  for key in ["a", "b"] { registry.declare(key, key, 1) }
  expect heard(edit registry, 0s).size == 2
  registry.set_room(1)
  registry.withdraw("a", "a")
  expect heard(edit registry, 1s) == [("a", :stop)]
}

test "a registry that can't have a room has no limit to lift" {
  var registry = Registry<Text, Text, Int, Int>.new(fastest)
  registry.lift_limit()
  expect registry.next_report_at() is :idle
}

// When the user's functions are called

fn never_asked(_rate: Int) -> Int { panic("no key needs an urgency") }

test "the urgency function isn't called while there has never been a room" {
  var registry = Sensors.new(fastest, linger: 30s, urgency: never_asked)
  registry.declare("page", "a", 1)
  expect heard(edit registry, 0s) == [("a", :start(1))]
  registry.declare("page", "a", 2)
  expect heard(edit registry, 1s) == [("a", :change(1, 2))]
}

fn fastest_unless_zero(rates: [Int]) -> Int {
  if rates.has(0) { panic("a rate of 0 was combined") }
  fastest(rates)
}

test "a demand that's changed or withdrawn before the report is never combined" {
  var registry = Sensors.with_room(fastest_unless_zero, room: 1, linger: 30s)
  registry.declare("page", "a", 0)
  registry.declare("page", "a", 3)
  registry.declare("page", "b", 0)
  registry.withdraw("page", "b")
  expect heard(edit registry, 0s) == [("a", :start(3))] and registry.waiting().is_empty()
}
