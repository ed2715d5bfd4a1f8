// Compares the registry with a slow model, which looks at every key afresh in each report.

import interest { Comparable, Limit, NextReport, Notice, Registry, Room }
import ./runs {
  Choice, Report, Rule, Seconds, Sensor, Setup, Step, changing_rooms, choices, holders, ints, keys,
  long_run, long_run_with_rooms, uneven_urgency, urgency_if, without_room,
}

// The model tells values apart by how they print, so that it shares no code with the registry.
// That shows a NaN and a Set's order. The two zeros print alike, so `period_and_total` shows those.
fn printed<T: Shown + Copy>(value: T?) -> Text { "{[value]}" }

expect printed(some(Set.of([1, 2]))) != printed(some(Set.of([2, 1])))

fn is_change<C: Equal + Shown>(before: C, after: C) -> Bool {
  before != after and "{before}" != "{after}"
}

type Model<D: Comparable + Shown + Copy + Owned, C: Comparable + Shown + Copy + Owned> {
  offered: [D; choices],
  combine: fn([D]) -> C,
  linger: Duration,
  room: Room?,
  urgency: fn(C) -> Int,
  // No two choices are the very same demand, so these show which edits change something.
  demands: Map<(Int, Int), Choice> = Map(),
  // The holder and key of each demand that stands, in the order that they were declared.
  declared: List<(Int, Int)> = [],
  edited_keys: Set<Int> = Set(),
  is_room_edited: Bool = false,
  supplied: Map<Int, C> = Map(),
  unwanted_since: Map<Int, MonotonicTime> = Map(),
  line: List<Int> = [],
  reports_waited: Map<Int, Int> = Map(),
  // For each waiting key, where its earliest demand was in `declared` when it joined the line.
  turns: Map<Int, Int> = Map(),
}

fn Model.demand(self, holder: Int, key: Int) -> D? { @offered[try @demands.get((holder, key))] }

fn Model.combined(self, key: Int) -> C? {
  var demands = List<D>()
  for holder in 0..holders {
    if @demand(holder, key) is some(demand) { demands.push(demand) }
  }

  if demands.is_empty() { none } else { @combine(demands) }
}

fn Model.set(edit self, holder: Int, key: Int, wanted: Choice?) {
  if @demands.get((holder, key)) != wanted { @edited_keys.add(key) }
  match wanted {
    some(choice) => {
      @demands[(holder, key)] = choice
      @declared.push_unique((holder, key))
    }
    none => {
      @demands.swap_remove((holder, key))
      @declared.retain(other => other != (holder, key))
    }
  }
}

fn Model.replace(edit self, holder: Int, list: [(Sensor, Choice)]) {
  for key in list.map(entry => Int(entry.0)) + List.filled_by(keys, key => key) {
    @set(holder, key, list.last_where(entry => entry.0 == key)?.1)
  }
}

fn Model.set_room(edit self, room: Room?) {
  if room != @room { @is_room_edited = true }
  @room = room
}

// With no limit, there's room for every key.
fn Model.most_keys(self) -> Int { @room else keys }

// An edit calls for a report at once, unless its key came and went between two reports.
fn Model.next_report_at(self) -> NextReport {
  if @is_room_edited { return :at_once }
  for key in @edited_keys {
    if @combined(key) is not none or @supplied.has(key) or @line.has(key) { return :at_once }
  }

  if @unwanted_since.values().min() is some(time) { :at(time + @linger) } else { :idle }
}

fn Model.turn(self, key: Int) -> Int {
  @turns.get(key) else @declared.find_where(place => place.1 == key) else panic("it's held")
}

// Ties between deadlines aren't promised, so the model settles those in favor of a key that
// `chosen` lists first.
fn Model.report(edit self, now: MonotonicTime, chosen: [Int]) -> Map<Int, Notice<C>> {
  var notices = Map<Int, Notice<C>>(), line = List<(Int, C)>()
  for key in 0..keys {
    if @combined(key) is some(wanted) {
      match @supplied.get(key) {
        none => line.push((key, wanted))
        some(before) => if is_change(before, wanted) { notices[key] = :change(before, wanted) }
      }

      if notices.has(key) { @supplied[key] = wanted }
      @unwanted_since.swap_remove(key)
    } else if @supplied.has(key) and now - @unwanted_since.get_or_insert(key, now) >= @linger {
      notices[key] = :stop
      @stop(key)
    }
  }

  while @supplied.size > @most_keys() and @first_to_give_way(chosen) is some(key) {
    notices[key] = :stop
    @stop(key)
  }

  line.sort_by(((key, wanted)) => {
    (-@urgency(wanted), -(@reports_waited.get(key) else 0), @turn(key))
  })

  @line = []
  for (key, wanted) in line {
    if @supplied.size == @most_keys() and @first_to_give_way(chosen) is some(other) {
      notices[other] = :stop
      @stop(other)
    }

    if @supplied.size < @most_keys() {
      notices[key] = :start(wanted)
      @supplied[key] = wanted
    } else {
      @line.push(key)
    }
  }

  @reports_waited = Map.of(@line, key => (key, (@reports_waited.get(key) else 0) + 1))
  @turns = Map.of(@line, key => (key, @turn(key)))
  @edited_keys = Set()
  @is_room_edited = false
  notices
}

fn Model.first_to_give_way(self, chosen: [Int]) -> Int? {
  lingering = @unwanted_since.keys()
  try lingering.min_by(key => (@unwanted_since[key], chosen.find(key) else keys))
}

fn Model.stop(edit self, key: Int) {
  @supplied.swap_remove(key)
  @unwanted_since.swap_remove(key)
}

// Acts on a report as a supplier would, and objects to any notice that's out of turn, or that it
// has no room for. If it's already over its room, it only objects to a start that doesn't fit.
fn hear<C: Equal + Shown + Copy + Owned>(
  edit running: Map<Int, C>,
  room: Int,
  notices: Map<Int, Notice<C>>,
) {
  was_over = running.size > room
  var is_past_stops = false
  for key, notice in notices {
    match notice {
      :start(demand) => expect running.put(key, demand) is none
      :change(before, after) => {
        expect printed(running.put(key, after)) == printed(some(before))
        expect is_change(before, after)
      }
      :stop => expect running.swap_remove(key) is not none and not is_past_stops
    }

    expect running.size <= room or (was_over and notice is not :start(_))
    if notice is not :stop { is_past_stops = true }
  }
}

fn expect_same_entries<T: Shown + Copy>(found: Map<Int, T>, expected: Map<Int, T>) {
  expect found.size == expected.size
  for key, value in expected { expect printed<T>(found.get(key)) == printed(some(value)) }
}

// Makes the model's own report. One that wasn't due has to say nothing, and alter no linger.
fn Model.expect_same_report(edit self, now: MonotonicTime, notices: Map<Int, Notice<C>>) {
  next = @next_report_at()
  is_due = next is :at_once or (next is :at(time) and time <= now)
  was_unwanted_since = copy @unwanted_since
  expect_same_entries(notices, @report(now, notices.keys()))
  expect is_due or (notices.is_empty() and @unwanted_since == was_unwanted_since)
}

fn Model.expect_same<D, C, R: Limit + Plain>(self, registry: Registry<Int, Int, D, C, R>) {
  expect_same_entries(registry.supplied, @supplied)
  expect registry.next_report_at() == @next_report_at() and registry.room?.most_keys() == @room
  expect registry.waiting() == @line and registry.waiting_count() == @line.size
  for key in 0..keys {
    expect registry.is_waiting(key) == @line.has(key)
    expect printed(registry.combined(key)) == printed(@combined(key))
    expect registry.holders_of(key)
      == @demands.keys().filter(place => place.1 == key).map(place => place.0).sorted()
    expect registry.lingers_until(key) == @unwanted_since.get(key).map(time => time + @linger)
  }

  for holder in 0..holders {
    var held = List<Int>()
    for key in 0..keys {
      expect printed<D>(registry.demand(holder, key)) == printed<D>(@demand(holder, key))
      if @demands.has((holder, key)) { held.push(key) }
    }

    expect registry.keys_of(holder).sorted() == held
  }
}

fn expect_model_agrees<D: Comparable + Shown + Copy + Owned, C: Comparable + Shown + Copy + Owned, R: Limit + Plain>(
  setup: Setup<D, C, R>,
  steps: [Step],
) {
  var running = Map<Int, C>()
  var model = Model<D, C> {
    offered: setup.offered,
    combine: setup.combine,
    linger: setup.linger,
    room: setup.first_room?.most_keys(),
    urgency: setup.urgency,
  }

  setup.run(steps, (step, registry, report) => {
    match step {
      :declare(holder, key, choice) => model.set(holder, key, choice)
      :withdraw(holder, key) => model.set(holder, key, none)
      :replace(holder, list) => model.replace(holder, list)
      :withdraw_all(holder) => model.replace(holder, [])
      :set_room(choice) => model.set_room(setup.rooms[choice]?.most_keys())
      :report(_) => {
        Report { now, notices } = report else panic("the step was a report")
        model.expect_same_report(now, notices)
        hear(edit running, model.most_keys(), notices)
        expect_same_entries(running, registry.supplied)
      }
    }

    model.expect_same(registry)
  })
}

type SmallRoom = Int where 1 <= it <= keys

test "the model agrees on Ints" (rule: Rule, linger: Seconds, steps: List<Step>) {
  expect_model_agrees(ints(rule, linger * 1s), steps)
}

test "the model agrees on Ints in a long run, where keys are often unwanted" {
  expect_model_agrees(ints(each(Rule.all), each(0s, 1s, 4s)), long_run())
}

test "the model agrees when there's a room" (
  rule: Rule,
  linger: Seconds,
  room: SmallRoom,
  is_urgent: Bool,
  steps: List<Step>,
) {
  expect_model_agrees(ints(rule, linger * 1s).with_room(room, urgency_if(is_urgent)), steps)
}

test "the model agrees in a long run with a room, where keys often wait" {
  setup = ints(each(Rule.all), each(0s, 4s)).with_room(each(1, 2, 3), urgency_if(each(true, false)))
  expect_model_agrees(setup, long_run())
}

test "the model agrees when the room changes" (
  rule: Rule,
  linger: Seconds,
  first: SmallRoom,
  steps: List<Step>,
) {
  setup = ints(rule, linger * 1s).with_room(first, uneven_urgency, changing_rooms)
  expect_model_agrees(setup, steps)
}

test "the model agrees in a long run where the room changes often, or now and then" {
  setup = ints(each(Rule.all), each(0s, 4s)).with_room(2, uneven_urgency, changing_rooms)
  expect_model_agrees(setup, long_run_with_rooms(each(3, 20)))
}

const nan = 0.0 / 0.0

// The period tells the two zeros apart, and can change while the total stays a NaN.
fn period_and_total(rates: [F64]) -> (F64, F64) { (1.0 / rates[0], rates.sum()) }

// The two zeros have opposite periods.
fn sign_of_period(combined: (F64, F64)) -> Int {
  if combined.0 < 0.0 { -1 } else { 1 }
}

fn floats(linger: Duration) -> Setup<F64, (F64, F64)> {
  without_room([0.0, -0.0, 1.0, nan], period_and_total, linger)
}

test "the model agrees on floats, with both zeros and a NaN" (linger: Seconds, steps: List<Step>) {
  expect_model_agrees(floats(linger * 1s), steps)
}

test "the model agrees on floats in a long run" {
  expect_model_agrees(floats(each(0s, 4s)), long_run())
}

test "the model agrees on floats in a long run with a room" {
  expect_model_agrees(floats(4s).with_room(2, sign_of_period), long_run())
}

// The text shows the order of the last holder's fields, and the union may be equal in any order.
fn last_and_union(demands: [Set<Text>]) -> (Text, Set<Text>) {
  (demands[demands.size - 1].keys().join(","), Set.of(demands.flat_map(fields => fields.keys())))
}

fn sets(linger: Duration) -> Setup<Set<Text>, (Text, Set<Text>)> {
  demands: [Set<Text>; choices] = [
    Set.of(["a"]),
    Set.of(["b"]),
    Set.of(["a", "b"]),
    Set.of(["b", "a"]),
  ]
  without_room(demands, last_and_union, linger)
}

test "the model agrees on Sets that are equal, but in different orders" (
  linger: Seconds,
  steps: List<Step>,
) {
  expect_model_agrees(sets(linger * 1s), steps)
}

test "the model agrees on Sets in a long run" {
  expect_model_agrees(sets(each(0s, 4s)), long_run())
}
