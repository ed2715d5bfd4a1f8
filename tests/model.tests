// Compares the registry with a slow model, which looks at every key afresh in each report.

import interest { Comparable, Limit, NextReport, Notice, Registry, Room, Unlimited }
import random

const holders = 3
const keys = 4
const choices = 4
const nan = 0.0 / 0.0

type Holder = Int where 0 <= it < holders
type Sensor = Int where 0 <= it < keys
type Seconds = Int where 0 <= it <= 4
type SmallRoom = Int where 1 <= it <= keys

// Picks one of the demands or the rooms that a test offers.
type Choice = Int where 0 <= it < choices

// The clock mostly goes forward, but a caller can pass any time.
type Tick = Int where -1 <= it <= 3

type Step =
  | declare(Holder, Sensor, Choice)
  | withdraw(Holder, Sensor)
  | replace(Holder, List<(Sensor, Choice)>)
  | withdraw_all(Holder)
  | set_room(Choice)
  | report(Tick)

// The model tells values apart by how they print, so that it shares no code with the registry.
// That shows a NaN and a Set's order. The two zeros print alike, so `period_and_total` shows those.
fn printed<T: Shown + Copy>(value: T?) -> Text { "{[value]}" }

expect printed(some(Set.of([1, 2]))) != printed(some(Set.of([2, 1])))

fn is_change<C: Equal + Shown>(before: C, after: C) -> Bool {
  before != after and "{before}" != "{after}"
}

type Model<D: Comparable + Shown + Copy + Owned, C: Comparable + Shown + Copy + Owned> {
  offered: [D; choices],
  combine: fn([D]) -> C,
  linger: Duration,
  room: Room?,
  urgency: fn(C) -> Int,
  // No two choices are the very same demand, so these show which edits change something.
  demands: Map<(Int, Int), Choice> = Map(),
  // The holder and key of each demand that stands, in the order that they were declared.
  declared: List<(Int, Int)> = [],
  edited_keys: Set<Int> = Set(),
  is_room_edited: Bool = false,
  supplied: Map<Int, C> = Map(),
  unwanted_since: Map<Int, MonotonicTime> = Map(),
  line: List<Int> = [],
  reports_waited: Map<Int, Int> = Map(),
  // For each waiting key, where its earliest demand was in `declared` when it joined the line.
  turns: Map<Int, Int> = Map(),
}

fn Model.demand(self, holder: Int, key: Int) -> D? { @offered[try @demands.get((holder, key))] }

fn Model.combined(self, key: Int) -> C? {
  var demands = List<D>()
  for holder in 0..holders {
    if @demand(holder, key) is some(demand) { demands.push(demand) }
  }

  if demands.is_empty() { none } else { @combine(demands) }
}

fn Model.set(edit self, holder: Int, key: Int, wanted: Choice?) {
  if @demands.get((holder, key)) != wanted { @edited_keys.add(key) }
  match wanted {
    some(choice) => {
      @demands[(holder, key)] = choice
      @declared.push_unique((holder, key))
    }
    none => {
      @demands.swap_remove((holder, key))
      @declared.retain(other => other != (holder, key))
    }
  }
}

fn Model.replace(edit self, holder: Int, list: [(Sensor, Choice)]) {
  for key in list.map(entry => Int(entry.0)) + List.filled_by(keys, key => key) {
    @set(holder, key, list.last_where(entry => entry.0 == key)?.1)
  }
}

fn Model.set_room(edit self, room: Room?) {
  if room != @room { @is_room_edited = true }
  @room = room
}

// With no limit, there's room for every key.
fn Model.most_keys(self) -> Int { @room else keys }

// An edit calls for a report at once, unless its key came and went between two reports.
fn Model.next_report_at(self) -> NextReport {
  if @is_room_edited { return :at_once }
  for key in @edited_keys {
    if @combined(key) is not none or @supplied.has(key) or @line.has(key) { return :at_once }
  }

  if @unwanted_since.values().min() is some(time) { :at(time + @linger) } else { :idle }
}

fn Model.turn(self, key: Int) -> Int {
  @turns.get(key) else @declared.find_where(place => place.1 == key) else panic("it's held")
}

// Ties between deadlines aren't promised, so the model settles those in favor of a key that
// `chosen` lists first.
fn Model.report(edit self, now: MonotonicTime, chosen: [Int]) -> Map<Int, Notice<C>> {
  var notices = Map<Int, Notice<C>>(), line = List<(Int, C)>()
  for key in 0..keys {
    if @combined(key) is some(wanted) {
      match @supplied.get(key) {
        none => line.push((key, wanted))
        some(before) => if is_change(before, wanted) { notices[key] = :change(before, wanted) }
      }

      if notices.has(key) { @supplied[key] = wanted }
      @unwanted_since.swap_remove(key)
    } else if @supplied.has(key) and now - @unwanted_since.get_or_insert(key, now) >= @linger {
      notices[key] = :stop
      @stop(key)
    }
  }

  while @supplied.size > @most_keys() and @first_to_give_way(chosen) is some(key) {
    notices[key] = :stop
    @stop(key)
  }

  line.sort_by(((key, wanted)) => {
    (-@urgency(wanted), -(@reports_waited.get(key) else 0), @turn(key))
  })

  @line = []
  for (key, wanted) in line {
    if @supplied.size == @most_keys() and @first_to_give_way(chosen) is some(other) {
      notices[other] = :stop
      @stop(other)
    }

    if @supplied.size < @most_keys() {
      notices[key] = :start(wanted)
      @supplied[key] = wanted
    } else {
      @line.push(key)
    }
  }

  @reports_waited = Map.of(@line, key => (key, (@reports_waited.get(key) else 0) + 1))
  @turns = Map.of(@line, key => (key, @turn(key)))
  @edited_keys = Set()
  @is_room_edited = false
  notices
}

fn Model.first_to_give_way(self, chosen: [Int]) -> Int? {
  lingering = @unwanted_since.keys()
  try lingering.min_by(key => (@unwanted_since[key], chosen.find(key) else keys))
}

fn Model.stop(edit self, key: Int) {
  @supplied.swap_remove(key)
  @unwanted_since.swap_remove(key)
}

// Acts on a report as a supplier would, and objects to any notice that's out of turn, or that it
// has no room for. If it's already over its room, it only objects to a start that doesn't fit.
fn hear<C: Equal + Shown + Copy + Owned>(
  edit running: Map<Int, C>,
  room: Int,
  notices: Map<Int, Notice<C>>,
) {
  was_over = running.size > room
  var is_past_stops = false
  for key, notice in notices {
    match notice {
      :start(demand) => expect running.put(key, demand) is none
      :change(before, after) => {
        expect printed(running.put(key, after)) == printed(some(before))
        expect is_change(before, after)
      }
      :stop => expect running.swap_remove(key) is not none and not is_past_stops
    }

    expect running.size <= room or (was_over and notice is not :start(_))
    if notice is not :stop { is_past_stops = true }
  }
}

fn expect_same_entries<T: Shown + Copy>(found: Map<Int, T>, expected: Map<Int, T>) {
  expect found.size == expected.size
  for key, value in expected { expect printed<T>(found.get(key)) == printed(some(value)) }
}

fn Model.expect_same<D, C, R: Limit + Plain>(self, registry: Registry<Int, Int, D, C, R>) {
  expect_same_entries(registry.supplied, @supplied)
  expect registry.next_report_at() == @next_report_at() and registry.room?.most_keys() == @room
  expect registry.waiting() == @line and registry.waiting_count() == @line.size
  for key in 0..keys {
    expect registry.is_waiting(key) == @line.has(key)
    expect printed(registry.combined(key)) == printed(@combined(key))
    expect registry.holders_of(key)
      == @demands.keys().filter(place => place.1 == key).map(place => place.0).sorted()
    expect registry.lingers_until(key) == @unwanted_since.get(key).map(time => time + @linger)
  }

  for holder in 0..holders {
    var held = List<Int>()
    for key in 0..keys {
      expect printed<D>(registry.demand(holder, key)) == printed<D>(@demand(holder, key))
      if @demands.has((holder, key)) { held.push(key) }
    }

    expect registry.keys_of(holder).sorted() == held
  }
}

fn all_equal<C>(_combined: C) -> Int { 0 }

fn compare<D: Comparable + Shown + Copy + Owned, C: Comparable + Shown + Copy + Owned, R: Limit + Plain>(
  offered: [D; choices],
  take combine: fn([D]) -> C,
  linger: Duration,
  steps: [Step],
  limit: R = Unlimited {},
  take urgency: fn(C) -> Int = all_equal,
  later_rooms: [R?] = [],
) {
  var registry = Registry<Int, Int, D, C, R>.with_room(combine, limit, linger, urgency)
  room = limit.most_keys()
  var model = Model<D, C> { offered, combine, linger, room, urgency }, running = Map<Int, C>()
  var now = MonotonicTime.distant_past() + 24h
  for step in steps {
    match step {
      :declare(holder, key, choice) => {
        registry.declare(holder, key, offered[choice])
        model.set(holder, key, choice)
      }
      :withdraw(holder, key) => {
        registry.withdraw(holder, key)
        model.set(holder, key, none)
      }
      :replace(holder, list) => {
        demands = list.map(((key, choice)) => (Int(key), offered[choice]))
        registry.replace(holder, Map.of_pairs(demands))
        model.replace(holder, list)
      }
      :withdraw_all(holder) => {
        registry.withdraw_all(holder)
        model.replace(holder, [])
      }
      :set_room(choice) => {
        // A test that offers no other rooms sets the one that it began with.
        later: R? = if later_rooms.is_empty() { limit } else { later_rooms[choice] }
        if later is some(next) { registry.set_room(next) } else { registry.lift_limit() }
        model.set_room(later?.most_keys())
      }
      :report(tick) => {
        now += Duration.from_seconds(tick)
        next = registry.next_report_at()
        is_due = next is :at_once or (next is :at(time) and time <= now)
        was_unwanted_since = copy model.unwanted_since
        notices = registry.report(now)
        expect_same_entries(notices, model.report(now, notices.keys()))
        expect is_due or (notices.is_empty() and model.unwanted_since == was_unwanted_since)
        hear(edit running, model.most_keys(), notices)
        expect_same_entries(running, registry.supplied)
      }
    }

    model.expect_same(registry)
  }
}

// `fastest` hides most changes of demand, and `in_order` shows them all, and their order too.
type Rule = fastest | in_order

fn combine_rates(rates: [Int], rule: Rule) -> List<Int> {
  match rule {
    :fastest => [rates.max() else panic("there's always a demand")]
    :in_order => copy rates
  }
}

fn compare_ints(rule: Rule, linger: Duration, steps: [Step]) {
  compare([1, 2, 3, 4], combine_rates(_, rule), linger, steps)
}

// Urgencies often tie, can be negative, and may fall when a holder joins.
fn uneven_urgency(rates: List<Int>) -> Int { rates.sum() % 3 - 1 }

fn compare_with_room(rule: Rule, linger: Duration, room: Room, is_urgent: Bool, steps: [Step]) {
  if is_urgent {
    compare(
      [1, 2, 3, 4],
      combine_rates(_, rule),
      linger,
      steps,
      limit: room,
      urgency: uneven_urgency,
    )
  } else {
    compare([1, 2, 3, 4], combine_rates(_, rule), linger, steps, limit: room)
  }
}

fn compare_with_changing_room(rule: Rule, linger: Duration, first: Room, steps: [Step]) {
  later_rooms: [Room?; choices] = [1, 2, 3, none]
  compare(
    [1, 2, 3, 4],
    combine_rates(_, rule),
    linger,
    steps,
    limit: first,
    urgency: uneven_urgency,
    later_rooms: later_rooms,
  )
}

// The period tells the two zeros apart, and can change while the total stays a NaN.
fn period_and_total(rates: [F64]) -> (F64, F64) { (1.0 / rates[0], rates.sum()) }

fn compare_floats(linger: Duration, steps: [Step]) {
  compare([0.0, -0.0, 1.0, nan], period_and_total, linger, steps)
}

// The text shows the order of the last holder's fields, and the union may be equal in any order.
fn last_and_union(demands: [Set<Text>]) -> (Text, Set<Text>) {
  (demands[demands.size - 1].keys().join(","), Set.of(demands.flat_map(fields => fields.keys())))
}

fn compare_sets(linger: Duration, steps: [Step]) {
  offered: [Set<Text>; choices] = [
    Set.of(["a"]),
    Set.of(["b"]),
    Set.of(["a", "b"]),
    Set.of(["b", "a"]),
  ]
  compare(offered, last_and_union, linger, steps)
}

test "the registry agrees with the model" (rule: Rule, linger: Seconds, steps: List<Step>) {
  compare_ints(rule, Duration.from_seconds(linger), steps)
}

test "it agrees when there's a room" (
  rule: Rule,
  linger: Seconds,
  room: SmallRoom,
  is_urgent: Bool,
  steps: List<Step>,
) {
  compare_with_room(rule, Duration.from_seconds(linger), room, is_urgent, steps)
}

test "it agrees when the room changes" (
  rule: Rule,
  linger: Seconds,
  first: SmallRoom,
  steps: List<Step>,
) {
  compare_with_changing_room(rule, Duration.from_seconds(linger), first, steps)
}

test "it agrees on floats, with both zeros and a NaN" (linger: Seconds, steps: List<Step>) {
  compare_floats(Duration.from_seconds(linger), steps)
}

test "it agrees on Sets that are equal, but in different orders" (
  linger: Seconds,
  steps: List<Step>,
) {
  compare_sets(Duration.from_seconds(linger), steps)
}

// Generated runs are short, so few of their keys live long enough to linger twice.
fn long_run(seed: Int = 7) -> List<Step> {
  var rng = random.new(seed), steps = List<Step>()
  for _ in 0..3000 {
    holder = rng.below(holders)
    key = rng.below(keys)
    choice = rng.below(choices)
    steps.push(match rng.below(8) {
      0 | 1 => :declare(holder, key, choice)
      2 => :withdraw(holder, key)
      3 => :replace(holder, [(key, choice), (rng.below(keys), 0)])
      4 => :withdraw_all(holder)
      else => :report(rng.below(5) - 1)
    })
  }

  steps
}

test "it agrees over a long run in which keys are often unwanted" {
  compare_ints(each(Rule.all), each(0s, 1s, 4s), long_run())
}

test "it agrees over a long run of floats" { compare_floats(each(0s, 4s), long_run()) }
test "it agrees over a long run of Sets" { compare_sets(each(0s, 4s), long_run()) }

test "it agrees over a long run in which keys often wait" {
  compare_with_room(each(Rule.all), each(0s, 4s), each(1, 2, 3), each(true, false), long_run())
}

// Sets the room about once in every `gap` steps.
fn long_run_with_rooms(gap: Int, seed: Int = 7) -> List<Step> {
  var rng = random.new(11), steps = List<Step>()
  for step in long_run(seed) {
    if rng.below(gap) == 0 { steps.push(:set_room(rng.below(choices))) }
    steps.push(step)
  }

  steps
}

test "it agrees over a long run in which the room changes often, or now and then" {
  compare_with_changing_room(each(Rule.all), each(0s, 4s), 2, long_run_with_rooms(each(3, 20)))
}

// The two zeros have opposite periods.
fn sign_of_period(combined: (F64, F64)) -> Int {
  if combined.0 < 0.0 { -1 } else { 1 }
}

test "it agrees over a long run of floats that wait" {
  room: Room = 2
  compare(
    [0.0, -0.0, 1.0, nan],
    period_and_total,
    4s,
    long_run(),
    limit: room,
    urgency: sign_of_period,
  )
}

// Whether a step leaves a holder with no demand on a key.
fn Step.ends(self, holder: Int, key: Int) -> Bool {
  match self {
    :withdraw(who, which) => who == holder and which == key
    :replace(who, list) => who == holder and not list.any(entry => entry.0 == key)
    :withdraw_all(who) => who == holder
    else => false
  }
}

// Whether a demand is gone again before the first report in `later`.
fn is_passing(holder: Int, key: Int, later: [Step]) -> Bool {
  later.first_where(step => step is :report(_) or step.ends(holder, key)) is some(step)
    and step is not :report(_)
}

// Leaves out every demand that comes and goes between two reports.
fn without_passing_interest(steps: [Step]) -> List<Step> {
  var kept = List<Step>(), standing = Set<(Int, Int)>()
  for at, step in steps {
    later = steps[at + 1..]
    match step {
      :declare(holder, key, _) => {
        if not standing.has((holder, key)) and is_passing(holder, key, later) { continue }
        standing.add((holder, key))
        kept.push(step)
      }
      :replace(holder, list) => {
        lasting = list.filter(((key, _)) => {
          standing.has((holder, key)) or not is_passing(holder, key, later)
        })

        for (key, _) in lasting { standing.add((holder, key)) }
        kept.push(:replace(holder, lasting))
      }
      else => kept.push(step)
    }

    standing.retain(((holder, key)) => not step.ends(holder, key))
  }

  kept
}

expect without_passing_interest([
  :declare(0, 1, 0),
  :replace(1, [(2, 0), (3, 0)]),
  :withdraw(1, 2),
  :withdraw_all(0),
  :report(0),
]) == [Step.replace(1, [(3, 0)]), :withdraw(1, 2), :withdraw_all(0), :report(0)]

// What a report says, and the line and the deadlines that it leaves.
data Outcome {
  notices: Map<Int, Notice<List<Int>>>,
  line: List<Int>,
  deadlines: List<MonotonicTime?>,
}

// The registry begins with no limit, so lingers that began then may have to give way later.
fn outcomes(is_urgent: Bool, linger: Duration, steps: [Step]) -> List<Outcome> {
  urgency: fn(List<Int>) -> Int = if is_urgent { uneven_urgency } else { all_equal }
  var registry =
    Registry<Int, Int, Int, List<Int>, Room>.new(combine_rates(_, :fastest), linger, urgency)
  var now = MonotonicTime.distant_past() + 24h, found = List<Outcome>()
  for step in steps {
    match step {
      :declare(holder, key, choice) => registry.declare(holder, key, choice)
      :withdraw(holder, key) => registry.withdraw(holder, key)
      :replace(holder, list) =>
        registry.replace(holder, Map.of(list, ((key, choice)) => (Int(key), Int(choice))))
      :withdraw_all(holder) => registry.withdraw_all(holder)
      :set_room(choice) => if choice == 0 {
        registry.lift_limit()
      } else {
        registry.set_room(choice)
      }
      :report(tick) => {
        now += Duration.from_seconds(tick)
        notices = registry.report(now)
        deadlines = List.filled_by(keys, key => registry.lingers_until(key))
        found.push(Outcome { notices, line: registry.waiting(), deadlines })
      }
    }
  }

  found
}

// This uses no model, so it also covers the ties that aren't promised.
fn expect_no_trace(is_urgent: Bool, linger: Duration, steps: [Step]) {
  expected = outcomes(is_urgent, linger, without_passing_interest(steps))
  for at, outcome in outcomes(is_urgent, linger, steps) { expect outcome == expected[at] }
}

test "leaving out passing interest alters no report, line or deadline" (
  is_urgent: Bool,
  linger: Seconds,
  steps: List<Step>,
) {
  expect_no_trace(is_urgent, Duration.from_seconds(linger), steps)
}

test "nor does it over long runs, in which deadlines often tie" {
  steps = long_run_with_rooms(each(3, 20), seed: each(0..8))
  expect_no_trace(each(true, false), each(4s, 1h), steps)
}
