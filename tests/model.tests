// Compares the registry with a slow model, which looks at every key afresh in each report.

import interest { Notice, Registry }
import random

const holders = 3
const keys = 4

type Holder = Int where 0 <= it < holders
type Sensor = Int where 0 <= it < keys
type Rate = Int where 1 <= it <= 3
type Seconds = Int where 0 <= it <= 4

// The clock mostly goes forward, but a caller can pass any time.
type Tick = Int where -1 <= it <= 3

type Step =
  | declare(Holder, Sensor, Rate)
  | withdraw(Holder, Sensor)
  | replace(Holder, List<(Sensor, Rate)>)
  | withdraw_all(Holder)
  | report(Tick)

// `fastest` hides most changes of demand, and `in_order` shows them all, and their order too.
type Rule = fastest | in_order

fn combine(rates: [Int], rule: Rule) -> List<Int> {
  match rule {
    :fastest => [rates.max() else panic("there's always a demand")]
    :in_order => copy rates
  }
}

type Model {
  rule: Rule,
  linger: Duration,
  demands: Map<(Int, Int), Int> = Map(),
  supplied: Map<Int, List<Int>> = Map(),
  unwanted_since: Map<Int, MonotonicTime> = Map(),
}

fn Model.combined(self, key: Int) -> List<Int>? {
  var rates = List<Int>()
  for holder in 0..holders {
    if @demands.get((holder, key)) is some(rate) { rates.push(rate) }
  }

  if rates.is_empty() { none } else { combine(rates, @rule) }
}

fn Model.replace(edit self, holder: Int, list: [(Sensor, Rate)]) {
  @demands.retain((place, _) => place.0 != holder)
  for (key, rate) in list { @demands[(holder, key)] = rate }
}

fn Model.report(edit self, now: MonotonicTime) -> Map<Int, Notice<List<Int>>> {
  var notices = Map<Int, Notice<List<Int>>>()
  for key in 0..keys {
    if @combined(key) is some(wanted) {
      match @supplied.get(key) {
        none => notices[key] = :start(wanted)
        some(before) => if before != wanted { notices[key] = :change(before, wanted) }
      }

      @supplied[key] = wanted
      @unwanted_since.swap_remove(key)
    } else if @supplied.has(key) and now - @unwanted_since.get_or_insert(key, now) >= @linger {
      notices[key] = :stop
      @supplied.swap_remove(key)
      @unwanted_since.swap_remove(key)
    }
  }

  notices
}

// Acts on a report as a supplier would, and objects to any notice that's out of turn.
fn hear(edit running: Map<Int, List<Int>>, notices: Map<Int, Notice<List<Int>>>) {
  var is_past_stops = false
  for key, notice in notices {
    match notice {
      :start(demand) => expect running.put(key, demand) is none
      :change(before, after) => expect running.put(key, after) == before and after != before
      :stop => expect running.swap_remove(key) is not none and not is_past_stops
    }

    if notice is not :stop { is_past_stops = true }
  }
}

fn expect_same(registry: Registry<Int, Int, Int, List<Int>>, model: Model) {
  expect registry.supplied == model.supplied
  for key in 0..keys {
    expect registry.combined(key) == model.combined(key)
    expect registry.lingers_until(key)
      == model.unwanted_since.get(key).map(time => time + model.linger)
  }

  for holder in 0..holders {
    var held = List<Int>()
    for key in 0..keys {
      expect registry.demand(holder, key) == model.demands.get((holder, key))
      if model.demands.has((holder, key)) { held.push(key) }
    }

    expect registry.keys_of(holder).sorted() == held
  }
}

fn compare(rule: Rule, linger: Duration, steps: [Step]) {
  var registry = Registry<Int, Int, Int, List<Int>>.new(combine(_, rule), linger)
  var model = Model { rule, linger }, running = Map<Int, List<Int>>()
  var now = MonotonicTime.distant_past() + 24h
  for step in steps {
    match step {
      :declare(holder, key, rate) => {
        registry.declare(holder, key, rate)
        model.demands[(holder, key)] = rate
      }
      :withdraw(holder, key) => {
        registry.withdraw(holder, key)
        model.demands.swap_remove((holder, key))
      }
      :replace(holder, list) => {
        registry.replace(holder, Map.of(list, ((key, rate)) => (Int(key), Int(rate))))
        model.replace(holder, list)
      }
      :withdraw_all(holder) => {
        registry.withdraw_all(holder)
        model.replace(holder, [])
      }
      :report(tick) => {
        now += Duration.from_seconds(tick)
        is_due = registry.next_report_at() is some(time) and time <= now
        notices = registry.report(now)
        expect notices == model.report(now)
        expect is_due or notices.is_empty()
        expect registry.next_report_at()
          == model.unwanted_since.values().min().map(time => time + linger)
        hear(edit running, notices)
        expect running == registry.supplied
      }
    }

    expect_same(registry, model)
  }
}

test "the registry agrees with the model" (rule: Rule, linger: Seconds, steps: List<Step>) {
  compare(rule, Duration.from_seconds(linger), steps)
}

// Generated runs are short, so few of their keys live long enough to linger twice.
test "it agrees over a long run in which keys are often unwanted" {
  var rng = random.new(7), steps = List<Step>()
  for _ in 0..3000 {
    holder = rng.below(holders)
    key = rng.below(keys)
    rate = 1 + rng.below(3)
    steps.push(match rng.below(8) {
      0 | 1 => :declare(holder, key, rate)
      2 => :withdraw(holder, key)
      3 => :replace(holder, [(key, rate), (rng.below(keys), 1)])
      4 => :withdraw_all(holder)
      else => :report(rng.below(5) - 1)
    })
  }

  compare(each(Rule.all), each(0s, 1s, 4s), steps)
}
