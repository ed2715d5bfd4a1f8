// Runs of steps in a small world, for the tests that draw them.

import interest { Comparable, Limit, Notice, Registry, Room, Unlimited }
import random
import /test/rates { at, fastest }

pub const holders = 3
pub const keys = 4
pub const choices = 4

pub type Holder = Int where 0 <= it < holders
pub type Sensor = Int where 0 <= it < keys
pub type Seconds = Int where 0 <= it <= 4

// Picks one of the demands that a Setup offers, or one of its rooms.
pub type Choice = Int where 0 <= it < choices

// The clock mostly goes forward, but a caller can pass any time.
pub type Tick = Int where -1 <= it <= 3

pub type Step =
  | declare(Holder, Sensor, Choice)
  | withdraw(Holder, Sensor)
  | replace(Holder, List<(Sensor, Choice)>)
  | withdraw_all(Holder)
  | set_room(Choice)
  | report(Tick)

// How a run's registry is made, and what its steps choose from. A room of none means no limit.
pub data Setup<D: Comparable + Copy + Owned, C: Comparable + Copy + Owned, R: Limit + Plain = Unlimited> {
  offered: [D; choices],
  combine: fn([D]) -> C,
  linger: Duration,
  urgency: fn(C) -> Int,
  first_room: R?,
  rooms: [R?; choices],
}

pub fn all_equal<C>(_combined: C) -> Int { 0 }

pub fn without_room<D: Comparable + Copy + Owned, C: Comparable + Copy + Owned>(
  take offered: [D; choices],
  take combine: fn([D]) -> C,
  linger: Duration,
) -> Setup<D, C> {
  room = some(Unlimited {})
  Setup { offered, combine, linger, urgency: all_equal, first_room: room, rooms: [room; choices] }
}

pub const changing_rooms: [Room?; choices] = [1, 2, 3, none]

// The room never changes unless `rooms` is given.
pub fn Setup.with_room(
  self,
  first_room: Room?,
  take urgency: fn(C) -> Int,
  rooms: [Room?; choices]? = none,
) -> Setup<D, C, Room> {
  Setup {
    offered: @offered,
    combine: @combine,
    linger: @linger,
    urgency,
    first_room,
    rooms: rooms else [first_room; choices],
  }
}

pub data Report<C> { now: MonotonicTime, notices: Map<Int, Notice<C>> }

// Takes the steps in a new registry, and shows each to `check` once it has been taken.
pub fn Setup.run(self, steps: [Step], check: fn(Step, Registry<Int, Int, D, C, R>, Report<C>?)) {
  var registry = match @first_room {
    some(room) => Registry<Int, Int, D, C, R>.with_room(@combine, room, @linger, @urgency)
    none => Registry<Int, Int, D, C, R>.new(@combine, @linger, @urgency)
  }

  var now = at(0s)
  for step in steps {
    var report: Report<C>? = none
    match step {
      :declare(holder, key, choice) => registry.declare(holder, key, @offered[choice])
      :withdraw(holder, key) => registry.withdraw(holder, key)
      :replace(holder, list) =>
        registry.replace(holder, Map.of(list, ((key, choice)) => (Int(key), @offered[choice])))
      :withdraw_all(holder) => registry.withdraw_all(holder)
      :set_room(choice) => match @rooms[choice] {
        some(room) => registry.set_room(room)
        none => registry.lift_limit()
      }
      :report(tick) => {
        now += tick * 1s
        report = Report { now, notices: registry.report(now) }
      }
    }

    check(step, registry, report)
  }
}

// `fastest` hides most changes of demand, and `in_order` shows them all, and their order too.
pub type Rule = fastest | in_order

fn combine_rates(rates: [Int], rule: Rule) -> List<Int> {
  match rule {
    :fastest => [fastest(rates)]
    :in_order => copy rates
  }
}

pub fn ints(rule: Rule, linger: Duration) -> Setup<Int, List<Int>> {
  without_room([1, 2, 3, 4], combine_rates(_, rule), linger)
}

// Urgencies often tie, can be negative, and may fall when a holder joins.
pub fn uneven_urgency(rates: List<Int>) -> Int { rates.sum() % 3 - 1 }

pub fn urgency_if(is_urgent: Bool) -> fn(List<Int>) -> Int {
  if is_urgent { uneven_urgency } else { all_equal }
}

// Generated runs are short, so few of their keys live long enough to linger twice.
pub fn long_run(seed: Int = 7) -> List<Step> {
  var rng = random.new(seed), steps = List<Step>()
  for _ in 0..3000 {
    holder = rng.below(holders)
    key = rng.below(keys)
    choice = rng.below(choices)
    steps.push(match rng.below(8) {
      0 | 1 => :declare(holder, key, choice)
      2 => :withdraw(holder, key)
      3 => :replace(holder, [(key, choice), (rng.below(keys), 0)])
      4 => :withdraw_all(holder)
      else => :report(rng.below(5) - 1)
    })
  }

  steps
}

// Sets the room about once in every `gap` steps.
pub fn long_run_with_rooms(gap: Int, seed: Int = 7) -> List<Step> {
  var rng = random.new(11), steps = List<Step>()
  for step in long_run(seed) {
    if rng.below(gap) == 0 { steps.push(:set_room(rng.below(choices))) }
    steps.push(step)
  }

  steps
}
