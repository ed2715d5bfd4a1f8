// Rules that take several calls to state. This file is only here for its proofs, and the package's
// users can't import it.

// This covers the whole package, so no lookup in its indexes can fail. In interest.stet, it would
// make each importer's release prove the package again.
must only panic explicitly

import ./interest { Comparable, Limit, Registry, Room }

// A key's combined demand is what comes of asking each of its holders, and combining the answers.
pub fn combined_demand_is_fresh<D: Comparable + Copy + Owned, C: Comparable + Copy + Owned, R: Limit + Plain>(
  registry: Registry<Int, Int, D, C, R>,
  key: Int,
) -> ProofOnly<Bool> {
  claim result
  claim every holder: Int {
    registry.holders_of(key).has(holder) == (registry.demand(holder, key) is not none)
  }

  holders = registry.holders_of(key)
  var demands = List<D>()
  for at, holder in holders {
    invariant demands.size == at and every i in 0..at {
      identical(registry.demand(holders[i], key), some(demands[i]))
    }

    demands.push(registry.demand(holder, key) else return proof_only(false))
  }

  found = registry.combined(key)
  fresh = if demands.is_empty() { none } else { some(registry.combine(demands)) }
  proof_only(identical(found, fresh))
}

pub type Step<D, R> =
  | declare(Int, Int, D)
  | withdraw(Int, Int)
  | replace(Int, Map<Int, D>)
  | withdraw_all(Int)
  | set_room(R)
  | lift_limit

inline fn take_steps<D: Comparable + Copy + Owned, C: Comparable + Copy + Owned, R: Limit + Plain>(
  edit registry: Registry<Int, Int, D, C, R>,
  steps: [Step<D, R>],
) {
  for step in steps {
    match step {
      :declare(holder, key, demand) => registry.declare(holder, key, demand)
      :withdraw(holder, key) => registry.withdraw(holder, key)
      :replace(holder, demands) => registry.replace(holder, demands)
      :withdraw_all(holder) => registry.withdraw_all(holder)
      :set_room(room) => registry.set_room(room)
      :lift_limit => registry.lift_limit()
    }
  }
}

// Whatever happens between two reports, if a key's demands end up as they were, then the second
// report says of it just what it would have said anyway. That's nothing, or a stop that was due.
// With a room, it may also be started if it waits, or stopped early if it lingers.
pub fn passing_interest_produces_nothing<D: Comparable + Copy + Owned, C: Comparable + Copy + Owned, R: Limit + Plain>(
  edit registry: Registry<Int, Int, D, C, R>,
  first: MonotonicTime,
  steps: [Step<D, R>],
  second: MonotonicTime,
  key: Int,
) -> ProofOnly<Bool> {
  claim result

  _ = registry.report(first)
  before = copy registry
  take_steps(edit registry, steps)
  was_wanted = before.combined(key)
  is_wanted = registry.combined(key)
  spec is_as_it_was = every holder: Int {
    identical(registry.demand(holder, key), before.demand(holder, key))
  }

  prove if is_as_it_was { identical(is_wanted, was_wanted) } by {
    registry.demands.history_is_ignored(before.demands, key)
  }

  notices = registry.report(second)
  proof_only(
    if is_as_it_was {
      if before.lingers_until(key) is some(deadline) and deadline <= second {
        notices.get(key) is some(:stop)
      } else if notices.get(key) is some(notice) {
        match notice {
          :start(_) => before.room?.most_keys() is not none and before.is_waiting(key)
          :change(_, _) => false
          :stop => registry.room?.most_keys() is not none and before.lingers_until(key) is not none
        }
      } else {
        registry.lingers_until(key) == before.lingers_until(key)
          and registry.line.place(key)?.ticket == before.line.place(key)?.ticket
      }
    }
  )
}

// Whatever happens between two reports, if the same keys end up held and the room ends up as it
// was, then the second report starts no key, ends no linger before its time, and resets no wait.
pub fn undone_edits_displace_no_key<D: Comparable + Copy + Owned, C: Comparable + Copy + Owned, R: Limit + Plain>(
  edit registry: Registry<Int, Int, D, C, R>,
  first: MonotonicTime,
  steps: [Step<D, R>],
  second: MonotonicTime,
  key: Int,
) -> ProofOnly<Bool> {
  claim result

  _ = registry.report(first)
  before = copy registry
  take_steps(edit registry, steps)
  spec is_as_it_was = registry.room?.most_keys() == before.room?.most_keys() and every other: Int {
    registry.demands.is_held(other) == before.demands.is_held(other)
  }

  notices = registry.report(second)
  proof sizes_follow_keys(before.supplied, registry.supplied)
  proof sizes_follow_keys(registry.supplied, before.supplied)
  prove if is_as_it_was and before.waiting_count() > 0 {
    every other: Int {
      if before.supplied.has(other) { registry.supplied.has(other) }
    }
  }

  prove if is_as_it_was {
    every other: Int {
      if registry.supplied.has(other) { before.supplied.has(other) }
    }
  }

  proof_only(
    if is_as_it_was {
      notices.get(key) is not some(:start(_))
        and registry.line.place(key)?.ticket == before.line.place(key)?.ticket
        and if before.lingers_until(key) is some(deadline) and deadline > second {
          registry.lingers_until(key) == deadline
        }
    }
  )
}

// A supplier that acts on a report's notices one by one is within its room after each start. If it
// was within its room to begin with, then it is after every notice.
pub fn no_start_exceeds_the_room<D: Comparable + Copy + Owned, C: Comparable + Copy + Owned, R: Limit + Plain>(
  edit registry: Registry<Int, Int, D, C, R>,
  now: MonotonicTime,
) -> ProofOnly<Bool> {
  claim result

  room = registry.room?.most_keys() else return proof_only(true)
  var running = copy registry.supplied
  was_within = running.size <= room
  notices = registry.report(now).entry_list()
  for at, notice in notices {
    invariant if was_within { running.size <= room }
    invariant every key: Int {
      if running.has(key) and not registry.supplied.has(key) {
        any later in at..notices.size {
          notices[later].key == key and notices[later].value is :stop
        }
      }
    }

    match notice.value {
      :start(demand) | :change(_, demand) => running[notice.key] = demand
      :stop => _ = running.swap_remove(notice.key)
    }

    proof sizes_follow_keys(running, registry.supplied)
    if running.size > room and (was_within or notice.value is :start(_)) {
      return proof_only(false)
    }
  }

  proof_only(true)
}

// If `many` has all the keys of `few`, then it's larger, or else it has no others.
proof fn sizes_follow_keys<V>(few: Map<Int, V>, many: Map<Int, V>) {
  spec is_within = every key: Int {
    if few.has(key) { many.has(key) }
  }

  claim if is_within { few.size <= many.size }
  claim if is_within and few.size == many.size {
    every key: Int {
      if many.has(key) { few.has(key) }
    }
  }

  if is_within {
    pigeonhole(few.entry_list(), entry => entry.key, many.entry_list().map(entry => entry.key))
  }
}

// After a report, a caller who sleeps until next_report_at isn't woken for nothing.
pub fn next_report_has_a_stop<D: Comparable + Copy + Owned, C: Comparable + Copy + Owned, R: Limit + Plain>(
  edit registry: Registry<Int, Int, D, C, R>,
  now: MonotonicTime,
) -> ProofOnly<Bool> {
  claim result

  _ = registry.report(now)
  next = registry.next_report_at()
  :at(due) = next else return proof_only(next is :idle)
  notices = registry.report(due)
  proof_only(any key: Int { notices.get(key) is some(:stop) })
}

// A demand whose `==` isn't sameness, in either field.
pub data Watch { fields: Set<Text>, rate: F64 }

// Generic code is proved for the types that it's called with, so this chooses those for the rules
// above, and for all of the package's claims.
pub fn choose_types(
  edit ints: Registry<Int, Int, Int, Int>,
  edit floats: Registry<Int, Int, F64, F64>,
  edit watches: Registry<Int, Int, Watch, Watch>,
  edit ints_with_room: Registry<Int, Int, Int, Int, Room>,
  edit floats_with_room: Registry<Int, Int, F64, F64, Room>,
  edit watches_with_room: Registry<Int, Int, Watch, Watch, Room>,
  now: MonotonicTime,
) {
  call_rules(edit ints, now)
  call_rules(edit floats, now)
  call_rules(edit watches, now)
  call_rules(edit ints_with_room, now)
  call_rules(edit floats_with_room, now)
  call_rules(edit watches_with_room, now)
}

// Each rule is proved for all of its arguments, and not just for these.
fn call_rules<D: Comparable + Copy + Owned, C: Comparable + Copy + Owned, R: Limit + Plain>(
  edit registry: Registry<Int, Int, D, C, R>,
  now: MonotonicTime,
) {
  _ = combined_demand_is_fresh(registry, 0)
  _ = passing_interest_produces_nothing(edit registry, now, [], now, 0)
  _ = undone_edits_displace_no_key(edit registry, now, [], now, 0)
  _ = no_start_exceeds_the_room(edit registry, now)
  _ = next_report_has_a_stop(edit registry, now)
}

// The registry and its claims both rely on `is_identical`, so the lemmas below check it against
// the prover's own `identical`.
fn is_identical<T: Comparable>(a: T, b: T) -> Bool { a.is_identical(b) }

pub type Filter = everything | above(F64) | between(F32, F32)

pub data Assortment {
  count: Int,
  name: Text,
  period: Duration?,
  rates: List<F64>,
  band: [F64; 2],
  filter: Filter,
  shared: Frozen<(Int, F64)>,
}

pub proof fn every_part_is_compared(a: Assortment, b: Assortment) {
  claim is_identical(a, b) == identical(a, b)
}

pub proof fn watches_are_compared_in_order(a: Watch, b: Watch) {
  claim is_identical(a, b)
    == (identical(a.fields.keys(), b.fields.keys()) and identical(a.rate, b.rate))
}

// `identical` also compares a Set's hash table, which no code can see. Apart from that, the rule on
// passing interest asks no more of a demand that comes back than the registry's own test does.
pub proof fn same_watches_are_identical(a: Watch, b: Watch) {
  claim is_identical(a, b) == identical(a, b)

  maps_go_by_entries()
}

pub proof fn maps_are_compared_in_order(a: Map<Text, F64>, b: Map<Text, F64>) {
  claim is_identical(a, b) == identical(a.entry_list(), b.entry_list())
}
