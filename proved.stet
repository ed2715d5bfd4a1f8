// Rules that take several calls to state. This file is only here for its proofs, and the package's
// users can't import it.

import ./interest { Registry }

pub type Rates = Registry<Int, Int, Int, Int>

// A key's combined demand is what comes of asking each of its holders, and combining the answers.
pub fn combined_demand_is_fresh(registry: Rates, key: Int) -> Bool {
  claim result
  claim every holder: Int {
    registry.holders_of(key).has(holder) == (registry.demand(holder, key) is not none)
  }

  holders = registry.holders_of(key)
  var demands = List<Int>()
  for at, holder in holders {
    invariant demands.size == at
      and every i in 0..at { registry.demand(holders[i], key) == demands[i] }

    demands.push(registry.demand(holder, key) else return false)
  }

  registry.combined(key) == if demands.is_empty() { none } else { registry.combine(demands) }
}

pub type Step =
  | declare(Int, Int, Int)
  | withdraw(Int, Int)
  | replace(Int, Map<Int, Int>)
  | withdraw_all(Int)

// Whatever happens between two reports, if a key's demands end up as they were, then the second
// report says of it just what it would have said anyway. That's nothing, or a stop that was due.
pub fn passing_interest_produces_nothing(
  edit registry: Rates,
  first: MonotonicTime,
  steps: [Step],
  second: MonotonicTime,
  key: Int,
) -> ProofOnly<Bool> {
  claim result

  _ = registry.report(first)
  before = copy registry
  for step in steps {
    match step {
      :declare(holder, other, demand) => registry.declare(holder, other, demand)
      :withdraw(holder, other) => registry.withdraw(holder, other)
      :replace(holder, demands) => registry.replace(holder, demands)
      :withdraw_all(holder) => registry.withdraw_all(holder)
    }
  }

  was_wanted = before.combined(key)
  is_wanted = registry.combined(key)
  spec is_as_it_was = every holder: Int {
    registry.demand(holder, key) == before.demand(holder, key)
  }

  prove if is_as_it_was { is_wanted == was_wanted } by {
    registry.demands.history_is_ignored(before.demands, key)
  }

  notices = registry.report(second)
  proof_only(
    if is_as_it_was {
      if before.lingers_until(key) is some(deadline) and deadline <= second {
        notices.get(key) is some(:stop)
      } else {
        not notices.has(key) and registry.lingers_until(key) == before.lingers_until(key)
      }
    }
  )
}

// This call has the package's claims checked for floats too, where a NaN isn't equal to itself.
pub fn replace_and_report(
  edit registry: Registry<Text, Text, F64, F64>,
  holder: Text,
  demands: Map<Text, F64>,
  now: MonotonicTime,
) {
  registry.replace(holder, demands)
  _ = registry.report(now)
}
