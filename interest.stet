// A table of who wants which keys and how strongly. It combines the demands on each key, and
// reports only the net starts, changes and stops that a supplier needs to hear.

pub module

import ./demands { Demands }

// H names a holder, and K is a key. D is one holder's demand on a key, and C is what a key's
// demands combine into.
pub type Registry<H: Key + Ordered + Copy + Owned, K: Key + Copy + Owned, D: Equal + Copy + Owned, C: Equal + Copy + Owned> {
  combine: fn([D]) -> C,
  demands: Demands<H, K, D>,
}

// `combine` is given all the demands on one key, in order of holder. There's always at least one.
pub fn Registry.new(take combine: fn([D]) -> C) -> Registry<H, K, D, C> {
  Registry { combine, demands: Demands.new() }
}

// Sets a holder's demand on a key, in place of any that it had there.
pub fn Registry.declare(edit self, holder: H, key: K, take demand: D) {
  @demands.put(holder, key, demand)
}

// Removes a holder's demand on a key, if it has one.
pub fn Registry.withdraw(edit self, holder: H, key: K) { _ = @demands.remove(holder, key) }

pub fn Registry.demand(self, holder: H, key: K) -> read D? { @demands.get(holder, key) }

// Returns the keys that a holder has a demand on, in no particular order.
pub fn Registry.keys_of(self, holder: H) -> List<K> { @demands.keys_of(holder) }

// Combines the demands that are on a key now, or returns none if nobody holds it.
pub fn Registry.combined(self, key: K) -> C? { @combine(try @demands.on(key)) }
