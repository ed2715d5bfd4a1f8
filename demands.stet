// The table of who wants what, which can be read by key or by holder.

import sorted { SortedMap }

// Neither map keeps an empty entry, so a key or a holder that has gone costs no memory.
pub type Demands<H: Key + Ordered + Copy + Owned, K: Key + Copy + Owned, D: Copy + Owned> {
  // Holders are sorted so that the order of a key's demands doesn't depend on who came first.
  by_key: Map<K, SortedMap<H, D>>,
  by_holder: Map<H, Set<K>>,
}
  claim every _, holders in @by_key { holders.is_valid() and holders.entries().size > 0 }
  claim every _, keys in @by_holder { keys.size > 0 }
  claim every holder: H, key: K {
    (@by_key.get(key) is some(holders) and holders.has(holder))
      == (@by_holder.get(holder) is some(keys) and keys.has(key))
  }

pub fn Demands.new() -> Demands<H, K, D> {
  claim every key: K { not result.is_held(key) }

  Demands { by_key: Map(), by_holder: Map() }
}

pub fn Demands.get(self, holder: H, key: K) -> read D? {
  holders = try @by_key.get(key)
  holders.get(holder)
}

pub fn Demands.is_held(self, key: K) -> Bool {
  claim result == any holder: H { @get(holder, key) is not none }

  prove if @by_key.get(key) is some(holders) { @get(holders.entries()[0].key, key) is not none }
  @by_key.has(key)
}

// Combines the demands on a key in order of holder, or returns none if nobody holds it.
pub fn Demands.combined<H, K, D, C: Owned>(self, key: K, combine: fn([D]) -> C) -> C? {
  holders = try @by_key.get(key)
  combine(holders.values())
}

pub fn Demands.holders_of(self, key: K) -> List<H> {
  claim every holder: H { result.has(holder) == (@get(holder, key) is not none) }
  claim every i in 1..result.size { result[i - 1] < result[i] }

  holders = @by_key.get(key) else return []
  holders.keys()
}

pub fn Demands.keys_of(self, holder: H) -> List<K> {
  claim every key: K { result.has(key) == (@get(holder, key) is not none) }

  keys = @by_holder.get(holder) else return []
  keys.keys()
}

pub fn Demands.put(edit self, holder: H, key: K, take demand: D) {
  claim identical(@get(holder, key), some(old demand))
  claim @differs_only_at(old self, holder, key)

  _ = @by_key.get_or_insert(key, SortedMap.new()).put(holder, demand)
  @by_holder.get_or_insert(holder, Set()).add(key)
}

// Returns whether the holder had a demand on the key.
pub fn Demands.remove(edit self, holder: H, key: K) -> Bool {
  claim result == ((old self).get(holder, key) is not none)
  claim @get(holder, key) is none
  claim result or identical(self, old self)
  claim @differs_only_at(old self, holder, key)

  if @get(holder, key) is none { return false }

  edit holders = @by_key[key]
  _ = holders.remove(holder)
  if holders.is_empty() { @by_key.swap_remove(key) }

  edit keys = @by_holder[holder]
  keys.swap_remove(key)
  if keys.is_empty() { @by_holder.swap_remove(holder) }
  true
}

pub spec fn Demands.differs_only_at(self, before: Demands<H, K, D>, holder: H, key: K) -> Bool {
  (every other: K {
    other == key or identical(@by_key.get(other), before.by_key.get(other))
  })
    and every other: H {
      other == holder or identical(@get(other, key), before.get(other, key))
    }
}

pub spec fn Demands.differs_only_for(self, before: Demands<H, K, D>, holder: H) -> Bool {
  every other: H, key: K {
    other == holder or identical(@get(other, key), before.get(other, key))
  }
}

pub spec fn Demands.listed(self, key: K) -> [D] {
  holders = @by_key.get(key) else return []
  holders.entries().map(entry => entry.value)
}

// A holder has an entry only while it has a demand. `is_held` says the same of a key.
pub proof fn Demands.departed_holder_has_no_entry(self, holder: H) {
  require every key: K { @get(holder, key) is none }

  claim not @by_holder.has(holder)

  if @by_holder.get(holder) is some(keys) { prove @get(holder, keys.key_at(0)) is not none }
}

// What's combined for a key depends only on who wants what, and not on how that came about.
pub proof fn Demands.history_is_ignored(self, other: Demands<H, K, D>, key: K) {
  require every holder: H { identical(@get(holder, key), other.get(holder, key)) }

  claim @is_held(key) == other.is_held(key) and identical(@listed(key), other.listed(key))

  if @by_key.get(key) is some(ours) { prove @get(ours.entries()[0].key, key) is not none }
  if other.by_key.get(key) is some(theirs) {
    prove other.get(theirs.entries()[0].key, key) is not none
  }

  if @by_key.get(key) is some(ours) and other.by_key.get(key) is some(theirs) {
    // Both maps are sorted, and each has all of the other's entries.
    ours.is_ascending_when_valid()
    theirs.is_ascending_when_valid()
    sorted.keys_are_ordered(sorted.keys_of(ours.entries()) + sorted.keys_of(theirs.entries()))
    prove every entry in ours.entries() { identical(@get(entry.key, key), some(entry.value)) }
    prove every entry in theirs.entries() {
      identical(other.get(entry.key, key), some(entry.value))
    }

    sorted.same_lookups_mean_same_entries(ours.entries(), theirs.entries())
  }
}
