// Keys that each have a deadline, which can be canceled. They may be added in any order of time.

import sorted { SortedMap }

pub type Deadlines<K: Key + Copy + Owned> {
  by_key: Map<K, MonotonicTime>,
  // No set is empty, so the first entry is always a real deadline.
  by_time: SortedMap<MonotonicTime, Set<K>>,
}
  claim @by_time.is_valid()
  claim every entry in @by_time.entries() { entry.value.size > 0 }
  claim every key: K, deadline: MonotonicTime {
    (@by_key.get(key) == deadline) == (@by_time.get(deadline) is some(keys) and keys.has(key))
  }

pub fn Deadlines.new() -> Deadlines<K> {
  claim every key: K { result.get(key) is none }

  Deadlines { by_key: Map(), by_time: SortedMap.new() }
}

pub fn Deadlines.get(self, key: K) -> MonotonicTime? { try @by_key.get(key) }

pub spec fn Deadlines.size(self) -> Int { @by_key.size }

pub fn Deadlines.earliest(self) -> MonotonicTime? {
  claim every key: K {
    if @get(key) is some(deadline) { result is some(first) and first <= deadline }
  }

  claim if result is some(first) {
    any key: K { @get(key) == first }
  }

  // Without this step, an importer's search for that key runs out (slow/importer_claims.sh).
  prove if @by_time.first() is some(entry) { @get(entry.value.key_at(0)) == entry.key }
  @by_time.first()?.key
}

// Gives a key a deadline, unless it already has one.
pub fn Deadlines.add(edit self, key: K, deadline: MonotonicTime) {
  claim @get(key) == ((old self).get(key) else deadline)
  claim every other: K { other == key or @get(other) == (old self).get(other) }

  if @by_key.has(key) { return }
  @by_key[key] = deadline
  @by_time.get_or_insert(deadline, Set()).add(key)
}

pub fn Deadlines.cancel(edit self, key: K) {
  claim @get(key) is none
  claim (old self).get(key) is none or @size() < (old self).size()
  claim every other: K { other == key or @get(other) == (old self).get(other) }

  deadline = @by_key.swap_remove(key) else return
  edit keys = @by_time.get(deadline) else never
  keys.swap_remove(key)
  if keys.is_empty() { _ = @by_time.remove(deadline) }
}

// Removes and returns a key that has the earliest deadline, if that's at or before `now`.
pub fn Deadlines.pop_due(edit self, now: MonotonicTime) -> K? {
  claim result is none or @size() < (old self).size()
  claim if result is some(key) { (old self).get(key) is some(deadline) and deadline <= now }
  claim every key: K {
    @get(key) == if result == key { none } else { (old self).get(key) }
  }

  claim if result is some(key) and (old self).get(key) is some(first) {
    every other: K {
      if @get(other) is some(deadline) { first <= deadline }
    }
  }

  claim if result is none {
    every key: K {
      if @get(key) is some(deadline) { deadline > now }
    }
  }

  first = try @by_time.first()
  if first.key > now { return none }
  key = copy first.value.key_at(0)
  @cancel(key)
  key
}
