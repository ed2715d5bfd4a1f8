// Keys that each have a deadline, which can be canceled. They may be added in any order of time.

import sorted { SortedMap }

// A deadline and a ticket. Among equal deadlines, the key that was added first goes first.
type Rank = (MonotonicTime, Int)

pub type Deadlines<K: Key + Copy + Owned> {
  by_key: Map<K, Rank>,
  by_rank: SortedMap<Rank, K>,
  next_ticket: Int,
}
  claim @by_rank.is_valid()
  claim every key: K {
    if @by_key.get(key) is some(rank) { @by_rank.get(rank) == key and rank.1 < @next_ticket }
  }
  claim every entry in @by_rank.entries() { @by_key.get(entry.value) == entry.key }

pub fn Deadlines.new() -> Deadlines<K> {
  claim every key: K { result.get(key) is none }

  Deadlines { by_key: Map(), by_rank: SortedMap.new(), next_ticket: 0 }
}

pub fn Deadlines.get(self, key: K) -> MonotonicTime? { @by_key.get(key)?.0 }

pub spec fn Deadlines.size(self) -> Int { @by_key.size }

pub fn Deadlines.earliest(self) -> MonotonicTime? {
  claim every key: K {
    if @get(key) is some(deadline) { result is some(first) and first <= deadline }
  }

  claim if result is some(first) {
    any key: K { @get(key) == first }
  }

  // Without this step, an importer's search for that key runs out (slow/importer_claims.sh).
  prove if @by_rank.first() is some(entry) { @get(entry.value) == entry.key.0 }
  @by_rank.first()?.key.0
}

// Gives a key a deadline, unless it already has one.
pub fn Deadlines.add(edit self, key: K, deadline: MonotonicTime) {
  claim @get(key) == ((old self).get(key) else deadline)
  claim every other: K { other == key or @get(other) == (old self).get(other) }

  if @by_key.has(key) { return }
  rank = (deadline, @next_ticket)
  @next_ticket += 1
  @by_key[key] = rank
  _ = @by_rank.put(rank, key)
}

pub fn Deadlines.cancel(edit self, key: K) {
  claim @get(key) is none
  claim (old self).get(key) is none or @size() < (old self).size()
  claim every other: K { other == key or @get(other) == (old self).get(other) }

  rank = @by_key.swap_remove(key) else return
  _ = @by_rank.remove(rank)
}

// Removes and returns a key that has the earliest deadline, if that's at or before `now`.
pub fn Deadlines.pop_due(edit self, now: MonotonicTime) -> K? {
  claim result is none or @size() < (old self).size()
  claim if result is some(key) { (old self).get(key) is some(deadline) and deadline <= now }
  claim every key: K {
    @get(key) == if result == key { none } else { (old self).get(key) }
  }

  claim if result is some(key) and (old self).get(key) is some(first) {
    every other: K {
      if @get(other) is some(deadline) { first <= deadline }
    }
  }

  claim if result is none {
    every key: K {
      if @get(key) is some(deadline) { deadline > now }
    }
  }

  first = try @by_rank.first()
  if first.key.0 > now { return none }
  key = copy first.value
  @cancel(key)
  key
}
