// Keys in order of priority, any of which can be moved or removed. The line and the deadlines are
// each one of these.

import sorted { SortedMap }

// Where a key stands. The lower priority goes first, and among equals, the lower ticket. A key
// keeps its ticket for as long as it's in the queue, and later keys get higher ones.
pub data Rank<P> { priority: P, ticket: Int }
Rank is Ordered

pub type Queue<K: Key + Copy + Owned, P: Key + Ordered + Plain> {
  by_key: Map<K, Rank<P>>,
  by_rank: SortedMap<Rank<P>, K>,
  pub readonly next_ticket: Int,
}
  claim @by_rank.is_valid() and @by_rank.size == @by_key.size
  claim every key: K {
    if @by_key.get(key) is some(rank) { @by_rank.get(rank) == key and rank.ticket < @next_ticket }
  }
  claim every entry in @by_rank.entries() { @by_key.get(entry.value) == entry.key }
  claim every a: K, b: K {
    if @by_key.get(a) is some(first) and @by_key.get(b) is some(second) {
      a == b or first.ticket != second.ticket
    }
  }

pub fn Queue.new() -> Queue<K, P> {
  claim result.size() == 0

  Queue { by_key: Map(), by_rank: SortedMap.new(), next_ticket: 0 }
}

pub fn Queue.rank(self, key: K) -> Rank<P>? { try @by_key.get(key) }

pub fn Queue.has(self, key: K) -> Bool { @by_key.has(key) }

pub fn Queue.size(self) -> Int { @by_key.size }

// Returns the priority of the key at the front, if there is one.
pub fn Queue.first_priority(self) -> P? {
  claim every key: K {
    if @rank(key) is some(rank) { result is some(first) and first <= rank.priority }
  }

  claim if result is some(first) {
    any key: K { @rank(key)?.priority == first }
  }

  // Without this step, an importer's search for that key runs out (slow/importer_claims.sh).
  prove if @by_rank.first() is some(entry) { @rank(entry.value) == entry.key }
  @by_rank.first()?.key.priority
}

// Returns the keys from front to back.
pub fn Queue.keys(self) -> List<K> {
  claim result.size == @size()
  claim every key: K { result.has(key) == @has(key) }
  claim every at in 1..result.size {
    @rank(result[at - 1]) is some(ahead) and @rank(result[at]) is some(behind) and ahead < behind
  }

  proof @by_rank.size_counts_entries()

  // Without this step, the proof of the order takes a minute.
  spec entries = @by_rank.entries()
  prove every at in 0..entries.size { @rank(entries[at].value) == entries[at].key }
  @by_rank.values()
}

// Sets a key's priority. A key that's new to the queue goes behind its equals.
pub fn Queue.put(edit self, key: K, priority: P) {
  claim @rank(key) is some(rank)
    and rank.priority == priority
    and rank.ticket == ((old self).rank(key)?.ticket else old @next_ticket)
  claim every other: K { other == key or @rank(other) == (old self).rank(other) }
  claim @next_ticket >= old @next_ticket

  edit rank = @by_key.get_or_insert(key, Rank { priority, ticket: @next_ticket })
  if rank.ticket == @next_ticket {
    @next_ticket += 1
  } else {
    _ = @by_rank.remove(rank)
    rank.priority = priority
  }

  _ = @by_rank.put(rank, key)
}

pub fn Queue.remove(edit self, key: K) {
  claim not @has(key) and @size() == (old self).size() - Int((old self).has(key))
  claim every other: K { other == key or @rank(other) == (old self).rank(other) }
  claim @next_ticket == old @next_ticket

  rank = @by_key.swap_remove(key) else return
  _ = @by_rank.remove(rank)
}

// Removes and returns the key at the front, if there is one.
pub fn Queue.pop_first(edit self) -> K? {
  claim (result is none) == ((old self).size() == 0)
  claim @size() == (old self).size() - Int(result is not none)
  claim every key: K {
    @rank(key) == if result == key { none } else { (old self).rank(key) }
  }

  claim if result is some(key) {
    (old self).rank(key) is some(front) and every other: K {
      if @rank(other) is some(rank) { front < rank }
    }
  }

  first = try @by_rank.pop_first()
  @by_key.swap_remove(first.value)
  first.value
}
