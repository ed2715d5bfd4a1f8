// The keys that are lingering. The earliest deadline goes first, and a key's deadline never moves.

import ./queue { Queue }

pub type Deadlines<K: Key + Copy + Owned> { queue: Queue<K, MonotonicTime> }

pub fn Deadlines.new() -> Deadlines<K> { Deadlines { queue: Queue.new() } }

pub fn Deadlines.get(self, key: K) -> MonotonicTime? { @queue.rank(key)?.priority }

pub spec fn Deadlines.size(self) -> Int { @queue.size() }

pub fn Deadlines.earliest(self) -> MonotonicTime? { @queue.first_priority() }

// Gives a key a deadline, unless it already has one.
pub fn Deadlines.put_if_new(edit self, key: K, deadline: MonotonicTime) {
  if not @queue.has(key) { @queue.put(key, deadline) }
}

pub fn Deadlines.remove(edit self, key: K) { @queue.remove(key) }

pub fn Deadlines.has_due(self, now: MonotonicTime) -> Bool {
  @earliest() is some(first) and first <= now
}

// Removes and returns the key at the front, if its deadline is at or before `now`.
pub fn Deadlines.pop_due(edit self, now: MonotonicTime) -> K? {
  if @has_due(now) { @queue.pop_first() } else { none }
}
