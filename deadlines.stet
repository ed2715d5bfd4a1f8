// Keys that each have a deadline, which can be canceled. They may be added in any order of time.

import sorted { SortedMap }

pub type Deadlines<K: Key + Copy + Owned> {
  by_key: Map<K, MonotonicTime>,
  // No set is empty, so the first entry is always a real deadline.
  by_time: SortedMap<MonotonicTime, Set<K>>,
}

pub fn Deadlines.new() -> Deadlines<K> { Deadlines { by_key: Map(), by_time: SortedMap.new() } }

pub fn Deadlines.get(self, key: K) -> MonotonicTime? { try @by_key.get(key) }

pub fn Deadlines.earliest(self) -> MonotonicTime? { @by_time.first()?.key }

// Gives a key a deadline, unless it already has one.
pub fn Deadlines.add(edit self, key: K, deadline: MonotonicTime) {
  if @by_key.has(key) { return }
  @by_key[key] = deadline
  @by_time.get_or_insert(deadline, Set()).add(key)
}

pub fn Deadlines.cancel(edit self, key: K) {
  deadline = @by_key.swap_remove(key) else return
  edit keys = @by_time.get(deadline) else panic("every deadline is in both maps")
  keys.swap_remove(key)
  if keys.is_empty() { _ = @by_time.remove(deadline) }
}

// Removes and returns the keys whose deadlines are at or before `now`.
pub fn Deadlines.take_due(edit self, now: MonotonicTime) -> Set<K> {
  var due = Set<K>()
  while @earliest() is some(deadline) and deadline <= now {
    keys = @by_time.remove(deadline) else panic("the earliest deadline is in the map")
    for key in keys { @by_key.swap_remove(key) }
    due.add_all(keys)
  }

  due
}
