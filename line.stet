// The keys that are waiting for room. The most urgent goes first, and a key's urgency can change.

import ./queue { Queue }

pub type Line<K: Key + Copy + Owned> { queue: Queue<K, Int> }

pub fn Line.new() -> Line<K> { Line { queue: Queue.new() } }

pub fn Line.has(self, key: K) -> Bool { @queue.has(key) }

pub fn Line.size(self) -> Int { @queue.size() }

// Returns the keys from front to back.
pub fn Line.keys(self) -> List<K> { @queue.keys() }

// Sets a key's urgency. A key that's new to the line goes behind its equals.
pub fn Line.put(edit self, key: K, urgency: Int) {
  // The queue puts the lowest priority first. Unlike `-urgency`, this can't overflow.
  @queue.put(key, -1 - urgency)
}

pub fn Line.remove(edit self, key: K) { @queue.remove(key) }

// Removes and returns the key at the front, if there is one.
pub fn Line.pop_first(edit self) -> K? { @queue.pop_first() }

// A waiting key's rank, as the claims speak of it.
pub data Place { urgency: Int, ticket: Int }

pub spec fn Place.is_ahead_of(self, other: Place) -> Bool {
  @urgency > other.urgency or (@urgency == other.urgency and @ticket < other.ticket)
}

pub spec fn Line.place(self, key: K) -> Place? {
  rank = try @queue.rank(key)
  Place { urgency: -1 - rank.priority, ticket: rank.ticket }
}

pub spec fn Line.next_ticket(self) -> Int { @queue.next_ticket }

// Whether every key in the line is behind `front`.
pub spec fn Line.is_behind(self, front: Place) -> Bool {
  every key: K {
    if @place(key) is some(place) { front.is_ahead_of(place) }
  }
}
