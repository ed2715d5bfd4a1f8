// The keys that are waiting for room. The more urgent key goes first, and among equals, the one
// that joined first.

import sorted { SortedMap }

// A key keeps its ticket for as long as it's in the line, and later keys get higher ones.
pub data Place { urgency: Int, ticket: Int }

pub spec fn Place.is_ahead_of(self, other: Place) -> Bool {
  @urgency > other.urgency or (@urgency == other.urgency and @ticket < other.ticket)
}

// Sorts the front of the line first. Unlike `-urgency`, this can't overflow.
fn Place.rank(self) -> (Int, Int) { (-1 - @urgency, @ticket) }

pub type Line<K: Key + Copy + Owned> {
  by_key: Map<K, Place>,
  by_rank: SortedMap<(Int, Int), K>,
  pub readonly next_ticket: Int,
}
  claim @by_rank.is_valid() and @by_rank.size == @by_key.size
  claim every key: K {
    if @by_key.get(key) is some(place) {
      @by_rank.get(place.rank()) == key and place.ticket < @next_ticket
    }
  }
  claim every entry in @by_rank.entries() {
    @by_key.get(entry.value) is some(place) and place.rank() == entry.key
  }
  claim every a: K, b: K {
    if @by_key.get(a) is some(first) and @by_key.get(b) is some(second) {
      a == b or first.ticket != second.ticket
    }
  }

pub fn Line.new() -> Line<K> {
  claim result.size() == 0

  Line { by_key: Map(), by_rank: SortedMap.new(), next_ticket: 0 }
}

pub spec fn Line.place(self, key: K) -> Place? { try @by_key.get(key) }

// Whether every key in the line is behind `front`.
pub spec fn Line.is_behind(self, front: Place) -> Bool {
  every key: K {
    if @place(key) is some(place) { front.is_ahead_of(place) }
  }
}

pub fn Line.has(self, key: K) -> Bool { @by_key.has(key) }

pub fn Line.size(self) -> Int { @by_key.size }

// Returns the keys from front to back.
pub fn Line.keys(self) -> List<K> {
  claim result.size == @size()
  claim every key: K { result.has(key) == @has(key) }
  claim every at in 1..result.size {
    @place(result[at - 1]) is some(ahead)
      and @place(result[at]) is some(behind)
      and ahead.is_ahead_of(behind)
  }

  proof @by_rank.size_counts_entries()
  @by_rank.values()
}

// Sets a key's urgency. A key that's new to the line goes behind its equals.
pub fn Line.put(edit self, key: K, urgency: Int) {
  claim @place(key) is some(place)
    and place.urgency == urgency
    and place.ticket == ((old self).place(key)?.ticket else old @next_ticket)
  claim every other: K { other == key or @place(other) == (old self).place(other) }
  claim @next_ticket >= old @next_ticket

  var place = Place { urgency, ticket: @next_ticket }
  if @by_key.get(key) is some(before) {
    place.ticket = before.ticket
    _ = @by_rank.remove(before.rank())
  } else {
    @next_ticket += 1
  }

  @by_key[key] = place
  _ = @by_rank.put(place.rank(), key)
}

pub fn Line.remove(edit self, key: K) {
  claim not @has(key) and @size() == (old self).size() - Int((old self).has(key))
  claim every other: K { other == key or @place(other) == (old self).place(other) }
  claim @next_ticket == old @next_ticket

  place = @by_key.swap_remove(key) else return
  _ = @by_rank.remove(place.rank())
}

// Removes and returns the key at the front, if there is one.
pub fn Line.pop_first(edit self) -> K? {
  claim (result is none) == ((old self).size() == 0)
  claim @size() == (old self).size() - Int(result is not none)
  claim every key: K {
    @place(key) == if result == key { none } else { (old self).place(key) }
  }

  claim if result is some(key) { (old self).place(key) is some(front) and @is_behind(front) }

  key = copy (try @by_rank.first()).value
  @remove(key)
  key
}
