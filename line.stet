// The keys that are waiting for room. The more urgent key goes first, and among equals, the one
// that joined first.

import sorted { SortedMap }

// A key keeps its ticket for as long as it's in the line, and later keys get higher ones.
pub data Place { urgency: Int, ticket: Int }

// Sorts the front of the line first. Unlike `-urgency`, this can't overflow.
fn Place.rank(self) -> (Int, Int) { (-1 - @urgency, @ticket) }

pub type Line<K: Key + Copy + Owned> {
  by_key: Map<K, Place>,
  by_rank: SortedMap<(Int, Int), K>,
  next_ticket: Int,
}

pub fn Line.new() -> Line<K> {
  Line { by_key: Map(), by_rank: SortedMap.new(), next_ticket: 0 }
}

pub fn Line.has(self, key: K) -> Bool { @by_key.has(key) }

pub fn Line.size(self) -> Int { @by_key.size }

// Returns the keys from front to back.
pub fn Line.keys(self) -> List<K> { @by_rank.values() }

// Sets a key's urgency. A key that's new to the line goes behind its equals.
pub fn Line.put(edit self, key: K, urgency: Int) {
  var place = Place { urgency, ticket: @next_ticket }
  if @by_key.get(key) is some(before) {
    place.ticket = before.ticket
    _ = @by_rank.remove(before.rank())
  } else {
    @next_ticket += 1
  }

  @by_key[key] = place
  _ = @by_rank.put(place.rank(), key)
}

pub fn Line.remove(edit self, key: K) {
  place = @by_key.swap_remove(key) else return
  _ = @by_rank.remove(place.rank())
}

// Removes and returns the key at the front, if there is one.
pub fn Line.pop_first(edit self) -> K? {
  key = copy (try @by_rank.first()).value
  @remove(key)
  key
}
