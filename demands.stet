// The table of who wants what, which can be read by key or by holder.

import sorted { SortedMap }

// One key's demands, or one holder's keys. A collection keeps the memory of entries that it has
// lost, so `peak` is the greatest size that a removal has left since it was last shrunk.
type Group<T> { members: T, peak: Size = 0 }

// What a Group needs of its collection.
trait Members {
  type Member

  // Removes a member, and returns how many are left.
  remove_member(edit self, member: Self.Member) -> Size uses nothing
  shrink(edit self) uses nothing
}

SortedMap<H: Key + Ordered + Copy + Owned, D: Copy + Owned> is Members {
  fn remove_member(edit self, member: H) -> Size {
    _ = @remove(member)
    @size
  }

  // A SortedMap can't be shrunk in place, but a copy has no spare capacity.
  fn shrink(edit self) { self = copy self }
}

Map<K: Key + Copy + Owned, V> is Members {
  fn remove_member(edit self, member: K) -> Size {
    _ = @swap_remove(member)
    @size
  }

  fn shrink(edit self) { @shrink_to_fit() }
}

// Takes a member out of a group, and removes the group if that empties it. Otherwise it's shrunk
// once three quarters have gone, so that those removals pay for it.
fn leave_group<Name: Key, T: Members>(
  edit groups: Map<Name, Group<T>>,
  name: Name,
  member: T.Member,
) {
  proved require groups.has(name)

  edit group = groups[name]
  left = group.members.remove_member(member)
  group.peak = max(group.peak, left)
  if left == 0 {
    _ = groups.swap_remove(name)
  } else if left < group.peak / 4 {
    group.members.shrink()
    group.peak = left
  }
}

// Neither map keeps an empty entry, so a key or a holder that has gone costs no memory.
pub type Demands<H: Key + Ordered + Copy + Owned, K: Key + Copy + Owned, D: Copy + Owned> {
  // Holders are sorted so that the order of a key's demands doesn't depend on who came first.
  by_key: Map<K, Group<SortedMap<H, D>>>,
  // Each key has its demand's turn (ties.stet). A demand that's declared later gets a higher one.
  by_holder: Map<H, Group<Map<K, Int>>>,
  next_turn: Int,
}
  claim every _, holders in @by_key {
    holders.members.is_valid() and holders.members.entries().size > 0
  }
  claim every _, keys in @by_holder { keys.members.size > 0 }
  claim every holder: H, key: K {
    (@by_key.get(key) is some(holders) and holders.members.has(holder))
      == (@by_holder.get(holder) is some(keys) and keys.members.has(key))
  }

pub fn Demands.new() -> Demands<H, K, D> {
  claim every key: K { not result.is_held(key) }

  Demands { by_key: Map(), by_holder: Map(), next_turn: 0 }
}

pub fn Demands.get(self, holder: H, key: K) -> read D? {
  holders = try @by_key.get(key)
  holders.members.get(holder)
}

pub fn Demands.is_held(self, key: K) -> Bool {
  claim result == any holder: H { @get(holder, key) is not none }

  prove if @by_key.get(key) is some(holders) {
    @get(holders.members.entries()[0].key, key) is not none
  }

  @by_key.has(key)
}

// Combines the demands on a key in order of holder, or returns none if nobody holds it.
pub fn Demands.combined<H, K, D, C: Owned>(self, key: K, combine: fn([D]) -> C) -> C? {
  holders = try @by_key.get(key)
  combine(holders.members.values())
}

// Returns the turn of the earliest demand that stands on a held key.
pub fn Demands.first_turn(self, key: K) -> Int {
  proved require @is_held(key)

  holders = @by_key[key]
  var first = Int.max_value()
  for entry in holders.members.iter() {
    invariant every later in _rest.entries() { holders.members.has(later.key) }

    first = min(first, @by_holder[entry.key].members[key])
  }

  first
}

pub fn Demands.holders_of(self, key: K) -> List<H> {
  claim every holder: H { result.has(holder) == (@get(holder, key) is not none) }
  claim every i in 1..result.size { result[i - 1] < result[i] }

  holders = @by_key.get(key) else return []
  holders.members.keys()
}

pub fn Demands.keys_of(self, holder: H) -> List<K> {
  claim every key: K { result.has(key) == (@get(holder, key) is not none) }

  keys = @by_holder.get(holder) else return []
  keys.members.keys()
}

// A demand that takes the place of another keeps its turn.
pub fn Demands.put(edit self, holder: H, key: K, take demand: D) {
  claim identical(@get(holder, key), some(old demand))
  claim @differs_only_at(old self, holder, key)

  _ = @by_key.get_or_insert(key, Group { members: SortedMap.new() }).members.put(holder, demand)
  edit keys = @by_holder.get_or_insert(holder, Group { members: Map() })
  _ = keys.members.get_or_insert(key, @next_turn)
  @next_turn += 1
}

// Returns whether the holder had a demand on the key.
pub fn Demands.remove(edit self, holder: H, key: K) -> Bool {
  claim result == ((old self).get(holder, key) is not none)
  claim @get(holder, key) is none
  claim result or identical(self, old self)
  claim @differs_only_at(old self, holder, key)

  if @get(holder, key) is none { return false }
  leave_group(edit @by_key, key, holder)
  leave_group(edit @by_holder, holder, key)
  true
}

pub spec fn Demands.differs_only_at(self, before: Demands<H, K, D>, holder: H, key: K) -> Bool {
  (every other: K {
    other == key or identical(@by_key.get(other), before.by_key.get(other))
  })
    and every other: H {
      other == holder or identical(@get(other, key), before.get(other, key))
    }
}

pub spec fn Demands.differs_only_for(self, before: Demands<H, K, D>, holder: H) -> Bool {
  every other: H, key: K {
    other == holder or identical(@get(other, key), before.get(other, key))
  }
}

pub spec fn Demands.listed(self, key: K) -> [D] {
  holders = @by_key.get(key) else return []
  holders.members.entries().map(entry => entry.value)
}

// A holder has an entry only while it has a demand. `is_held` says the same of a key.
pub proof fn Demands.departed_holder_has_no_entry(self, holder: H) {
  require every key: K { @get(holder, key) is none }

  claim not @by_holder.has(holder)

  if @by_holder.get(holder) is some(keys) { prove @get(holder, keys.members.key_at(0)) is not none }
}

// What's combined for a key depends only on who wants what, and not on how that came about.
pub proof fn Demands.history_is_ignored(self, other: Demands<H, K, D>, key: K) {
  require every holder: H { identical(@get(holder, key), other.get(holder, key)) }

  claim @is_held(key) == other.is_held(key) and identical(@listed(key), other.listed(key))

  if @by_key.get(key) is some(ours) { prove @get(ours.members.entries()[0].key, key) is not none }
  if other.by_key.get(key) is some(theirs) {
    prove other.get(theirs.members.entries()[0].key, key) is not none
  }

  if @by_key.get(key) is some(ours) and other.by_key.get(key) is some(theirs) {
    // Both maps are sorted, and each has all of the other's entries.
    ours.members.is_ascending_when_valid()
    theirs.members.is_ascending_when_valid()
    sorted.keys_are_ordered(
      sorted.keys_of(ours.members.entries()) + sorted.keys_of(theirs.members.entries())
    )
    prove every entry in ours.members.entries() {
      identical(@get(entry.key, key), some(entry.value))
    }

    prove every entry in theirs.members.entries() {
      identical(other.get(entry.key, key), some(entry.value))
    }

    sorted.same_lookups_mean_same_entries(ours.members.entries(), theirs.members.entries())
  }
}
