// The table of who wants what, which can be read by key or by holder.

import sorted { SortedMap }

// Neither map keeps an empty entry, so a key or a holder that has gone costs no memory.
pub type Demands<H: Key + Ordered + Copy + Owned, K: Key + Copy + Owned, D: Copy + Owned> {
  // Holders are sorted so that the order of a key's demands doesn't depend on who came first.
  by_key: Map<K, SortedMap<H, D>>,
  by_holder: Map<H, Set<K>>,
}

pub fn Demands.new() -> Demands<H, K, D> { Demands { by_key: Map(), by_holder: Map() } }

pub fn Demands.get(self, holder: H, key: K) -> read D? {
  holders = try @by_key.get(key)
  holders.get(holder)
}

pub fn Demands.is_held(self, key: K) -> Bool { @by_key.has(key) }

// Returns the demands on a key in order of holder, or none if nobody holds it.
pub fn Demands.on(self, key: K) -> List<D>? {
  holders = try @by_key.get(key)
  holders.values()
}

pub fn Demands.holders_of(self, key: K) -> List<H> {
  holders = @by_key.get(key) else return []
  holders.keys()
}

pub fn Demands.keys_of(self, holder: H) -> List<K> {
  keys = @by_holder.get(holder) else return []
  keys.keys()
}

pub fn Demands.put(edit self, holder: H, key: K, take demand: D) {
  _ = @by_key.get_or_insert(key, SortedMap.new()).put(holder, demand)
  @by_holder.get_or_insert(holder, Set()).add(key)
}

// Returns whether the holder had a demand on the key.
pub fn Demands.remove(edit self, holder: H, key: K) -> Bool {
  edit holders = @by_key.get(key) else return false
  if holders.remove(holder) is none { return false }
  if holders.is_empty() { @by_key.swap_remove(key) }

  edit keys = @by_holder[holder]
  keys.swap_remove(key)
  if keys.is_empty() { @by_holder.swap_remove(holder) }
  true
}
