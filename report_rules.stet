// What `Registry.report` promises, and the other terms that the registry's claims use. None of this
// is built into a program. A rule takes fields and not the Registry, since the prover would then
// ask for a proof that the user's functions always return.

part of interest

// What a report may alter, as it was before the report.
spec data Before<K: Key + Copy + Owned, C> {
  supplied: Map<K, C>,
  lingering: Deadlines<K>,
  line: Line<K>,
}

// Starts and stops alternate, and the notices are all that changes what's supplied.
spec fn supply_follows_notices<K: Key + Copy + Owned, C: Comparable + Copy + Owned>(
  notices: Map<K, Notice<C>>,
  before: Before<K, C>,
  supplied: Map<K, C>,
) -> Bool {
  every key: K {
    leads_to(notices.get(key), before.supplied.get(key), supplied.get(key))
  }
}

// A held key is never stopped, and doesn't linger.
spec fn held_keys_run_or_wait<H: Key + Ordered + Copy + Owned, K: Key + Copy + Owned, D: Copy + Owned, C>(
  notices: Map<K, Notice<C>>,
  demands: Demands<H, K, D>,
  supplied: Map<K, C>,
  lingering: Deadlines<K>,
  line: Line<K>,
) -> Bool {
  every key: K {
    if demands.is_held(key) {
      notices.get(key) is not some(:stop)
        and supplied.has(key) != line.has(key)
        and lingering.get(key) is none
    }
  }
}

// A key only waits if it's held and there's a limit, and the supplier hears nothing of it.
spec fn only_held_keys_wait<H: Key + Ordered + Copy + Owned, K: Key + Copy + Owned, D: Copy + Owned, C>(
  notices: Map<K, Notice<C>>,
  demands: Demands<H, K, D>,
  line: Line<K>,
  room: Room?,
) -> Bool {
  every key: K {
    if line.has(key) {
      room is not none and demands.is_held(key) and not notices.has(key)
    }
  }
}

// A key waits only if all the room is taken by held keys.
spec fn no_room_is_wasted<H: Key + Ordered + Copy + Owned, K: Key + Copy + Owned, D: Copy + Owned, C>(
  demands: Demands<H, K, D>,
  supplied: Map<K, C>,
  line: Line<K>,
  room: Room?,
) -> Bool {
  line.size() == 0
    or (has_none_free(room, supplied.size) and every key: K {
      if supplied.has(key) { demands.is_held(key) }
    })
}

// The supplier is only left over its room if it was over already. Then every running key is held,
// and none was started.
spec fn no_surplus_is_added<H: Key + Ordered + Copy + Owned, K: Key + Copy + Owned, D: Copy + Owned, C>(
  demands: Demands<H, K, D>,
  before: Before<K, C>,
  supplied: Map<K, C>,
  room: Room?,
) -> Bool {
  if is_exceeded(room, supplied.size) {
    supplied.size <= before.supplied.size and every key: K {
      if supplied.has(key) { demands.is_held(key) and before.supplied.has(key) }
    }
  }
}

// A waiting key keeps its ticket, and a newcomer gets a later one.
spec fn tickets_are_kept<K: Key + Copy + Owned, C>(before: Before<K, C>, line: Line<K>) -> Bool {
  every key: K {
    if line.place(key) is some(place) { has_its_ticket(before.line, key, place) }
  }
}

// No linger or wait began, moved or ended.
spec fn no_key_moved<K: Key + Copy + Owned, C>(
  before: Before<K, C>,
  lingering: Deadlines<K>,
  line: Line<K>,
) -> Bool {
  (every key: K { lingering.get(key) == before.lingering.get(key) })
    and every key: K { line.place(key) == before.line.place(key) }
}

// A key is supplied at `wanted`, which is its combined demand. The supplier hears of it exactly
// when that isn't the demand that it had.
spec fn is_supplied_at<K: Key + Copy + Owned, C: Comparable + Copy + Owned>(
  key: K,
  wanted: C,
  notices: Map<K, Notice<C>>,
  before: Before<K, C>,
  supplied: Map<K, C>,
) -> Bool {
  is_same(supplied.get(key), some(wanted))
    and notices.has(key) != is_same(before.supplied.get(key), some(wanted))
}

// If a key waits, it does so at `urgency`, which is that of its present demand. If it starts, no
// key that's more urgent, or as urgent and longer in the line, is left waiting.
spec fn goes_by_urgency<K: Key + Copy + Owned, C>(
  key: K,
  urgency: Int,
  notices: Map<K, Notice<C>>,
  before: Before<K, C>,
  line: Line<K>,
) -> Bool {
  (if line.place(key) is some(place) { place.urgency == urgency }) and every other: K {
    if notices.get(key) is some(:start(_)) and line.place(other) is some(place) {
      urgency > place.urgency
        or (urgency == place.urgency and not came_earlier(before.line, other, key))
    }
  }
}

// An unwanted key is stopped when its time is up, and nothing else is said of it. It's only stopped
// sooner if that leaves no room to spare, and no key with an earlier deadline lingering.
spec fn unwanted_keys_linger<H: Key + Ordered + Copy + Owned, K: Key + Copy + Owned, D: Copy + Owned, C>(
  notices: Map<K, Notice<C>>,
  demands: Demands<H, K, D>,
  before: Before<K, C>,
  supplied: Map<K, C>,
  lingering: Deadlines<K>,
  room: Room?,
  now: MonotonicTime,
  linger: Linger,
) -> Bool {
  every key: K {
    if not demands.is_held(key) {
      deadline = before.lingering.get(key) else (now + linger)
      if not before.supplied.has(key) {
        not notices.has(key)
      } else if deadline <= now {
        notices.get(key) is some(:stop)
      } else if notices.has(key) {
        notices.get(key) is some(:stop)
          and has_none_free(room, supplied.size)
          and is_earliest(lingering, deadline)
      } else {
        lingering.get(key) == deadline
      }
    }
  }
}

spec fn has_none_free(room: Room?, count: Int) -> Bool { room is some(most) and count >= most }
spec fn is_exceeded(room: Room?, count: Int) -> Bool { room is some(most) and count > most }

// Whether no lingering key has a deadline before `time`.
spec fn is_earliest<K: Key + Copy + Owned>(lingering: Deadlines<K>, time: MonotonicTime) -> Bool {
  every key: K {
    if lingering.get(key) is some(deadline) { time <= deadline }
  }
}

// Whether a key has the ticket that it had in `before`, or if it wasn't there, a later one than any
// that was.
spec fn has_its_ticket<K: Key + Copy + Owned>(before: Line<K>, key: K, place: Place) -> Bool {
  if before.place(key) is some(kept) {
    place.ticket == kept.ticket
  } else {
    place.ticket >= before.next_ticket()
  }
}

// Whether `key` was in the line, and `other` joined it later or wasn't there.
spec fn came_earlier<K: Key + Copy + Owned>(line: Line<K>, key: K, other: K) -> Bool {
  line.place(key) is some(first)
    and not (line.place(other) is some(second) and second.ticket <= first.ticket)
}
