// The steps of a report, in the order that it takes them. The registry's claims don't hold between
// steps, so each is given just the fields that it needs. Those that say `inline` would otherwise
// slow a small report measurably.

part of interest

// Cancels the linger of each of these running keys that's held, and begins one for each of the
// rest.
inline fn update_lingers<H: Key + Ordered + Copy + Owned, K: Key + Copy + Owned, D: Copy + Owned>(
  edit lingering: Deadlines<K>,
  running: [K],
  demands: Demands<H, K, D>,
  deadline: MonotonicTime,
) {
  claim every key: K {
    lingering.get(key)
      == if not running.has(key) {
        (old lingering).get(key)
      } else if demands.is_held(key) {
        none
      } else {
        some((old lingering).get(key) else deadline)
      }
  }

  for key in running {
    if demands.is_held(key) { lingering.remove(key) } else { lingering.put_if_new(key, deadline) }
  }
}

// Returns the urgency of a key's combined demand, or none if nobody holds it.
fn urgency_of<H: Key + Ordered + Copy + Owned, K: Key + Copy + Owned, D: Copy + Owned, C: Owned>(
  demands: Demands<H, K, D>,
  key: K,
  combine: fn([D]) -> C,
  urgency: fn(C) -> Int,
) -> Int? {
  urgency(try demands.combined(key, combine))
}

// Puts each of these keys in the line at its present urgency, or drops it if it's unheld.
fn update_line<H: Key + Ordered + Copy + Owned, K: Key + Copy + Owned, D: Copy + Owned, C: Owned>(
  edit line: Line<K>,
  keys: [K],
  demands: Demands<H, K, D>,
  combine: fn([D]) -> C,
  urgency: fn(C) -> Int,
) {
  claim line.next_ticket() >= (old line).next_ticket()
  claim every key: K {
    if keys.has(key) {
      line.has(key) == demands.is_held(key)
    } else {
      line.place(key) == (old line).place(key)
    }
  }

  claim every key: K {
    if keys.has(key) and line.place(key) is some(place) {
      if urgency_of(demands, key, combine, urgency) returns some(present) {
        place.urgency == present
      }
    }
  }

  claim every key: K {
    if line.place(key) is some(place) { has_its_ticket(old line, key, place) }
  }

  for at, key in keys {
    invariant every other: K {
      if keys[..at].has(other) {
        line.has(other) == demands.is_held(other)
      } else {
        line.place(other) == (old line).place(other)
      }
    }

    invariant every other: K {
      if keys[..at].has(other) and line.place(other) is some(place) {
        if urgency_of(demands, other, combine, urgency) returns some(present) {
          place.urgency == present
        }
      }
    }

    invariant line.next_ticket() >= (old line).next_ticket()
    invariant every other: K {
      if line.place(other) is some(place) { has_its_ticket(old line, other, place) }
    }

    match urgency_of(demands, key, combine, urgency) {
      some(present) => line.put(key, present)
      none => line.remove(key)
    }
  }
}

// Stops the lingering keys whose time is up, and then as many more as it takes for the rest and
// those that are waiting to fit the room, earliest deadline first. Returns the stops.
fn end_lingers<K: Key + Copy + Owned, C: Copy + Owned>(
  edit lingering: Deadlines<K>,
  edit supplied: Map<K, C>,
  now: MonotonicTime,
  room: Room?,
  waiting_count: Size,
) -> Map<K, Notice<C>> {
  proved require every key: K {
    if lingering.get(key) is not none { supplied.has(key) }
  }

  claim every key: K {
    if result.has(key) {
      result[key] is :stop
        and lingering.get(key) is none
        and not supplied.has(key)
        and (old lingering).get(key) is some(deadline)
        and is_earliest(lingering, deadline)
        and (deadline <= now or has_none_free(room, supplied.size + waiting_count))
    } else {
      lingering.get(key) == (old lingering).get(key)
        and identical(supplied.get(key), (old supplied).get(key))
    }
  }

  claim supplied.size == (old supplied).size - result.size
  claim every key: K {
    if lingering.get(key) is some(deadline) {
      deadline > now and not is_exceeded(room, supplied.size + waiting_count)
    }
  }

  var stops = Map<K, Notice<C>>()
  loop {
    decreases lingering.size()
    invariant every other: K {
      if stops.has(other) {
        stops[other] is :stop
          and lingering.get(other) is none
          and not supplied.has(other)
          and (old lingering).get(other) is some(deadline)
          and is_earliest(lingering, deadline)
          and (deadline <= now or has_none_free(room, supplied.size + waiting_count))
      } else {
        lingering.get(other) == (old lingering).get(other)
          and identical(supplied.get(other), (old supplied).get(other))
      }
    }

    // While room is short, the earliest deadline counts as due, however far off it is.
    is_short = is_over(room, supplied.size + waiting_count)
    key = lingering.pop_due(if is_short { MonotonicTime.distant_future() } else { now }) else break
    supplied.swap_remove(key)
    stops[key] = :stop
  }

  stops
}

// Brings each of these running keys that's held up to its combined demand, and adds a notice for
// each that this changes.
inline fn change_running<H: Key + Ordered + Copy + Owned, K: Key + Copy + Owned, D: Copy + Owned, C: Comparable + Copy + Owned>(
  edit supplied: Map<K, C>,
  edit notices: Map<K, Notice<C>>,
  running: [K],
  demands: Demands<H, K, D>,
  combine: fn([D]) -> C,
) {
  proved require running.all_distinct(key => key) and has_stops_first(notices)
  proved require every key in running {
    if demands.is_held(key) { supplied.has(key) and not notices.has(key) }
  }

  claim has_stops_first(notices) and supplied.size == (old supplied).size
  claim every key: K {
    if running.has(key) and demands.is_held(key) {
      supplied.has(key) and leads_to(notices.get(key), (old supplied).get(key), supplied.get(key))
    } else {
      identical(notices.get(key), (old notices).get(key))
        and identical(supplied.get(key), (old supplied).get(key))
    }
  }

  claim every key: K {
    if running.has(key) {
      if demands.combined(key, combine) returns some(wanted) {
        is_same(supplied.get(key), some(wanted))
          and notices.has(key) != is_same((old supplied).get(key), some(wanted))
      }
    }
  }

  for at, key in running {
    invariant has_stops_first(notices) and supplied.size == (old supplied).size
    invariant every other: K {
      if running[..at].has(other) and demands.is_held(other) {
        supplied.has(other)
          and leads_to(notices.get(other), (old supplied).get(other), supplied.get(other))
      } else {
        identical(notices.get(other), (old notices).get(other))
          and identical(supplied.get(other), (old supplied).get(other))
      }
    }

    invariant every other: K {
      if running[..at].has(other) {
        if demands.combined(other, combine) returns some(wanted) {
          is_same(supplied.get(other), some(wanted))
            and notices.has(other) != is_same((old supplied).get(other), some(wanted))
        }
      }
    }

    wanted = demands.combined(key, combine) else continue
    edit current = supplied.get(key) else never

    // The second test is for a demand that holds a NaN, and so isn't equal to itself.
    if current == wanted or current.is_identical(wanted) { continue }
    notices[key] = :change(replace(edit current, wanted), wanted)
  }
}

// Starts keys for as long as there's room, and adds their notices. They come from the front of the
// line, or from `new` if the report has no use for the line. No other step starts a key.
fn start_keys<H: Key + Ordered + Copy + Owned, K: Key + Copy + Owned, D: Copy + Owned, C: Comparable + Copy + Owned>(
  edit line: Line<K>,
  take new: List<K>,
  edit supplied: Map<K, C>,
  edit notices: Map<K, Notice<C>>,
  room: Room?,
  demands: Demands<H, K, D>,
  combine: fn([D]) -> C,
) {
  proved require has_stops_first(notices) and new.all_distinct(key => key)
  proved require new.is_empty() or (room is none and line.size() == 0)
  proved require every key: K {
    if line.has(key) or new.has(key) {
      demands.is_held(key) and not supplied.has(key) and not notices.has(key)
    }
  }

  claim has_stops_first(notices)
  claim notices.size - (old notices).size == supplied.size - (old supplied).size
  claim line.size() == 0 or has_none_free(room, supplied.size)
  claim if has_none_free(room, (old supplied).size) {
    identical(line, old line)
  } else {
    not is_exceeded(room, supplied.size)
  }

  claim supplied.size + line.size() == (old supplied).size + (old line).size() + (old new).size
  claim every key: K {
    if line.has(key) {
      line.place(key) == (old line).place(key)
    } else if (old line).place(key) is some(place) {
      line.is_behind(place)
    }
  }

  claim every key: K {
    if (old new).has(key) or ((old line).has(key) and not line.has(key)) {
      notices.get(key) is some(:start(demand)) and identical(supplied.get(key), some(demand))
    } else {
      identical(notices.get(key), (old notices).get(key))
        and identical(supplied.get(key), (old supplied).get(key))
    }
  }

  claim every key: K {
    if (old new).has(key) or ((old line).has(key) and not line.has(key)) {
      if demands.combined(key, combine) returns some(wanted) {
        identical(supplied.get(key), some(wanted))
      }
    }
  }

  // A List pops from its end.
  new.reverse()
  while not is_full(room, supplied.size) {
    decreases line.size() + new.size
    invariant has_stops_first(notices)
    invariant new.all_distinct(key => key) and every other in new { (old new).has(other) }
    invariant new.size <= (old new).size and line.size() <= (old line).size()
    invariant if has_none_free(room, (old supplied).size) {
      identical(line, old line)
    } else {
      not is_exceeded(room, supplied.size)
    }

    invariant notices.size - (old notices).size == supplied.size - (old supplied).size
    invariant supplied.size + line.size() + new.size
      == (old supplied).size + (old line).size() + (old new).size
    invariant every other: K {
      if line.has(other) {
        line.place(other) == (old line).place(other)
      } else if (old line).place(other) is some(place) {
        line.is_behind(place)
      }
    }

    invariant every other: K {
      if ((old new).has(other) and not new.has(other))
          or ((old line).has(other) and not line.has(other)) {
        notices.get(other) is some(:start(demand)) and identical(supplied.get(other), some(demand))
      } else {
        identical(notices.get(other), (old notices).get(other))
          and identical(supplied.get(other), (old supplied).get(other))
      }
    }

    invariant every other: K {
      if ((old new).has(other) and not new.has(other))
          or ((old line).has(other) and not line.has(other)) {
        if demands.combined(other, combine) returns some(wanted) {
          identical(supplied.get(other), some(wanted))
        }
      }
    }

    key = new.pop() else line.pop_first() else break
    wanted = demands.combined(key, combine) else never
    supplied[key] = wanted
    notices[key] = :start(wanted)
  }
}

fn is_full(room: Room?, count: Int) -> Bool { room is some(most) and count >= most }
fn is_over(room: Room?, count: Int) -> Bool { room is some(most) and count > most }
