// The steps of a report, in the order that it takes them. The registry's claims don't hold between
// steps, so each is given just the fields that it needs.

part of interest

// Lists the touched keys in the order that settles the report's ties, in the line and between
// deadlines. The Set's own order won't do, since passing interest alters it.
fn in_turn<H: Key + Ordered + Copy + Owned, K: Key + Copy + Owned, D: Copy + Owned, C>(
  touched: Set<K>,
  supplied: Map<K, C>,
  line: Line<K>,
  demands: Demands<H, K, D>,
) -> List<K> {
  claim result.size == touched.size and result.all_distinct(key => key)
  claim every key: K { result.has(key) == touched.has(key) }

  var turns = touched.map(key => (turn_of(key, supplied, line, demands), copy key))
  turns.sort_by_int(turn => turn.0)
  turns.map(turn => turn.1)
}

// Running keys come first, as they're ordered in `supplied`, which only reports alter. New keys go
// by their earliest demands. A waiting key has its ticket already, so its turn doesn't matter.
fn turn_of<H: Key + Ordered + Copy + Owned, K: Key + Copy + Owned, D: Copy + Owned, C>(
  key: K,
  supplied: Map<K, C>,
  line: Line<K>,
  demands: Demands<H, K, D>,
) -> Int {
  if supplied.position(key) is some(at) { return at - supplied.size }
  if line.has(key) { 0 } else { demands.first_turn(key) }
}

// Cancels the linger of each touched key that's held, and begins one for each that's running
// unheld.
fn update_lingers<H: Key + Ordered + Copy + Owned, K: Key + Copy + Owned, D: Copy + Owned>(
  edit lingering: Deadlines<K>,
  touched: [K],
  demands: Demands<H, K, D>,
  line: Line<K>,
  deadline: MonotonicTime,
) {
  claim every key: K {
    lingering.get(key)
      == if not touched.has(key) or line.has(key) {
        (old lingering).get(key)
      } else if demands.is_held(key) {
        none
      } else {
        some((old lingering).get(key) else deadline)
      }
  }

  for key in touched {
    if line.has(key) { continue }
    if demands.is_held(key) { lingering.remove(key) } else { lingering.put_if_new(key, deadline) }
  }
}

// Returns the urgency of a key's combined demand, or none if nobody holds it.
fn urgency_of<H: Key + Ordered + Copy + Owned, K: Key + Copy + Owned, D: Copy + Owned, C: Owned>(
  demands: Demands<H, K, D>,
  key: K,
  combine: fn([D]) -> C,
  urgency: fn(C) -> Int,
) -> Int? {
  urgency(try demands.combined(key, combine))
}

// Puts each touched key that isn't running in the line at its present urgency, or drops it if it's
// unheld.
fn update_line<H: Key + Ordered + Copy + Owned, K: Key + Copy + Owned, D: Copy + Owned, C: Owned>(
  edit line: Line<K>,
  touched: [K],
  demands: Demands<H, K, D>,
  supplied: Map<K, C>,
  combine: fn([D]) -> C,
  urgency: fn(C) -> Int,
) {
  claim if touched.is_empty() { identical(line, old line) }
  claim every key: K {
    if touched.has(key) and not supplied.has(key) {
      line.has(key) == demands.is_held(key)
    } else {
      line.place(key) == (old line).place(key)
    }
  }

  claim every key: K {
    if touched.has(key) and not supplied.has(key) and line.place(key) is some(place) {
      if urgency_of(demands, key, combine, urgency) returns some(present) {
        place.urgency == present
      }
    }
  }

  claim every key: K {
    if line.place(key) is some(place) { has_its_ticket(old line, key, place) }
  }

  for at, key in touched {
    invariant every other: K {
      if touched[..at].has(other) and not supplied.has(other) {
        line.has(other) == demands.is_held(other)
      } else {
        line.place(other) == (old line).place(other)
      }
    }

    invariant every other: K {
      if touched[..at].has(other) and not supplied.has(other) and line.place(other) is some(place) {
        if urgency_of(demands, other, combine, urgency) returns some(present) {
          place.urgency == present
        }
      }
    }

    invariant if touched.is_empty() { identical(line, old line) }
    invariant line.next_ticket() >= (old line).next_ticket()
    invariant every other: K {
      if line.place(other) is some(place) { has_its_ticket(old line, other, place) }
    }

    if supplied.has(key) { continue }
    match urgency_of(demands, key, combine, urgency) {
      some(present) => line.put(key, present)
      none => line.remove(key)
    }
  }
}

// Stops the lingering keys whose time is up, and then as many more as it takes for the rest and
// those that are waiting to fit the room, earliest deadline first. Returns the stops.
fn end_lingers<K: Key + Copy + Owned, C: Copy + Owned>(
  edit lingering: Deadlines<K>,
  edit supplied: Map<K, C>,
  now: MonotonicTime,
  room: Room?,
  waiting: Size,
) -> Map<K, Notice<C>> {
  proved require every key: K {
    if lingering.get(key) is not none { supplied.has(key) }
  }

  claim every key: K {
    if result.has(key) {
      result[key] is :stop
        and lingering.get(key) is none
        and not supplied.has(key)
        and (old lingering).get(key) is some(deadline)
        and is_earliest(lingering, deadline)
        and (deadline <= now or (room is some(most) and supplied.size + waiting >= most))
    } else {
      lingering.get(key) == (old lingering).get(key)
        and identical(supplied.get(key), (old supplied).get(key))
    }
  }

  claim supplied.size == (old supplied).size - result.size
  claim every key: K {
    if lingering.get(key) is some(deadline) {
      deadline > now and not (room is some(most) and supplied.size + waiting > most)
    }
  }

  var stops = Map<K, Notice<C>>()
  loop {
    decreases lingering.size()
    invariant every other: K {
      if stops.has(other) {
        stops[other] is :stop
          and lingering.get(other) is none
          and not supplied.has(other)
          and (old lingering).get(other) is some(deadline)
          and is_earliest(lingering, deadline)
          and (deadline <= now or (room is some(most) and supplied.size + waiting >= most))
      } else {
        lingering.get(other) == (old lingering).get(other)
          and identical(supplied.get(other), (old supplied).get(other))
      }
    }

    // While room is short, the earliest deadline counts as due, however far off it is.
    is_short = room is some(most) and supplied.size + waiting > most
    key = lingering.pop_due(if is_short { MonotonicTime.distant_future() } else { now }) else break
    supplied.swap_remove(key)
    stops[key] = :stop
  }

  stops
}

// Supplies each touched key that's held and isn't in the line, and adds the notices that this
// takes.
fn supply_touched<H: Key + Ordered + Copy + Owned, K: Key + Copy + Owned, D: Copy + Owned, C: Comparable + Copy + Owned>(
  edit supplied: Map<K, C>,
  edit notices: Map<K, Notice<C>>,
  touched: [K],
  demands: Demands<H, K, D>,
  line: Line<K>,
  combine: fn([D]) -> C,
) {
  proved require touched.all_distinct(key => key) and has_stops_first(notices)
  proved require every key: K { not (notices.has(key) and demands.is_held(key)) }

  claim has_stops_first(notices)
  claim every key: K {
    if touched.has(key) and demands.is_held(key) and not line.has(key) {
      supplied.has(key) and leads_to(notices.get(key), (old supplied).get(key), supplied.get(key))
    } else {
      identical(notices.get(key), (old notices).get(key))
        and identical(supplied.get(key), (old supplied).get(key))
    }
  }

  claim every key: K {
    if touched.has(key) and not line.has(key) {
      if demands.combined(key, combine) returns some(wanted) {
        is_same(supplied.get(key), some(wanted))
          and notices.has(key) != is_same((old supplied).get(key), some(wanted))
      }
    }
  }

  spec starts_nothing = every key in touched {
    line.has(key) or (old supplied).has(key) or not demands.is_held(key)
  }

  claim if starts_nothing { supplied.size == (old supplied).size }
  claim if touched.is_empty() { notices.size == (old notices).size }

  for at, key in touched {
    invariant has_stops_first(notices)
    invariant if touched.is_empty() { notices.size == (old notices).size }
    invariant if starts_nothing { supplied.size == (old supplied).size }
    invariant every other: K {
      if touched[..at].has(other) and demands.is_held(other) and not line.has(other) {
        supplied.has(other)
          and leads_to(notices.get(other), (old supplied).get(other), supplied.get(other))
      } else {
        identical(notices.get(other), (old notices).get(other))
          and identical(supplied.get(other), (old supplied).get(other))
      }
    }

    invariant every other: K {
      if touched[..at].has(other) and not line.has(other) {
        if demands.combined(other, combine) returns some(wanted) {
          is_same(supplied.get(other), some(wanted))
            and notices.has(other) != is_same((old supplied).get(other), some(wanted))
        }
      }
    }

    if line.has(key) { continue }
    wanted = demands.combined(key, combine) else continue
    if supply(edit supplied, key, wanted) is some(notice) { notices[key] = notice }
  }
}

// Starts keys from the front of the line for as long as there's room, and adds their notices.
fn start_waiting<H: Key + Ordered + Copy + Owned, K: Key + Copy + Owned, D: Copy + Owned, C: Comparable + Copy + Owned>(
  edit line: Line<K>,
  edit supplied: Map<K, C>,
  edit notices: Map<K, Notice<C>>,
  room: Room?,
  demands: Demands<H, K, D>,
  combine: fn([D]) -> C,
) {
  proved require has_stops_first(notices)
  proved require every key: K {
    if line.has(key) {
      demands.is_held(key) and not supplied.has(key) and not notices.has(key)
    }
  }

  claim has_stops_first(notices)
  claim notices.size - (old notices).size == supplied.size - (old supplied).size
  claim line.size() == 0 or has_none_free(room, supplied.size)
  claim if has_none_free(room, (old supplied).size) {
    identical(line, old line)
  } else {
    not is_exceeded(room, supplied.size)
  }

  claim supplied.size + line.size() == (old supplied).size + (old line).size()
  claim every key: K {
    if (old line).place(key) is some(place) and not line.has(key) {
      notices.get(key) is some(:start(demand))
        and identical(supplied.get(key), some(demand))
        and line.is_behind(place)
    } else {
      line.place(key) == (old line).place(key)
        and identical(notices.get(key), (old notices).get(key))
        and identical(supplied.get(key), (old supplied).get(key))
    }
  }

  claim every key: K {
    if (old line).has(key) and not line.has(key) {
      if demands.combined(key, combine) returns some(wanted) {
        identical(supplied.get(key), some(wanted))
      }
    }
  }

  while not is_full(room, supplied.size) {
    decreases line.size()
    invariant has_stops_first(notices)
    invariant if has_none_free(room, (old supplied).size) {
      identical(line, old line)
    } else {
      not is_exceeded(room, supplied.size)
    }

    invariant notices.size - (old notices).size == supplied.size - (old supplied).size
    invariant supplied.size + line.size() == (old supplied).size + (old line).size()
    invariant every other: K {
      if (old line).place(other) is some(place) and not line.has(other) {
        notices.get(other) is some(:start(demand))
          and identical(supplied.get(other), some(demand))
          and line.is_behind(place)
      } else {
        line.place(other) == (old line).place(other)
          and identical(notices.get(other), (old notices).get(other))
          and identical(supplied.get(other), (old supplied).get(other))
      }
    }

    invariant every other: K {
      if (old line).has(other) and not line.has(other) {
        if demands.combined(other, combine) returns some(wanted) {
          identical(supplied.get(other), some(wanted))
        }
      }
    }

    key = line.pop_first() else break
    wanted = demands.combined(key, combine) else never
    supplied[key] = wanted
    notices[key] = :start(wanted)
  }
}

fn is_full(room: Room?, running: Size) -> Bool { room is some(most) and running >= most }

// Records that a key is supplied as it's wanted, and returns the notice that this takes, if any.
fn supply<K: Key + Copy + Owned, C: Comparable + Copy + Owned>(
  edit supplied: Map<K, C>,
  key: K,
  take wanted: C,
) -> Notice<C>? {
  // The second test is for a demand that holds a NaN, and so isn't equal to itself.
  if supplied.get(key) is some(current) and (current == wanted or current.is_identical(wanted)) {
    return none
  }

  match supplied.put(key, wanted) {
    some(before) => :change(before, wanted)
    none => :start(wanted)
  }
}
