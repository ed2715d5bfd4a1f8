// The order in which a report takes its keys, which is what settles ties. These terms come into it:
//
// - A turn belongs to a demand, and says when it was declared (demands.stet). It only matters at a
//   report that finds its key neither running nor waiting.
// - A ticket belongs to a key in the line or among the deadlines, and says when the key joined
//   (queue.stet). A report gives out tickets in the order that's chosen here.
// - A rank is where a key stands there. That goes by its urgency or deadline, and then its ticket.

part of interest

// The touched keys, by what the last report left them doing.
data ReportKeys<K> {
  // In the order of `supplied`, which only reports alter. This settles ties between deadlines.
  running: List<K>,
  // In no particular order, since these have their tickets already.
  waiting: List<K>,
  // Neither running nor waiting, in order of their earliest turns. This settles ties in the line.
  new: List<K>,
}

// The Set's own order mustn't settle anything, since passing interest alters it.
inline fn sort_touched<H: Key + Ordered + Copy + Owned, K: Key + Copy + Owned, D: Copy + Owned, C>(
  take touched: Set<K>,
  supplied: Map<K, C>,
  line: Line<K>,
  demands: Demands<H, K, D>,
) -> ReportKeys<K> {
  proved require every key in touched { supplied.has(key) or line.has(key) or demands.is_held(key) }

  claim result.running.all_distinct(key => key) and result.new.all_distinct(key => key)
  claim every key: K {
    result.running.has(key) == ((old touched).has(key) and supplied.has(key))
  }

  claim every key: K {
    result.waiting.has(key) == ((old touched).has(key) and not supplied.has(key) and line.has(key))
  }

  claim every key: K {
    result.new.has(key) == ((old touched).has(key) and not supplied.has(key) and not line.has(key))
  }

  var positions = List<Int>(), waiting = List<K>(), turns = List<(Int, K)>()

  // At least this many are new. Growing to that by doubling would raise a report's peak memory.
  turns.reserve_exact(max(touched.size - supplied.size - line.size(), 0))
  for key in touched {
    invariant positions.all_distinct(position => position) and turns.all_distinct(pair => pair.1)
    invariant every position in positions {
      0 <= position < supplied.size
        and touched.has(supplied.key_at(position))
        and not _rest.has(supplied.key_at(position))
    }

    invariant every pair in turns {
      touched.has(pair.1) and not (_rest.has(pair.1) or supplied.has(pair.1) or line.has(pair.1))
    }

    invariant every other in touched {
      _rest.has(other) or match supplied.position(other) {
        some(position) => positions.has(position)
        none => line.has(other) or turns.any(pair => pair.1 == other)
      }
    }

    if supplied.position(key) is some(position) {
      positions.push(position)
    } else if line.has(key) {
      waiting.push(key)
    } else {
      turns.push((demands.first_turn(key), key))
    }
  }

  // Many reports have only one key, and even a sort with nothing to do slows those measurably.
  if positions.size > 1 { positions.sort_by_int(position => position) }
  if turns.size > 1 { turns.sort_by_int(pair => pair.0) }
  running = positions.map(position => copy supplied.key_at(position))
  new = turns.map(pair => pair.1)

  // Without these steps, the proof takes a long search, which each importer's would repeat.
  prove every at in 0..running.size { supplied.position(running[at]) == positions[at] }
  prove every key in touched {
    if supplied.position(key) is some(position) { positions.has(position) }
  }

  prove every key in touched {
    supplied.has(key) or line.has(key) or turns.any(pair => pair.1 == key)
  }

  ReportKeys { running, waiting, new }
}
