// A table of who wants which keys and how strongly. It combines the demands on each key, and
// reports only the net starts, changes and stops that a supplier needs to hear.

pub module

import ./deadlines { Deadlines }
import ./demands { Demands }
import ./line { Line, Place }
import ./sameness

part report_rules, report_steps, ties

// Lets the registry tell whether two demands are the very same. Most types meet this by themselves.
// A record that keeps a float, a Set or a Map in a private field has to say
// `T is interest.Comparable { may read }`.
pub trait Comparable = sameness.Comparable

// How long a key stays supplied after a report finds that nobody wants it.
pub type Linger = Duration where it >= 0s

// The most keys that may run at once, lingering ones included.
pub type Room = Int where it >= 1

// Stands in for Room in the type of a registry that can't have one.
pub data Unlimited {}

// A registry's type says whether it may have a room, so that code which is handed one that can't
// may rely on every held key's being supplied, and can prove it.
pub trait Limit { most_keys(self) -> Room? uses nothing }

pub Room is Limit {
  fn most_keys(self) -> Room? { self }
}

pub Unlimited is Limit {
  fn most_keys(self) -> Room? { none }
}

// What a supplier needs to hear about one key.
pub type Notice<C> = start(C) | change(before: C, after: C) | stop

// When the next report is due. `at` holds the earliest deadline of a lingering key, and `idle`
// means that nothing is due until a demand or the room changes.
pub type NextReport = at_once | at(MonotonicTime) | idle

// H names a holder, and K is a key. D is one holder's demand on a key, and C is what a key's
// demands combine into. R is Room if the supplier's room may be limited.
pub type Registry<H: Key + Ordered + Copy + Owned, K: Key + Copy + Owned, D: Comparable + Copy + Owned, C: Comparable + Copy + Owned, R: Limit + Plain = Unlimited> {
  pub readonly combine: fn([D]) -> C,
  pub readonly linger: Linger,
  pub readonly room: R?,
  pub readonly urgency: fn(C) -> Int,
  internal readonly demands: Demands<H, K, D>,
  // The keys that have been started and not stopped, each with the demand that was last reported.
  pub readonly supplied: Map<K, C>,
  // The supplied keys that had no holder at the last report, each with the time to stop it.
  lingering: Deadlines<K>,
  // The keys that were held at the last report, but found no room.
  internal readonly line: Line<K>,
  // The held, supplied or waiting keys whose demands have changed since the last report. The next
  // report needn't combine any others, unless it starts them. Its order means nothing (ties.stet).
  touched: Set<K>,
  // Whether the room has changed since the last report, even if it was then changed back.
  has_new_room: Bool,
}
  claim every key: K {
    if @lingering.get(key) is not none { @supplied.has(key) }
  }
  claim every key in @touched {
    @demands.is_held(key) or @supplied.has(key) or @line.has(key)
  }
  claim every key: K { not (@line.has(key) and @supplied.has(key)) }

  // Once a report has taken in the room, keys only wait if it's full. Nothing lingers while they
  // do, or while it's exceeded.
  claim @has_new_room or @line.size() == 0 or has_none_free(@room?.most_keys(), @supplied.size)
  claim if not @has_new_room and is_exceeded(@room?.most_keys(), @supplied.size + @line.size()) {
    every key: K { @lingering.get(key) is none }
  }

  // A registry that can't have a room never has a new one, so nothing ever waits there.
  claim if @has_new_room {
    any limit: R { limit.most_keys() is not none }
  }

  // A key that hasn't been touched is as the last report left it.
  claim every key: K {
    if not @touched.has(key) {
      if @demands.is_held(key) {
        (@supplied.has(key) or @line.has(key)) and @lingering.get(key) is none
      } else {
        @supplied.has(key) == (@lingering.get(key) is not none) and not @line.has(key)
      }
    }
  }
  claim every key: K {
    if not @touched.has(key) and @supplied.has(key) {
      if @demands.combined(key, @combine) returns some(wanted) {
        is_same(@supplied.get(key), some(wanted))
      }
    }
  }
  claim every key: K {
    if not @touched.has(key) and @line.place(key) is some(place) {
      if urgency_of(@demands, key, @combine, @urgency) returns some(urgency) {
        place.urgency == urgency
      }
    }
  }

  // Only a report changes what's supplied, when it's to stop, or what's waiting.
  claim every pub method except [report] {
    identical(@supplied, old @supplied)
      and identical(@lingering, old @lingering)
      and identical(@line, old @line)
  }
  claim every pub method except [set_room, lift_limit] { identical(@room, old @room) }

  // No argument can take the limit away. Only asking for that does.
  claim every pub method except [lift_limit] {
    if old @room is not none { @room is not none }
  }
  claim every pub method {
    identical(@combine, old @combine)
      and @linger == old @linger
      and identical(@urgency, old @urgency)
  }

// Makes a registry with no limit on its room.
//
// `combine` is given all the demands on one key, in order of holder. There's always at least one.
// `urgency` is given a key's combined demand, and the key with the greater answer gets room first.
pub fn Registry.new(
  take combine: fn([D]) -> C,
  linger: Linger = 0s,
  take urgency: fn(C) -> Int = equally_urgent,
) -> Registry<H, K, D, C, R> {
  claim result.supplied.is_empty()
    and result.linger == linger
    and identical(result.combine, old combine)
  claim result.room is none
    and identical(result.urgency, old urgency)
    and result.waiting_count() == 0
  claim every holder: H, key: K { result.demand(holder, key) is none }

  Registry {
    combine,
    linger,
    room: none,
    urgency,
    demands: Demands.new(),
    supplied: Map(),
    lingering: Deadlines.new(),
    line: Line.new(),
    touched: Set(),
    has_new_room: false,
  }
}

// Makes a registry as `new` does, but with a limit. A room is never optional, here or in
// `set_room`, since `Room.of(0)` is none and mustn't be taken for no limit.
pub fn Registry.with_room(
  take combine: fn([D]) -> C,
  room: R,
  linger: Linger = 0s,
  take urgency: fn(C) -> Int = equally_urgent,
) -> Registry<H, K, D, C, R> {
  claim result.supplied.is_empty()
    and result.linger == linger
    and identical(result.combine, old combine)
  claim identical(result.room, some(room))
    and identical(result.urgency, old urgency)
    and result.waiting_count() == 0
  claim every holder: H, key: K { result.demand(holder, key) is none }

  var registry = Registry<H, K, D, C, R>.new(combine, linger, urgency)
  registry.room = room
  registry
}

fn equally_urgent<C>(_demand: C) -> Int { 0 }

// Sets a holder's demand on a key, in place of any that it had there.
pub fn Registry.declare(edit self, holder: H, key: K, take demand: D) {
  claim is_exactly<D>(@demand(holder, key), some(old demand))
  claim @demands.differs_only_at(old @demands, holder, key)
  claim if (old self).demand(holder, key) is some(held) and held.is_identical(old demand) {
    identical(self, old self)
  }

  // An equal demand isn't enough, since `combine` may tell the two apart.
  if @demands.get(holder, key) is some(held) and held.is_identical(demand) { return }
  @demands.put(holder, key, demand)
  @touched.add(key)
}

// Removes a holder's demand on a key, if it has one.
pub fn Registry.withdraw(edit self, holder: H, key: K) {
  claim @demand(holder, key) is none
  claim @demands.differs_only_at(old @demands, holder, key)
  claim if (old self).demand(holder, key) is none { identical(self, old self) }

  if not @demands.remove(holder, key) { return }

  // A key that came and went unreported is forgotten at once, so that such keys can't pile up.
  if @demands.is_held(key) or @supplied.has(key) or @line.has(key) {
    @touched.add(key)
  } else {
    @touched.swap_remove(key)
  }
}

// Makes `demands` the holder's whole list, and withdraws it from every other key.
pub fn Registry.replace(edit self, holder: H, demands: Map<K, D>) {
  claim every key: K { is_exactly<D>(@demand(holder, key), demands.get(key)) }
  claim @demands.differs_only_for(old @demands, holder)

  held = @keys_of(holder)
  for at, key in held {
    invariant @demands.differs_only_for(old @demands, holder)
    invariant every other: K {
      @demand(holder, other) is none or demands.has(other) or held[at..].has(other)
    }

    if not demands.has(key) { @withdraw(holder, key) }
  }

  for key, demand in demands {
    invariant @demands.differs_only_for(old @demands, holder)
    invariant every other: K {
      _rest.has(other) or is_exactly<D>(@demand(holder, other), demands.get(other))
    }

    @declare(holder, key, demand)
  }
}

// Removes all of a holder's demands.
pub fn Registry.withdraw_all(edit self, holder: H) {
  claim every key: K { @demand(holder, key) is none }
  claim @demands.differs_only_for(old @demands, holder)

  @replace(holder, Map())
}

// Sets the room that the next report goes by. A held key is never stopped, so if more of those are
// running than fit, the supplier stays over its room until enough of them are let go.
pub fn Registry.set_room(edit self, room: R) {
  claim identical(@demands, old @demands)
  claim if room.most_keys() == (old @room)?.most_keys() {
    identical(self, old self)
  } else {
    identical(@room, some(room)) and @next_report_at() is :at_once
  }

  if room.most_keys() == @room?.most_keys() { return }
  @room = room
  @has_new_room = true
}

// Lets any number of keys run, from the next report on.
pub fn Registry.lift_limit(edit self) {
  claim identical(@demands, old @demands)
  claim if (old @room)?.most_keys() is none {
    identical(self, old self)
  } else {
    @room is none and @next_report_at() is :at_once
  }

  if @room?.most_keys() is none { return }
  @room = none
  @has_new_room = true
}

pub fn Registry.demand(self, holder: H, key: K) -> read D? { @demands.get(holder, key) }

// Returns the keys that a holder has a demand on, in no particular order.
pub fn Registry.keys_of(self, holder: H) -> List<K> { @demands.keys_of(holder) }

// Returns the holders that have a demand on a key, in ascending order.
pub fn Registry.holders_of(self, key: K) -> List<H> { @demands.holders_of(key) }

// Combines the demands that are on a key now, or returns none if nobody holds it.
pub fn Registry.combined(self, key: K) -> C? { @demands.combined(key, @combine) }

// Returns the time at which a lingering key is due to stop. It's as of the last report, so a holder
// who has come or gone since then doesn't show.
pub fn Registry.lingers_until(self, key: K) -> MonotonicTime? { @lingering.get(key) }

// Returns whether the last report found a key held, and had no room for it.
pub fn Registry.is_waiting(self, key: K) -> Bool { @line.has(key) }

// Returns how many keys the last report left waiting.
pub fn Registry.waiting_count(self) -> Int { @line.size() }

// Returns the keys that the last report left waiting, with the next to start first.
pub fn Registry.waiting(self) -> List<K> {
  claim result.size == @waiting_count()
  claim every key: K { result.has(key) == @is_waiting(key) }
  claim every at in 1..result.size {
    @line.place(result[at - 1]) is some(ahead)
      and @line.place(result[at]) is some(behind)
      and ahead.is_ahead_of(behind)
  }

  @line.keys()
}

// Returns when a report may next have something to do. If the room, or a demand on a held, supplied
// or waiting key, has changed since the last report, that's at once, whatever the deadlines.
pub fn Registry.next_report_at(self) -> NextReport {
  // Any time that it names is the deadline of a key that's running, and that nobody wants.
  claim if result is :at(time) {
    any key: K {
      @lingers_until(key) == time and @supplied.has(key) and not @demands.is_held(key)
    }
  }

  if @has_new_room or not @touched.is_empty() { return :at_once }
  if @lingering.earliest() is some(deadline) { :at(deadline) } else { :idle }
}

// Returns what the supplier needs to hear, with at most one notice for each key, and takes it as
// heard. Stops come first, so that a supplier with limited room frees it before it needs more.
//
// A key that this report is the first to find unwanted lingers until `now + linger`, unless a
// held key needs its room before then, or the room is lowered.
pub fn Registry.report(edit self, now: MonotonicTime) -> Map<K, Notice<C>> {
  spec before = Before { supplied: old @supplied, lingering: old @lingering, line: old @line }
  spec limit = (old @room)?.most_keys()

  // report_rules.stet spells out these rules.
  claim supply_follows_notices(result, before, @supplied) and has_stops_first(result)
  claim held_keys_run_or_wait(result, @demands, @supplied, @lingering, @line)
  claim unwanted_keys_linger(result, @demands, before, @supplied, @lingering, limit, now, @linger)
  claim only_held_keys_wait(result, @demands, @line, limit) and tickets_are_kept(before, @line)
  claim no_room_is_wasted(@demands, @supplied, @line, limit)
  claim no_surplus_is_added(@demands, before, @supplied, limit)
  claim @touched.is_empty() and identical(@demands, old @demands)
  claim every key: K {
    if not @is_waiting(key) and @combined(key) returns some(wanted) {
      is_supplied_at(key, wanted, result, before, @supplied)
    }
  }

  claim every key: K {
    if urgency_of(@demands, key, @combine, @urgency) returns some(urgency) {
      goes_by_urgency(key, urgency, result, before, @line)
    }
  }

  // A caller who waits for next_report_at misses nothing, and its loop doesn't spin.
  spec was_due = old is_due(@next_report_at(), now)
  claim was_due or (result.is_empty() and no_key_moved(before, @lingering, @line))
  claim not is_due(@next_report_at(), now)

  // Even an empty Set is replaced, since it keeps the memory of keys that came and went.
  touched = replace(edit @touched, Set())
  if touched.is_empty() and not @has_new_room and not @lingering.has_due(now) { return Map() }

  var keys = sort_touched(touched, @supplied, @line, @demands)
  room = @room?.most_keys()
  @has_new_room = false

  // Lingers are canceled before any key is stopped, so that a key that's held again survives.
  update_lingers(edit @lingering, keys.running, @demands, now + @linger)

  // New keys join the line, so that they can't pass those that wait. With no limit and no line left
  // from one, they're spared that, and the urgency function isn't called.
  if room is not none or @line.size() > 0 {
    update_line(edit @line, keys.waiting, @demands, @combine, @urgency)
    update_line(edit @line, keys.new, @demands, @combine, @urgency)
    keys.new = []
  }

  var notices = end_lingers(edit @lingering, edit @supplied, now, room, @line.size())
  change_running(edit @supplied, edit notices, keys.running, @demands, @combine)
  start_keys(edit @line, take keys.new, edit @supplied, edit notices, room, @demands, @combine)
  notices
}

// Whether a caller who follows `next` would report at `now`.
pub spec fn is_due(next: NextReport, now: MonotonicTime) -> Bool {
  match next {
    :at_once => true
    :at(deadline) => deadline <= now
    :idle => false
  }
}

// Whether no function could tell two values apart. `identical` alone would ask too much, since it
// also compares a Set's hash table. proved.stet shows that the two tests otherwise agree.
pub spec fn is_exactly<T: Comparable>(a: T?, b: T?) -> Bool {
  identical(a, b) or (a is some(x) and b is some(y) and x.is_identical(y))
}

// Like `==`, but also true of a NaN and itself.
pub spec fn is_same<T: Comparable>(a: T?, b: T?) -> Bool { a == b or is_exactly(a, b) }

// Whether a notice, or the lack of one, is what takes a key's supply from `before` to `after`.
pub spec fn leads_to<C: Comparable + Copy + Owned>(
  notice: Notice<C>?,
  before: C?,
  after: C?,
) -> Bool {
  match notice {
    none => identical(after, before)
    some(:start(demand)) => before is none and identical(after, some(demand))
    some(:change(from, to)) =>
      identical(before, some(from)) and identical(after, some(to)) and not is_same(from, to)
    some(:stop) => before is not none and after is none
  }
}

// Whether a loop over the notices meets every stop before any start or change.
pub spec fn has_stops_first<K: Key + Copy, C: Copy>(notices: Map<K, Notice<C>>) -> Bool {
  entries = notices.entry_list()
  every later in 0..entries.size {
    every earlier in 0..later {
      if entries[later].value is :stop { entries[earlier].value is :stop }
    }
  }
}
