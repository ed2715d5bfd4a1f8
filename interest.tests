import sorted { SortedSet }
import ./test/rates { at, fastest }

fn listed(rates: [Int]) -> List<Int> { copy rates }

fn sensors(linger: Linger = 0s) -> Registry<Text, Text, Int, Int> { Registry.new(fastest, linger) }

test "a key's combined demand follows its holders" {
  var registry = sensors()
  expect registry.combined("wind") is none
  registry.declare("ann", "wind", 5)
  registry.declare("bob", "wind", 9)
  expect registry.combined("wind") == 9
  registry.withdraw("bob", "wind")
  expect registry.combined("wind") == 5
  registry.withdraw("ann", "wind")
  expect registry.combined("wind") is none
}

test "a second demand on a key takes the place of the holder's first" {
  var registry = sensors()
  registry.declare("ann", "wind", 9)
  registry.declare("ann", "wind", 2)
  expect registry.demand("ann", "wind") == 2 and registry.combined("wind") == 2
  expect registry.keys_of("ann") == ["wind"]
}

test "withdrawing what isn't held does nothing" {
  var registry = sensors()
  registry.declare("ann", "wind", 5)
  registry.withdraw("bob", "wind")
  registry.withdraw("ann", "rain")
  expect registry.combined("wind") == 5 and registry.keys_of("bob").is_empty()
}

test "demands are combined in order of holder, whoever came first" {
  var registry = Registry<Text, Text, Int, List<Int>>.new(listed)
  registry.declare("cat", "wind", 1)
  registry.declare("ann", "wind", 2)
  registry.declare("bob", "wind", 3)
  expect registry.combined("wind") == [2, 3, 1]
  expect registry.holders_of("wind") == ["ann", "bob", "cat"]
  expect registry.holders_of("rain").is_empty()
}

test "a key is started, changed and stopped, and each is reported once" {
  var registry = sensors()
  registry.declare("ann", "wind", 5)
  expect registry.report(at(0s)).into_list() == [("wind", :start(5))]
  expect registry.report(at(0s)).is_empty()
  registry.declare("bob", "wind", 9)
  expect registry.report(at(0s)).into_list() == [("wind", :change(5, 9))]
  expect registry.supplied.get("wind") == 9
  registry.withdraw("ann", "wind")
  registry.withdraw("bob", "wind")
  expect registry.report(at(0s)).into_list() == [("wind", :stop)]
  expect registry.report(at(0s)).is_empty() and registry.supplied.is_empty()
}

test "a holder who doesn't alter the combined demand isn't reported" {
  var registry = sensors()
  registry.declare("ann", "wind", 9)
  _ = registry.report(at(0s))
  registry.declare("bob", "wind", 5)
  expect registry.report(at(0s)).is_empty()
}

test "interest that comes and goes between two reports produces nothing" {
  var registry = sensors()
  registry.declare("ann", "wind", 5)
  _ = registry.report(at(0s))
  for key in ["wind", "rain"] {
    registry.declare("bob", key, 9)
    registry.withdraw("bob", key)
  }

  expect not registry.touched.has("rain")
  expect registry.report(at(0s)).is_empty()
}

test "a holder who leaves and comes back produces nothing, even if order matters" {
  var registry = Registry<Text, Text, Int, List<Int>>.new(listed)
  registry.declare("ann", "wind", 1)
  registry.declare("bob", "wind", 2)
  _ = registry.report(at(0s))
  registry.withdraw("ann", "wind")
  registry.declare("ann", "wind", 1)
  expect registry.report(at(0s)).is_empty()
}

test "a key that passes from one holder to another isn't restarted" {
  var registry = sensors()
  registry.declare("ann", "wind", 5)
  _ = registry.report(at(0s))
  registry.withdraw("ann", "wind")
  registry.declare("bob", "wind", 5)
  expect registry.report(at(0s)).is_empty()
}

test "stops come first" {
  var registry = sensors()
  registry.declare("ann", "wind", 5)
  _ = registry.report(at(0s))
  registry.declare("ann", "rain", 1)
  registry.withdraw("ann", "wind")
  expect registry.report(at(0s)).into_list() == [("wind", :stop), ("rain", :start(1))]
}

test "replacing a list reports only how it differs" {
  var registry = sensors()
  registry.replace("ann", Map.of_pairs([("wind", 5), ("rain", 1), ("heat", 2)]))
  _ = registry.report(at(0s))
  registry.replace("ann", Map.of_pairs([("rain", 1), ("heat", 3), ("fog", 4)]))
  expect registry.keys_of("ann").sorted() == ["fog", "heat", "rain"]
  expect registry.report(at(0s)).into_list()
    == [("wind", :stop), ("heat", :change(2, 3)), ("fog", :start(4))]
}

test "replacing a list with the same one leaves nothing to combine" {
  var registry = sensors()
  registry.replace("ann", Map.of_pairs([("wind", 5), ("rain", 1)]))
  _ = registry.report(at(0s))
  registry.replace("ann", Map.of_pairs([("rain", 1), ("wind", 5)]))
  expect registry.touched.is_empty()
}

test "a holder who withdraws everything leaves the others as they were" {
  var registry = sensors()
  registry.replace("ann", Map.of_pairs([("wind", 9), ("rain", 1)]))
  registry.declare("bob", "wind", 5)
  _ = registry.report(at(0s))
  registry.withdraw_all("ann")
  expect registry.keys_of("ann").is_empty() and registry.demand("bob", "wind") == 5
  expect registry.report(at(0s)).into_list() == [("rain", :stop), ("wind", :change(9, 5))]
}

test "a key keeps the demands of the few holders who stay when a crowd leaves" {
  var registry = Registry<Int, Text, Int, Int>.new(fastest, linger: 30s)
  for holder in 0..1000 { registry.declare(holder, "wind", holder + 1) }
  expect registry.report(at(0s)).into_list() == [("wind", :start(1000))]
  for holder in 0..1000 {
    if holder is not (10 | 500 | 990) { registry.withdraw(holder, "wind") }
  }

  expect registry.report(at(1s)).into_list() == [("wind", :change(1000, 991))]
  expect registry.holders_of("wind") == [10, 500, 990]
}

// Returns a registry in which "wind" was supplied at 5, and was found unwanted at 10s.
fn lingering_wind(linger: Linger = 30s) -> Registry<Text, Text, Int, Int> {
  var registry = sensors(linger)
  registry.declare("ann", "wind", 5)
  _ = registry.report(at(0s))
  registry.withdraw("ann", "wind")
  _ = registry.report(at(10s))
  registry
}

test "an unwanted key is stopped when its time is up, and no sooner" {
  var registry = lingering_wind()
  expect registry.lingers_until("wind") == at(40s) and registry.next_report_at() == :at(at(40s))
  expect registry.report(at(40s - 1us)).is_empty()
  expect registry.supplied.get("wind") == 5 and registry.combined("wind") is none
  expect registry.report(at(40s)).into_list() == [("wind", :stop)]
  expect registry.lingers_until("wind") is none and registry.next_report_at() is :idle
}

test "a lingering key that's wanted again isn't restarted, even if its time is up" {
  var registry = lingering_wind()
  registry.declare("bob", "wind", 5)
  expect registry.report(at(each(20s, 40s, 99s))).is_empty()
  expect registry.next_report_at() is :idle and registry.report(at(1h)).is_empty()
}

test "a lingering key that's wanted differently is changed" {
  var registry = lingering_wind()
  registry.declare("bob", "wind", 7)
  expect registry.report(at(20s)).into_list() == [("wind", :change(5, 7))]
}

test "a key that's dropped a second time lingers afresh" {
  var registry = lingering_wind()
  registry.declare("bob", "wind", 5)
  _ = registry.report(at(20s))
  registry.withdraw("bob", "wind")
  expect registry.report(at(30s)).is_empty() and registry.report(at(59s)).is_empty()
  expect registry.report(at(60s)).into_list() == [("wind", :stop)]
}

test "interest that comes and goes doesn't put off a stop" {
  var registry = lingering_wind()
  registry.declare("bob", "wind", 9)
  registry.withdraw("bob", "wind")
  expect registry.report(at(39s)).is_empty()
  expect registry.report(at(40s)).into_list() == [("wind", :stop)]
}

test "a report is due at once when a demand has changed" {
  var registry = lingering_wind()
  registry.declare("ann", "rain", 1)
  expect registry.next_report_at() is :at_once
}

test "the next report goes from idle to at once, and to a time once a key lingers" {
  var registry = sensors(30s)
  expect registry.next_report_at() is :idle
  registry.declare("page", "wind", 10)
  expect registry.next_report_at() is :at_once
  expect registry.report(at(0s)).into_list() == [("wind", :start(10))]
  expect registry.next_report_at() is :idle
  registry.withdraw("page", "wind")
  expect registry.next_report_at() is :at_once
  expect registry.report(at(100s)).is_empty() and registry.next_report_at() == :at(at(130s))
  expect registry.report(at(130s)).into_list() == [("wind", :stop)]
  expect registry.next_report_at() is :idle
}

test "at once wins over a deadline, but not for edits that come to nothing" {
  var registry = sensors(30s)
  registry.declare("page", "wind", 10)
  _ = registry.report(at(0s))
  registry.withdraw("page", "wind")
  _ = registry.report(at(100s))
  registry.declare("logger", "rain", 1)
  expect registry.next_report_at() is :at_once
  expect registry.report(at(110s)).into_list() == [("rain", :start(1))]
  expect registry.next_report_at() == :at(at(130s))

  registry.declare("logger", "rain", 1)
  registry.withdraw("logger", "snow")
  registry.declare("tooltip", "air", 5)
  registry.withdraw("tooltip", "air")
  expect registry.next_report_at() == :at(at(130s))
}

test "a deadline in the distant future is a time, and not idle" {
  var registry = sensors(30s)
  end = MonotonicTime.distant_future()
  registry.declare("page", "wind", 10)
  _ = registry.report(at(0s))
  registry.withdraw("page", "wind")
  expect registry.report(end - 1s).is_empty() and registry.next_report_at() == :at(end)
  expect registry.report(end).into_list() == [("wind", :stop)]
  expect registry.next_report_at() is :idle
}

test "a page that keeps coming back within the linger is started once" {
  var registry = sensors(30s), heard = List<(Text, Notice<Int>)>()
  for step in 0..300 {
    now = at(step * 2s)
    if step % 2 == 0 {
      registry.declare("page", "wind", 10)
    } else {
      registry.withdraw("page", "wind")
    }

    next = registry.next_report_at()
    if next is :at_once or (next is :at(deadline) and deadline <= now) {
      heard.append(registry.report(now).into_list())
    }
  }

  expect heard == [("wind", :start(10))]
  expect registry.next_report_at() == :at(at(628s))
  expect registry.report(at(628s)).into_list() == [("wind", :stop)]
}

test "each key keeps its own deadline if time goes backward" {
  var registry = lingering_wind()
  registry.declare("ann", "rain", 1)
  _ = registry.report(at(2s))
  registry.withdraw("ann", "rain")
  expect registry.report(at(1s)).is_empty() and registry.next_report_at() == :at(at(31s))
  expect registry.report(at(31s)).into_list() == [("rain", :stop)]
  expect registry.report(at(40s)).into_list() == [("wind", :stop)]
}

test "a report in the distant future stops every unwanted key, however long the linger" {
  var registry = lingering_wind(each(30s, Duration.from_seconds(Int.max_value())))
  registry.replace("ann", Map.of_pairs([("rain", 1), ("heat", 2)]))
  _ = registry.report(at(20s))
  registry.withdraw("ann", "rain")
  expect registry.report(MonotonicTime.distant_future())
    == Map.of_pairs([("wind", :stop), ("rain", :stop)])
  expect registry.supplied.keys() == ["heat"]
}

fn total(rates: [F64]) -> F64 { rates.sum() }

test "passing interest leaves no rounding error in a sum of floats" {
  var registry = Registry<Int, Text, F64, F64>.new(total)
  for holder, rate in [0.1, 0.2, 0.3] { registry.declare(holder, "wind", rate) }
  _ = registry.report(at(0s))
  registry.declare(9, "wind", 1e20)
  registry.withdraw(0, "wind")
  registry.withdraw(9, "wind")
  registry.declare(0, "wind", 0.1)
  expect registry.report(at(1s)).is_empty()
}

const nan = 0.0 / 0.0

test "passing interest produces nothing when the combined demand is a NaN" {
  var registry = Registry<Int, Text, F64, F64>.new(total)
  registry.declare(0, "wind", nan)
  expect registry.report(at(0s))["wind"] is :start(_)
  expect registry.report(at(1s)).is_empty()
  registry.declare(1, "wind", 1.0)
  registry.withdraw(1, "wind")
  expect registry.report(at(2s)).is_empty()
  registry.withdraw(0, "wind")
  registry.declare(0, "wind", nan)
  expect registry.report(at(3s)).is_empty()
  registry.declare(0, "wind", nan)
  expect registry.next_report_at() is :idle
}

fn total_and_count(rates: [F64]) -> (F64, Int) { (rates.sum(), rates.size) }

test "a change beside a NaN is still reported" {
  var registry = Registry<Int, Text, F64, (F64, Int)>.new(total_and_count)
  registry.declare(0, "wind", nan)
  _ = registry.report(at(0s))
  registry.declare(1, "wind", 1.0)
  expect registry.report(at(1s))["wind"] is :change((_, 1), (_, 2))
}

fn period(rates: [F64]) -> F64 { 1.0 / rates[0] }

test "a demand of -0.0 takes the place of 0.0" {
  var registry = Registry<Int, Text, F64, F64>.new(period)
  registry.declare(0, "wind", 0.0)
  _ = registry.report(at(0s))
  registry.declare(0, "wind", -0.0)
  expect registry.combined("wind") == -F64.infinity()
  expect registry.report(at(1s)).into_list() == [("wind", :change(F64.infinity(), -F64.infinity()))]
}

fn joined(fields: [Set<Text>]) -> Text { fields[0].keys().join(",") }

test "a Set takes the place of an equal one in another order" {
  var registry = Registry<Int, Text, Set<Text>, Text>.new(joined)
  registry.declare(0, "wind", Set.of(["a", "b"]))
  _ = registry.report(at(0s))
  reordered = Set<Text>.of(["b", "a"])
  if each(true, false) {
    registry.declare(0, "wind", reordered)
  } else {
    registry.replace(0, Map.of_pairs([("wind", reordered)]))
  }

  expect registry.report(at(1s)).into_list() == [("wind", :change("a,b", "b,a"))]
}

fn first_wins<D: Copy + Owned>(demands: [D]) -> D { demands[0] }

test "a combined demand that's equal to the supplied one isn't a change" {
  var registry = Registry<Int, Text, Set<Text>, Set<Text>>.new(first_wins)
  registry.declare(1, "wind", Set.of(["a", "b"]))
  _ = registry.report(at(0s))
  registry.declare(0, "wind", Set.of(["b", "a"]))
  expect registry.report(at(1s)).is_empty()
}

test "when 0.0 becomes -0.0, a report is due but the supplier keeps what it heard" {
  var registry = Registry<Int, Text, F64, F64>.new(first_wins, linger: 30s)
  registry.declare(0, "a", 0.0)
  expect registry.report(at(0s)).into_list() == [("a", :start(0.0))]
  registry.declare(0, "a", -0.0)
  expect registry.next_report_at() is :at_once
  expect registry.report(at(1s)).is_empty()
  expect registry.combined("a")?.bits() == (-0.0).bits() and registry.supplied["a"].bits() == 0
}

fn all_fields(demands: [SortedSet<Text>]) -> SortedSet<Text> {
  SortedSet.of(demands.flat_map(fields => fields.keys()))
}

test "a demand can be a SortedSet of fields" {
  var registry = Registry<Int, Text, SortedSet<Text>, SortedSet<Text>>.new(all_fields)
  registry.declare(0, "wind", SortedSet.of(["speed", "gust"]))
  _ = registry.report(at(0s))
  registry.declare(0, "wind", SortedSet.of(["gust", "speed"]))
  expect registry.next_report_at() is :idle
  registry.declare(1, "wind", SortedSet.of(["angle"]))
  expect registry.report(at(1s))["wind"] is :change(_, fields)
    and fields.keys() == ["angle", "gust", "speed"]
}
