import sorted { SortedMap, SortedSet }

const nan = 0.0 / 0.0

// Expects each value to be identical to itself, and to none of the others.
fn expect_distinct<T: Comparable>(values: [T]) {
  for i, ours in values {
    for j, theirs in values { expect ours.is_identical(theirs) == (i == j) }
  }
}

// The same, for values that differ only in one float.
fn expect_float_is_seen<T: Comparable + Owned>(around: fn(F64) -> T) {
  expect_distinct([0.0, -0.0, 1.0, nan].map(around))
}

test "the two zeros differ, and all NaNs are the same" {
  expect_float_is_seen(rate => rate)
  expect_float_is_seen(rate => F32(rate))
  expect nan.is_identical(-nan)
}

fn deque_of(rates: [F64]) -> Deque<F64> {
  var deque = Deque<F64>()
  for rate in rates { deque.push_back(rate) }
  deque
}

test "a sequence's size, order and items all count" {
  lists: List<List<F64>> = [[], [0.0], [-0.0], [nan], [nan, 0.0], [nan, -0.0], [0.0, nan]]
  expect_distinct(lists)
  expect_distinct(lists.map(list => deque_of(list)))
  expect_float_is_seen(rate => [rate, 1.0])
  expect_float_is_seen(rate => [1.0, rate])
}

test "a Set's or a Map's order counts" {
  lists: List<List<Int>> = [[], [1], [2], [1, 2], [2, 1], [1, 3]]
  expect_distinct(lists.map(list => Set.of(list)))
  expect_distinct(lists.map(list => Map.of(list, key => (key, nan))))
  expect_float_is_seen(rate => Map.of_pairs([(1, 1.0), (2, rate)]))
}

fn sorted_map_of<V: Copy + Owned>(pairs: [(Int, V)]) -> SortedMap<Int, V> {
  var map = SortedMap<Int, V>.new()
  for (key, value) in pairs { _ = map.put(key, value) }
  map
}

type Small = Int where 0 <= it <= 2

test "each collection that has == is the same exactly when it lists the same items" (
  ours: List<Small>,
  theirs: List<Small>,
) {
  expect_same_as_listed(ours, theirs, items => items.list(), list => list.list())
  expect_same_as_listed(ours, theirs, items => Set.of(items), set => set.keys())
  expect_same_as_listed(ours, theirs, items => Map.of(items, n => (n, n)), map => map.into_list())
  expect_same_as_listed(ours, theirs, items => deque_of(items.map(n => F64(n))), d => d.map(x => x))
  expect_same_as_listed(ours, theirs, items => BitSet.of(items.map(n => Size(n))), s => s.list())
  expect_same_as_listed(ours, theirs, items => SortedSet.of(items), set => set.keys())
  expect_same_as_listed(
    ours,
    theirs,
    items => sorted_map_of(items.map(n => (Int(n), items.count(other => other == n) % 2))),
    map => (map.keys(), map.values()),
  )
}

fn expect_same_as_listed<T: Comparable + Owned, L: Equal + Owned>(
  ours: [Small],
  theirs: [Small],
  build: fn([Small]) -> T,
  listed: fn(T) -> L,
) {
  a = build(ours)
  b = build(theirs)
  expect a.is_identical(b) == (listed(a) == listed(b))
}

test "a sorted collection's values count, and how it was built doesn't" {
  expect_float_is_seen(rate => sorted_map_of([(1, 1.0), (2, rate)]))

  // These fill several blocks, which are split at different keys.
  rising = List.filled_by(2000, n => (n, nan))
  expect sorted_map_of(rising).is_identical(sorted_map_of(rising.reversed()))
  var grown = SortedSet.of(List.filled_by(4000, n => 3999 - n))
  grown.retain(n => n < 2000)
  expect grown.is_identical(SortedSet.of(rising.map(pair => pair.0)))
}

data Band { low: F64, high: F64 }
type Hertz = distinct F64
type Filter = everything | above(F64) | below(F64) | between(F64, F64) | any_of(List<Filter>)

type Hidden { rate: F64 }
Hidden is Comparable

test "every part of a record, a variant or a wrapper counts" {
  expect_float_is_seen(rate => Band { low: rate, high: nan })
  expect_float_is_seen(rate => Band { low: nan, high: rate })
  expect_float_is_seen(rate => Hidden { rate })
  expect_float_is_seen(rate => (1s, rate))
  expect_float_is_seen(rate => some(rate))
  expect_float_is_seen(rate => Hertz(rate))
  expect_float_is_seen(rate => Frozen.of(rate))
  expect_float_is_seen(rate => Filter.any_of([:between(1.0, rate)]))
  expect_distinct([Filter.everything, :above(nan), :below(nan), :any_of([])])
}

type Channel { number: Int }

test "a type whose == is exact needs no line, even if its fields are private" {
  expect_distinct([1, 2])
  expect_distinct([1s, 2s])
  expect_distinct([Text("wind"), Text("rain")])
  expect_distinct([Channel { number: 1 }, Channel { number: 2 }])
  expect_distinct([BitSet.of([1]), BitSet.of([1, 99])])
}
