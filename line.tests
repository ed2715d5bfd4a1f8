fn line_of(arrivals: [(Str, Int)]) -> Line<Text> {
  var line = Line<Text>.new()
  for (key, urgency) in arrivals { line.put(key, urgency) }
  line
}

test "the more urgent key goes first, and then the one that joined first" {
  var line = line_of([("c", 5), ("a", 5), ("d", 9), ("b", 5)])
  expect line.keys() == ["d", "c", "a", "b"] and line.size() == 4
  expect line.pop_first() == "d"
  expect line.pop_first() == "c"
  expect line.has("a") and not line.has("c")
}

test "a key keeps its seniority when its urgency changes, but not when it leaves" {
  var line = line_of([("a", 5), ("b", 5), ("a", 1)])
  expect line.keys() == ["b", "a"]
  line.put("a", 5)
  expect line.keys() == ["a", "b"]
  line.remove("a")
  line.put("a", 5)
  expect line.keys() == ["b", "a"]
}

test "any Int can be an urgency" {
  line = line_of([("least", Int.min_value()), ("low", -1), ("zero", 0), ("most", Int.max_value())])
  expect line.keys() == ["most", "zero", "low", "least"]
}
