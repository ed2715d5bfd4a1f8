test "keys that have left the queue leave nothing behind" {
  var queue = Queue<Text, Int>.new()
  for (key, priority) in [("a", 3), ("b", 2), ("a", 1)] { queue.put(key, priority) }
  queue.remove("a")
  queue.remove("stranger")
  expect queue.pop_first() == "b"
  expect queue.pop_first() is none
  expect queue.by_key.is_empty() and queue.by_rank.is_empty()
}
