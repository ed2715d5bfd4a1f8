test "keys and holders that have gone leave nothing behind" {
  var demands = Demands<Int, Int, Int>.new()
  for holder in 0..3 {
    for key in 0..3 { demands.put(holder, key, 1) }
  }

  for key in 0..3 {
    for holder in 0..3 { expect demands.remove(holder, key) }
  }

  expect demands.by_key.is_empty() and demands.by_holder.is_empty()
}
