// Saved games and lands are put in order by a count, since a device's clock can be put back.

// A turn that's later than that of everything kept.
pub fn turn_after<K: Key, V>(kept: Map<K, V>, turn_of: pure fn(V) -> Int) -> Int {
  claim every _, value in kept { turn_of(value) < result }

  var last = 0
  for _, value in kept { last = max(last, turn_of(value)) }

  last + 1
}
