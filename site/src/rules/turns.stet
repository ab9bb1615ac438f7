// Saved games and lands are put in order by a count, since a device's clock can be put back.

// A turn that's later than all of these.
pub fn turn_after(turns: [Int]) -> Int {
  claim every turn in turns { turn < result }

  var last = 0
  for turn in turns { last = max(last, turn) }

  last + 1
}
