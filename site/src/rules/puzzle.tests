import ./samples { lowest_bill, pair, pond, random_kingdom, random_land }

test "the treasury is what the best arrangement by tax day costs" {
  expect [0, 1, 2].map(days => Puzzle(pond, pair, days).treasury) == [1, 1, 0]
  expect Puzzle(pond, pair, 6).solution.winds == [:east, :east]
}

test "no series of winds beats the navigator, in coins or in days" (seed: u16) {
  (land, start) = (random_land(seed), random_kingdom(seed))
  puzzle = Puzzle(land, start, 4)
  expect puzzle.treasury == lowest_bill(land, start, 4)
  if puzzle.par() > 0 {
    expect lowest_bill(land, start, puzzle.par() - 1) > puzzle.treasury
  }
}
