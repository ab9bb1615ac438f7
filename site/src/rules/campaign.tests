import ./game { Game }

// These were worked out apart from the navigator, by hand or by a separate solver.
test "each shire has the treasury and the par that it was designed for" {
  puzzles = shires.map(shire => shire.puzzle())
  expect puzzles.map(puzzle => puzzle.treasury) == [0, 0, 2, 3, 2, 2, 3, 3, 3, 1, 3, 3]
  expect puzzles.map(puzzle => puzzle.par()) == [6, 4, 5, 5, 6, 8, 5, 7, 8, 8, 10, 11]
}

test "each shire starts in debt, and the navigator's winds pay it" {
  for shire in shires {
    puzzle = shire.puzzle()
    var game = Game(puzzle)
    expect game.kingdom().is_on_map() and game.outcome() == :flying
    for wind in puzzle.solution.winds { expect game.call(wind) }
    expect game.outcome() == :paid
  }
}
