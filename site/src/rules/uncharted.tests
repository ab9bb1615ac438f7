import ./game { Game }

test "a new land starts in debt, takes some thought, and can be paid" {
  level = discover(each(0..40))
  puzzle = level.puzzle()
  var game = Game(puzzle)
  expect game.kingdom().is_on_map() and game.outcome() == :flying and puzzle.par() >= 5
  expect level.islands.all(island => island.sail is some(sail) and island.squares.has(sail))
  for wind in puzzle.solution.winds { expect game.call(wind) }
  expect game.outcome() == :paid
}

expect discover(7) == discover(7) and discover(7) != discover(8)
