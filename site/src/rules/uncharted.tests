import ./game { Game }
import ./puzzle { Puzzle }

test "a new land starts in debt, takes some thought, and can be paid" {
  level = discover(each(0..40))
  puzzle = level.puzzle()
  var game = Game(puzzle)
  expect game.kingdom().is_on_map() and game.outcome() == :flying and puzzle.par() >= 5
  expect level.islands.all(island => island.sail is some(sail) and island.squares.has(sail))
  for wind in puzzle.solution.winds { expect game.call(wind) }
  expect game.outcome() == :paid
}

// The lake has one or two islets of pasture, which cost a coin each.
test "the kingdom can be parked on its lake with two days to spare" {
  level = discover(each(0..40))
  expect Puzzle(level.land, Kingdom { islands: level.islands }, level.days - 2).treasury <= 2
}

expect discover(7) == discover(7) and discover(7) != discover(8)
