import ./samples { pair, pond }

test "a bill that fits on the last day is paid" {
  var game = Game(Puzzle(pond, pair, 2))
  expect game.call(:east) and game.outcome() == :flying
  expect game.call(:east) and game.outcome() == :paid
}

test "no wind blows once the bill is paid, though there are days left" {
  var game = Game(Puzzle(pond, pair, 5))
  expect game.call(:east) and game.call(:east)
  expect not game.call(:east) and game.days_left() == 3
}

test "a bill that's too high on tax day is overdue, until a wind is taken back" {
  var game = Game(Puzzle(pond, pair, 2))
  expect game.call(:east) and game.call(:south)
  expect game.outcome() == :overdue and not game.call(:north)
  game.rewind_to(1)
  expect game.call(:east) and game.outcome() == :paid
}

test "a wind that's refused costs no day" {
  var game = Game(Puzzle(pond, pair, 3))
  expect game.call(:north) and not game.call(:north)
  expect game.days_left() == 2 and game.forecast(:north) is none
}

test "the forecast gives each wind's bill" {
  game = Game(Puzzle(pond, pair, 3))
  expect Wind.all.filter_map(wind => game.forecast(wind)) == [2, 1, 2, 3]
}

test "a saved game resumes at its last wind, or just before the first that's refused" {
  puzzle = Puzzle(pond, pair, 3)
  expect Game.resume(puzzle, [:south, :east]).flight.winds == [:south, :east]
  expect Game.resume(puzzle, [:north, :north, :east]).flight.winds == [:north]
  expect Game.resume(puzzle, [:east, :east, :east]).flight.winds == [:east, :east]
  expect Game.resume(puzzle, [:south, :south, :south, :south]).days_left() == 0
}
