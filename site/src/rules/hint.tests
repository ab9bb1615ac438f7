import ./campaign { shires }
import ./puzzle { Puzzle }
import ./samples { lowest_bill, pair, pond, random_kingdom, random_land }
import ./uncharted { discover }

test "a hint gives the next wind, or says how far back the mistake was" {
  var game = Game(Puzzle(pond, pair, 4))
  expect hint_for(game) == :blow(:east)
  expect game.call(:south) and game.call(:south)
  expect hint_for(game) == :take_back(2)
}

test "after any winds, following the hints pays the bill" (seed: u16, winds: List<Wind>) {
  puzzle = Puzzle(random_land(seed), random_kingdom(seed), 4)
  var game = Game(puzzle)
  for wind in winds { _ = game.call(wind) }

  if hint_for(game) is some(:take_back(count)) {
    day = game.days_used() - count

    // Taking back one wind fewer wouldn't have been enough.
    expect lowest_bill(puzzle.land, game.flight.stops[day + 1], 3 - day) > puzzle.treasury
    game.rewind_to(day)
  }

  while hint_for(game) is some(:blow(wind)) { expect game.call(wind) }
  expect game.outcome() == :paid
}

fn follow_hints(edit game: Game) {
  if hint_for(game) is some(:take_back(count)) { game.rewind_to(game.days_used() - count) }
  while hint_for(game) is some(:blow(wind)) { expect game.call(wind) }
}

test "the hints pay each shire and made-up land from its start, as quickly as the navigator" {
  level = each(shires + List.filled_by(8, discover))
  var game = Game(level.puzzle())
  follow_hints(edit game)
  expect game.outcome() == :paid and game.days_used() == game.puzzle.par()
}

test "the hints rescue each shire from tax day" {
  var game = Game(each(shires).puzzle())
  while game.outcome() == :flying {
    dearest = Wind.all.min_by(wind => -(game.forecast(wind) else -1)) else panic("no winds")
    expect game.call(dearest)
  }

  expect game.outcome() == :overdue
  follow_hints(edit game)
  expect game.outcome() == :paid
}
