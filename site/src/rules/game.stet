// One try at a puzzle.
import ./flight { Flight, same_winds_same_stops }
import ./grid { Wind }
import ./kingdom { Kingdom }
import ./puzzle { Puzzle }

pub const most_crowns = 3

pub type Crowns = Int where 0 <= it <= most_crowns
pub type Outcome = flying | paid | overdue

pub type Game { pub readonly puzzle: Puzzle, pub readonly flight: Flight }
  claim @flight.start() == @puzzle.solution.start()
  claim @flight.winds.size <= @puzzle.days
  // No wind was called once the bill fitted.
  claim every day in 0..@flight.winds.size {
    @puzzle.land.bill(@flight.stops[day]) > @puzzle.treasury
  }

pub fn Game.new(puzzle: Puzzle) -> Game {
  claim result.puzzle == puzzle and result.flight.winds.is_empty()
  claim result.days_left() == puzzle.days

  Game { puzzle, flight: Flight(puzzle.solution.start()) }
}

// Picks up a saved game. The winds may have been edited by hand, so it stops at any that's refused.
pub fn Game.resume(puzzle: Puzzle, winds: [Wind]) -> Game {
  claim result.puzzle == puzzle and result.flight.winds.is_prefix_of(winds)
  claim if winds.get(result.days_used()) is some(next) {
    result.outcome() != :flying or result.kingdom().after(next) is none
  }

  var game = Game(puzzle)
  for day, wind in winds {
    invariant game.puzzle == puzzle and game.flight.winds == winds[..day]

    if not game.call(wind) { break }
  }

  game
}

// A game's winds are all that has to be saved, since they give back the whole of it.
pub proof fn resumes_exactly(game: Game) {
  claim Game.resume(game.puzzle, game.flight.winds) == game

  same_winds_same_stops(Game.resume(game.puzzle, game.flight.winds).flight, game.flight)
}

// The treasury is never out of a player's reach. Calling the navigator's winds wins the game.
pub proof fn can_be_won(puzzle: Puzzle) {
  claim Game.resume(puzzle, puzzle.solution.winds).outcome() == :paid

  same_winds_same_stops(Game.resume(puzzle, puzzle.solution.winds).flight, puzzle.solution)
}

pub fn Game.kingdom(self) -> read Kingdom { @flight.end() }
pub fn Game.bill(self) -> Int { @puzzle.land.bill(@kingdom()) }
pub fn Game.days_used(self) -> Size { @flight.winds.size }
pub fn Game.days_left(self) -> Int { @puzzle.days - @days_used() }

// The bill is paid as soon as it fits, since there's no way to pass a day without a wind.
pub fn Game.outcome(self) -> Outcome {
  claim (result == :paid) == (@bill() <= @puzzle.treasury)
  claim (result == :overdue) == (@bill() > @puzzle.treasury and @days_used() == @puzzle.days)

  // Whoever gets to where the navigator got has won, even on the last day.
  claim if @kingdom() == @puzzle.solution.end() { result == :paid }

  if @bill() <= @puzzle.treasury { :paid } else if @days_left() == 0 { :overdue } else { :flying }
}

// The bill that a wind would lead to, or none if it would carry an island off the map.
pub fn Game.forecast(self, wind: Wind) -> Int? { @puzzle.land.bill(try @kingdom().after(wind)) }

// Where a wind would leave the kingdom, or none if it can't be called.
pub fn Game.preview(self, wind: Wind) -> Kingdom? {
  if @outcome() == :flying { @kingdom().after(wind) } else { none }
}

// Returns false, and spends no day, if the wind can't be called.
pub fn Game.call(edit self, wind: Wind) -> Bool {
  claim result == ((old self).outcome() == :flying and (old self).kingdom().blown(wind).is_on_map())
  claim if result { @kingdom() == (old self).kingdom().blown(wind) }
  claim if result { @flight.winds == old @flight.winds + [wind] }
  claim if result { @days_left() == (old self).days_left() - 1 }
  claim if result { (old self).forecast(wind) == @bill() }
  claim (old self).preview(wind) == if result { some(@kingdom()) } else { none }
  claim if not result { identical(self, old self) }
  claim @puzzle == old @puzzle

  @outcome() == :flying and @flight.call(wind)
}

// Takes back every wind after the first `days`.
pub fn Game.rewind_to(edit self, days: Size) {
  require days <= @days_used()
  claim @days_used() == days and @kingdom() == (old @flight.stops)[days]
  claim @flight.winds == (old @flight.winds)[..days]
  claim @puzzle == old @puzzle

  @flight.rewind_to(days)
}

// There's a crown for paying, one for doing so as quickly as the navigator, and one for doing so
// with no hints.
pub fn Game.crowns(self, had_hint: Bool) -> Crowns {
  claim (result > 0) == (@outcome() == :paid)
  claim (result == 3) == (result > 0 and @days_used() <= @puzzle.par() and not had_hint)
  claim (result == 1) == (result > 0 and @days_used() > @puzzle.par() and had_hint)

  if @outcome() != :paid { return 0 }
  1 + (if @days_used() <= @puzzle.par() { 1 } else { 0 }) + (if had_hint { 0 } else { 1 })
}
