// One try at a puzzle.
import ./flight { Flight }
import ./grid { Wind }
import ./kingdom { Kingdom }
import ./puzzle { Puzzle }

pub const most_crowns = 3

pub type Crowns = Int where 0 <= it <= most_crowns
pub type Outcome = flying | paid | overdue

pub type Game { pub readonly puzzle: Puzzle, pub readonly flight: Flight }
  claim @flight.start() == @puzzle.solution.start()
  claim @flight.winds.size <= @puzzle.days

pub fn Game.new(puzzle: Puzzle) -> Game {
  claim result.puzzle == puzzle and result.flight.winds.is_empty()

  Game { puzzle, flight: Flight(puzzle.solution.start()) }
}

// Picks up a saved game. The winds may have been edited by hand, so it stops at any that's refused.
pub fn Game.resume(puzzle: Puzzle, winds: [Wind]) -> Game {
  var game = Game(puzzle)
  for wind in winds {
    if not game.call(wind) { break }
  }

  game
}

pub fn Game.kingdom(self) -> read Kingdom { @flight.end() }
pub fn Game.bill(self) -> Int { @puzzle.land.bill(@kingdom()) }
pub fn Game.days_used(self) -> Size { @flight.winds.size }
pub fn Game.days_left(self) -> Int { @puzzle.days - @days_used() }

// The bill is paid as soon as it fits, since there's no way to pass a day without a wind.
pub fn Game.outcome(self) -> Outcome {
  claim (result == :paid) == (@bill() <= @puzzle.treasury)
  claim (result == :overdue) == (@bill() > @puzzle.treasury and @days_used() == @puzzle.days)

  // Whoever gets to where the navigator got has won, even on the last day.
  claim if @kingdom() == @puzzle.solution.end() { result == :paid }

  if @bill() <= @puzzle.treasury { :paid } else if @days_left() == 0 { :overdue } else { :flying }
}

// The bill that a wind would lead to, or none if it would carry an island off the map.
pub fn Game.forecast(self, wind: Wind) -> Int? { @puzzle.land.bill(try @kingdom().after(wind)) }

// Returns false, and spends no day, if the wind can't be called.
pub fn Game.call(edit self, wind: Wind) -> Bool {
  claim result == ((old self).outcome() == :flying and (old self).kingdom().blown(wind).is_on_map())
  claim if result { @kingdom() == (old self).kingdom().blown(wind) }
  claim if result { @flight.winds == old @flight.winds + [wind] }
  claim if result { (old self).forecast(wind) == @bill() }
  claim if not result { identical(self, old self) }
  claim @puzzle == old @puzzle

  @outcome() == :flying and @flight.call(wind)
}

// Takes back every wind after the first `days`.
pub fn Game.rewind_to(edit self, days: Size) {
  require days <= @days_used()
  claim @days_used() == days and @kingdom() == (old @flight.stops)[days]
  claim @puzzle == old @puzzle

  @flight.rewind_to(days)
}

// There's a crown for paying, one for doing so as quickly as the navigator, and one for doing so
// with no hints.
pub fn Game.crowns(self, had_hint: Bool) -> Crowns {
  claim (result > 0) == (@outcome() == :paid)

  if @outcome() != :paid { return 0 }
  1 + (if @days_used() <= @puzzle.par() { 1 } else { 0 }) + (if had_hint { 0 } else { 1 })
}
