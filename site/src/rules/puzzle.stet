import ./flight { Flight }
import ./kingdom { Kingdom }
import ./land { Land }
import ./navigator

// A puzzle carries the flight that solves it, so there's no way to make one that can't be paid.
pub type Puzzle {
  pub readonly land: Land,
  pub readonly days: Size,
  pub readonly treasury: Int,
  pub readonly solution: Flight,
}
  claim @solution.winds.size <= @days
  claim @land.bill(@solution.end()) == @treasury

// Flies the navigator's best route, and puts just enough in the treasury for where that ends.
pub fn Puzzle.new(land: Land, start: Kingdom, days: Size) -> Puzzle {
  claim result.land == land and result.solution.start() == start and result.days == days

  var solution = Flight(start)
  for wind in navigator.cheapest_route(land, start, days) {
    if solution.winds.size == days or not solution.call(wind) { break }
  }

  Puzzle { land, days, treasury: land.bill(solution.end()), solution }
}

// How many winds the navigator needed.
pub fn Puzzle.par(self) -> Int { @solution.winds.size }
