import ./flight { Flight }
import ./kingdom { Kingdom }
import ./land { Land }
import ./navigator
import ./reach { can_pay, leads_to, route_pays }

// A puzzle carries the flight that solves it, so there's no way to make one that can't be paid.
pub type Puzzle {
  pub readonly land: Land,
  pub readonly days: Size,
  pub readonly treasury: Int,
  pub readonly solution: Flight,
}
  claim @solution.winds.size <= @days
  claim @land.bill(@solution.end()) == @treasury
  claim can_pay(@land, @solution.start(), @days, @treasury)
  claim can_pay(@land, @solution.start(), @solution.winds.size, @treasury)
  // No series of winds ends in a lower bill by tax day, or pays this one sooner.
  claim not can_pay(@land, @solution.start(), @days, @treasury - 1)
  claim @solution.winds.is_empty()
    or not can_pay(@land, @solution.start(), @solution.winds.size - 1, @treasury)

// Flies the navigator's best route, and puts just enough in the treasury for where that ends.
pub fn Puzzle.new(land: Land, start: Kingdom, days: Size) -> Puzzle {
  claim result.land == land and result.solution.start() == start and result.days == days

  route = navigator.cheapest_route(land, start, days)
  var solution = Flight(start)
  for day, wind in route.winds {
    invariant solution.start() == start and solution.winds.size == day
    invariant leads_to(solution.end(), route.winds[day..], route.end)

    _ = solution.call(wind)
  }

  proof route_pays(land, start, route.winds, route.end, days, land.bill(route.end))
  proof route_pays(land, start, route.winds, route.end, route.winds.size, land.bill(route.end))
  Puzzle { land, days, treasury: land.bill(solution.end()), solution }
}

// How many winds the navigator needed.
pub fn Puzzle.par(self) -> Int {
  // The bill can be paid in that many days, and in no fewer.
  claim can_pay(@land, @solution.start(), result, @treasury)
  claim result == 0 or not can_pay(@land, @solution.start(), result - 1, @treasury)

  @solution.winds.size
}
