// The search for routes.
import ./grid { Square, Wind }
import ./kingdom { Kingdom, is_rearranged, sails_tell_apart, winds_only_rearrange }
import ./land { Land }
import ./reach { can_pay, leads_to, one_wind_further }

pub data Route { winds: List<Wind>, end: Kingdom }

// A shortest route to each arrangement that can be reached in time, with the shorter routes first.
pub fn routes(start: Kingdom, days: Size) -> List<Route> {
  claim are_real(result, start, days) and is_shortest_first(result)
  claim is_exhaustive(result, start, days)

  var found: List<Route> = [Route { winds: [], end: start }]
  var seen = Set.of([start.sails()])
  var next = 0
  while next < found.size and found[next].winds.size < days {
    // The routes are found in order of length, so the first to reach an arrangement is a shortest.
    invariant are_real(found, start, days) and is_shortest_first(found)
    invariant is_searched_up_to(found, start, next) and is_drawn_from(seen, found)

    spec here = found[next]
    for turn, wind in Wind.all {
      invariant next < found.size and found[next] == here
      invariant are_real(found, start, days) and is_shortest_first(found)
      invariant is_searched_up_to(found, start, next) and is_drawn_from(seen, found)
      invariant every tried: Wind {
        if Int(tried) < turn { is_followed(found, here, tried) }
      }

      end = found[next].end.after(wind) else continue
      proof one_wind_further(start, here.winds, here.end, wind, end)
      proof winds_only_rearrange(start, here.end, wind, end)
      prove every route in found {
        if route.end.sails() == end.sails() { route.end == end }
      } by {
        sails_tell_apart(start, route.end, end)
      }

      if seen.add(end.sails()) { found.push(Route { winds: found[next].winds + [wind], end }) }
    }

    next += 1
  }

  found
}

// The shortest of the routes that end in the lowest bill.
pub fn cheapest_route(land: Land, start: Kingdom, days: Size) -> Route {
  spec bill = land.bill(result.end)
  claim result.winds.size <= days and leads_to(start, result.winds, result.end)
  claim not can_pay(land, start, days, bill - 1)
  claim result.winds.is_empty() or not can_pay(land, start, result.winds.size - 1, bill)

  found = routes(start, days)
  best = found.min_by(route => (land.bill(route.end), route.winds.size))
    else panic("staying put is always a route")
  proof misses_nothing(found, start, days, land, start, 0, days, land.bill(best.end) - 1)
  proof if best.winds.size > 0 {
    misses_nothing(found, start, days, land, start, 0, best.winds.size - 1, land.bill(best.end))
  }

  best
}

// The shortest route to a bill of at most `coins`, if there's one in time.
pub fn quickest_route(land: Land, start: Kingdom, days: Size, coins: Int) -> Route? {
  claim if result is some(route) {
    route.winds.size <= days
      and leads_to(start, route.winds, route.end)
      and land.bill(route.end) <= coins
  }

  claim every fewer in 0..=days {
    if can_pay(land, start, fewer, coins) { result is some(route) and route.winds.size <= fewer }
  }

  found = routes(start, days)
  prove every fewer in 0..=days {
    if can_pay(land, start, fewer, coins) {
      any route in found { land.bill(route.end) <= coins and route.winds.size <= fewer }
    }
  } by {
    misses_nothing(found, start, days, land, start, 0, fewer, coins)
  }

  found.first_where(route => land.bill(route.end) <= coins)
}

spec fn are_real(found: [Route], start: Kingdom, days: Int) -> Bool {
  every route in found {
    route.winds.size <= days
      and leads_to(start, route.winds, route.end)
      and is_rearranged(start, route.end)
  }
}

spec fn is_shortest_first(found: [Route]) -> Bool {
  every later in 0..found.size {
    every earlier in 0..later { found[earlier].winds.size <= found[later].winds.size }
  }
}

spec fn is_drawn_from(seen: Set<List<Square?>>, found: [Route]) -> Bool {
  every sails in seen {
    any route in found { route.end.sails() == sails }
  }
}

spec fn reaches(found: [Route], kingdom: Kingdom, days: Int) -> Bool {
  any route in found { route.end == kingdom and route.winds.size <= days }
}

// Wherever this wind leads from the route's end, that has been found too.
spec fn is_followed(found: [Route], route: Route, wind: Wind) -> Bool {
  next = route.end.after(wind) else return true
  reaches(found, next, route.winds.size + 1)
}

// Every wind has been tried from the routes before `next`, and the search is only a day past them.
spec fn is_searched_up_to(found: [Route], start: Kingdom, next: Int) -> Bool {
  0 <= next <= found.size
    and reaches(found, start, 0)
    and (every i in 0..next {
      every wind: Wind { is_followed(found, found[i], wind) }
    })
    and (next == found.size
      or every route in found { route.winds.size <= found[next].winds.size + 1 })
}

// The start is there, and every wind has been tried from each route that has a day left.
spec fn is_exhaustive(found: [Route], start: Kingdom, days: Int) -> Bool {
  reaches(found, start, 0) and every route in found {
    if route.winds.size < days {
      every wind: Wind { is_followed(found, route, wind) }
    }
  }
}

// If there's a way to pay from somewhere that the search got to, it has found one that's as quick.
proof fn misses_nothing(
  found: [Route],
  start: Kingdom,
  days: Int,
  land: Land,
  kingdom: Kingdom,
  used: Int,
  left: Int,
  coins: Int,
) {
  require is_exhaustive(found, start, days) and reaches(found, kingdom, used)
  require 0 <= left and used + left <= days
  decreases left
  claim if can_pay(land, kingdom, left, coins) {
    any route in found {
      land.bill(route.end) <= coins and route.winds.size <= used + left
    }
  }

  prove every wind: Wind {
    if left > 0 and kingdom.after(wind) is some(next) and can_pay(land, next, left - 1, coins) {
      any route in found {
        land.bill(route.end) <= coins and route.winds.size <= used + left
      }
    }
  } by {
    if left > 0 and kingdom.after(wind) is some(next) {
      misses_nothing(found, start, days, land, next, used + 1, left - 1, coins)
    }
  }
}
