// The search for routes. None of it is proved, so a route is flown before a treasury relies on it.
import ./grid { Square, Wind }
import ./kingdom { Kingdom }
import ./land { Land }

pub data Route { winds: List<Wind>, end: Kingdom }

// A shortest route to each arrangement that can be reached in time, with the shorter routes first.
pub fn routes(start: Kingdom, days: Int) -> List<Route> {
  var found: List<Route> = [Route { winds: [], end: start }]
  var seen = Set.of([whereabouts(start)])
  var next = 0
  while next < found.size and found[next].winds.size < days {
    for wind in Wind.all {
      end = found[next].end.after(wind) else continue
      if seen.add(whereabouts(end)) { found.push(Route { winds: found[next].winds + [wind], end }) }
    }

    next += 1
  }

  found
}

// Islands keep their shapes, so one square of each is enough to tell arrangements apart.
fn whereabouts(kingdom: Kingdom) -> List<Square> {
  kingdom.islands.filter_map(island => island.squares.first())
}

// The shortest of the routes that end in the lowest bill.
pub fn cheapest_route(land: Land, start: Kingdom, days: Int) -> List<Wind> {
  found = routes(start, days)
  best = found.min_by(route => (land.bill(route.end), route.winds.size))
    else panic("staying put is always a route")
  best.winds
}
