import ./grid { Wind }
import ./kingdom { Kingdom }

// A record of winds that were really called, and of where each one left the kingdom. Other files
// can only add to it by calling another wind, so its last stop is always one that can be reached.
pub type Flight { pub readonly winds: List<Wind>, pub readonly stops: List<Kingdom> }
  claim @stops.size == @winds.size + 1
  claim every day, wind in @winds { @stops[day].after(wind) == @stops[day + 1] }

pub fn Flight.new(start: Kingdom) -> Flight {
  claim result.start() == start and result.winds.is_empty()

  Flight { winds: [], stops: [start] }
}

pub fn Flight.start(self) -> read Kingdom { @stops[0] }
pub fn Flight.end(self) -> read Kingdom { @stops[@winds.size] }

// Returns false if the wind would carry an island off the map.
pub fn Flight.call(edit self, wind: Wind) -> Bool {
  claim result == ((old self).end().after(wind) is not none)
  claim if result {
    @winds == old @winds + [wind] and @end() == (old self).end().blown(wind)
  }

  claim if not result { identical(self, old self) }
  claim if result { @stops == old @stops + [@end()] }
  claim @start() == (old self).start()

  next = @end().after(wind) else return false
  @winds.push(wind)
  @stops.push(next)
  true
}

// Keeps only the first `days` winds.
pub fn Flight.rewind_to(edit self, days: Size) {
  require days <= @winds.size
  claim @winds == (old @winds)[..days] and @end() == (old @stops)[days]
  claim @stops == (old @stops)[..=days]
  claim @start() == (old self).start()

  @winds.truncate(days)
  @stops.truncate(days + 1)
}

pub proof fn same_winds_same_stops(part: Flight, whole: Flight) {
  require part.start() == whole.start() and part.winds.is_prefix_of(whole.winds)
  claim every day in 0..part.stops.size { part.stops[day] == whole.stops[day] }
}
