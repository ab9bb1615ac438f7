import time { Date }
import ./samples { design_of, duck_pond, lowest_bill, random_design }

test "a bookmark survives being written as JSON" (bookmark: Bookmark) {
  expect json.try_decode<Bookmark>(json.encode(bookmark)) == bookmark
}

test "a visit to each kind of place comes back from its bookmark" {
  leap_day = Date.of(2028, 2, 29) else panic("not a date")
  pond = design_of(duck_pond)
  place =
    each(Place.shire(11), Place.daily(leap_day), Place.uncharted(999_999_999), Place.handmade(pond))
  var visit = Visit.resume(Bookmark { place }) else panic("it can't be played")
  for wind in visit.level.puzzle().solution.winds[..3] { expect visit.call(wind) }
  expect visit.take_hint() is some(:blow(_))
  expect Visit.resume(visit.bookmark()) == visit
}

test "a handmade land can be played just if some winds lower its bill, and for the lowest" (
  seed: u16,
) {
  level = Level { ..random_design(seed).level, days: 1 + seed % 4 }
  place = Place.handmade(design_of(level))
  start = Kingdom { islands: level.islands }
  lowest = lowest_bill(level.land, start, level.days)
  expect Visit.begin(place)?.game.puzzle.treasury
    == if lowest < level.land.bill(start) { some(lowest) } else { none }
  expect json.try_decode<Place>(json.encode(place)) == place
}

// A plain model of which winds a link may have.
fn can_be_sent(level: Level, treasury: Int, winds: [Wind]) -> Bool {
  var kingdom = Kingdom { islands: level.islands }
  for wind in winds {
    kingdom = kingdom.blown(wind)
    if not kingdom.is_on_map() or level.land.bill(kingdom) <= treasury { return false }
  }

  1 <= winds.size <= level.days
}

test "a link's winds are refused just if one leaves the map, comes after tax day or pays" {
  var there = Visit.begin(:shire(1)) else panic("it can't be played")
  expect there.call(:north) and there.take_hint() is not none

  // This is every series of winds, up to one more than the six days allow.
  for size in 0..=7 {
    for number in 0..4.pow(size) {
      winds = List.filled_by(size, day => Wind.all[number / 4.pow(day) % 4])
      is_good = can_be_sent(there.level, there.game.puzzle.treasury, winds)
      expect there.with_winds(winds)?.bookmark()
        == if is_good { some(Bookmark { place: :shire(1), winds }) } else { none }
    }
  }
}
