import time { Date }
import ./design { Design, tidied }
import ./samples { duck_pond, lowest_bill, random_design }

test "a bookmark survives being written as JSON" (bookmark: Bookmark) {
  expect json.try_decode<Bookmark>(json.encode(bookmark)) == bookmark
}

test "a visit to each kind of place comes back from its bookmark" {
  leap_day = Date.of(2028, 2, 29) else panic("not a date")
  pond = Design.of(tidied(duck_pond)) else panic("it has a flaw")
  place =
    each(Place.shire(11), Place.daily(leap_day), Place.uncharted(999_999_999), Place.handmade(pond))
  var visit = Visit.resume(Bookmark { place }) else panic("it can't be played")
  for wind in visit.level.puzzle().solution.winds[..3] { expect visit.call(wind) }
  expect visit.take_hint() is some(:blow(_))
  expect Visit.resume(visit.bookmark()) == visit
}

test "a handmade land can be played just if some winds lower its bill, and for the lowest" (
  seed: u16,
) {
  level = Level { ..random_design(seed).level, days: 1 + seed % 4 }
  place = Place.handmade(Design.of(level) else panic("it has a flaw"))
  start = Kingdom { islands: level.islands }
  lowest = lowest_bill(level.land, start, level.days)
  expect Visit.begin(place)?.game.puzzle.treasury
    == if lowest < level.land.bill(start) { some(lowest) } else { none }
  expect json.try_decode<Place>(json.encode(place)) == place
}
