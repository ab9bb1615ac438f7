import time { Date }

test "a bookmark survives being written as JSON" (bookmark: Bookmark) {
  expect json.try_decode<Bookmark>(json.encode(bookmark)) == bookmark
}

test "a visit to each kind of place comes back from its bookmark" {
  leap_day = Date.of(2028, 2, 29) else panic("not a date")
  place = each(Place.shire(11), Place.daily(leap_day), Place.uncharted(999_999_999))
  var visit = Visit.resume(Bookmark { place })
  for wind in visit.level.puzzle().solution.winds[..3] { expect visit.call(wind) }
  expect visit.take_hint() is some(:blow(_))
  expect Visit.resume(visit.bookmark()) == visit
}
