// What earlier releases saved in other ways. Nothing else in the page knows of those ways.
import storage
import ./bookmarks
import ./games
import ./rules/honors { Honors }
import ./rules/shelf { unfinished_or_fresh }
import ./rules/visit { Visit }

// They kept all the crowns in this one text. It's only read.
live honors_slot = storage.slot("shadow-tax.honors", Honors())

pub live honors = @honors_slot.value

// They kept a game only in the bookmarks, so this gives each of those games to its place. It runs
// whenever the page opens, since such a release may still be open in another tab.
pub fn adopt_bookmarks() {
  if bookmarks.own is some(own) and own.is_begun() and not games.has_entry(own.place) {
    if Visit.resume(own) is some(visit) { games.overwrite(visit) }
  }

  // No game is changed without this being saved too, so nothing at its place can be later.
  latest = bookmarks.latest
  if not latest.is_begun() or latest == games.bookmark_at(latest.place) { return }
  visit = Visit.resume(latest) else return
  if unfinished_or_fresh(visit) != games.bookmark_at(latest.place) { games.overwrite(visit) }
}
