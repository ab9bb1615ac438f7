// What the browser remembers between visits.
import storage
import ./games
import ./lands
import ./rules/game { Crowns }
import ./rules/honors { Honors, win_of }
import ./rules/place { Place }
import ./rules/shelf { to_keep }
import ./rules/visit { Bookmark, Visit }
import ./wins

// A reload goes back to this tab's own game, and a new tab takes up the latest that any has played.
live own_bookmark = storage.slot("shadow-tax.tab-bookmark", Bookmark {}, area: :session)
live latest_bookmark = storage.slot("shadow-tax.bookmark", Bookmark {})
live muted_slot = storage.slot("shadow-tax.muted", false)

// Earlier releases kept the crowns here. It's only read.
live earlier_honors = storage.slot("shadow-tax.honors", Honors())

live honors = @earlier_honors.value.with_wins(wins.all.keys())

pub live is_muted = @muted_slot.value
pub live bookmark = @own_bookmark.found else @latest_bookmark.value

// An earlier release saved only the bookmarks, and may still be open in another tab.
task adopt_bookmarks {
  if @own_bookmark.found is some(own) and own.is_begun() and not games.has_entry(own.place) {
    if Visit.resume(own) is some(visit) { games.keep(visit) }
  }

  // No game is changed without this being saved too, so nothing at its place can be later.
  latest = @latest_bookmark.value
  if not latest.is_begun() or latest == games.bookmark_at(latest.place) { return }
  visit = Visit.resume(latest) else return
  if to_keep(visit) != games.bookmark_at(latest.place) { games.keep(visit) }
}

pub fn keep_in_tab(visit: Visit) { @own_bookmark.set(visit.bookmark()) }

pub fn keep_as_latest(visit: Visit) {
  keep_in_tab(visit)
  @latest_bookmark.set(visit.bookmark())
}

// This is only for a game that has just changed, since it replaces the one that its place kept.
pub fn keep(visit: Visit) {
  keep_as_latest(visit)
  games.keep(visit)
  lands.add(visit.place)
  if win_of(visit) is some(win) { wins.add(win) }
}

pub fn forget(place: Place) {
  claim never uses Storage.set_file

  forget_latest(place)
  games.forget(place)
  if place is :handmade(design) { lands.forget(design) }
}

// Otherwise a new tab could open on a game, or a handmade land, that has been forgotten.
fn forget_latest(place: Place) {
  instead = if place is :handmade(_) {
    games.bookmark_at(@bookmark.place)
  } else {
    Bookmark { place }
  }

  @latest_bookmark.change(latest => if latest.place == place { latest = copy instead })
}

pub fn best_at(place: Place) -> Crowns { @honors.best_at(place) }

pub fn toggle_mute() { @muted_slot.set(not @is_muted) }
