// The game that the page opens on. A reload goes back to this tab's own, and a new tab takes up the
// latest that any tab has played. The game that each place keeps is in games.stet.
import storage
import ./games
import ./rules/place { Place }
import ./rules/visit { Bookmark, Visit }

live own_slot = storage.slot("shadow-tax.tab-bookmark", Bookmark {}, area: :session)
live latest_slot = storage.slot("shadow-tax.bookmark", Bookmark {})

pub live own = @own_slot.found
pub live latest = @latest_slot.value
pub live opening = @own else @latest

pub fn set_own(visit: Visit) { @own_slot.set(visit.bookmark()) }

pub fn set_own_and_latest(visit: Visit) {
  set_own(visit)
  @latest_slot.set(visit.bookmark())
}

// Keeps a new tab from opening on what has been forgotten. Other tabs' own bookmarks stay.
pub fn forget(place: Place) {
  // At most places just the game is forgotten, so a new tab starts afresh there. A handmade land is
  // forgotten itself, so a new tab opens where this one is, in the game that's kept there.
  instead = if place is :handmade(_) {
    games.bookmark_at(@opening.place)
  } else {
    Bookmark { place }
  }

  @latest_slot.change(saved => if saved.place == place { saved = copy instead })
}
