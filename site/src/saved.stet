// What the browser remembers between visits.
import json { Json }
import storage
import ./rules/game { Crowns }
import ./rules/place { Place }
import ./rules/visit { Bookmark }

data Honors { best: Map<Place, Crowns> = Map() }
Honors is Json

live bookmark_slot = storage.slot("shadow-tax.bookmark", Bookmark {})
live honors = storage.slot("shadow-tax.honors", Honors {})
live muted_slot = storage.slot("shadow-tax.muted", false)

pub live is_muted = @muted_slot.value
pub live bookmark = @bookmark_slot.value

pub fn set_bookmark(next: Bookmark) { @bookmark_slot.set(next) }

pub fn best_at(place: Place) -> Crowns { @honors.value.best.get(place) else 0 }

pub fn award(place: Place, crowns: Crowns) {
  @honors.change(it => it.best[place] = max(crowns, it.best.get(place) else 0))
}

pub fn toggle_mute() { @muted_slot.set(not @is_muted) }
