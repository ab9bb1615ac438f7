// The game that the browser keeps for each place. Each is a text of its own, so one that's damaged,
// or saved by another tab, can't disturb the rest.
import json
import ./rules/place { Place }
import ./rules/shelf { Entry, Shelf }
import ./rules/visit { Bookmark, Visit }
import ./upkeep

const prefix = "shadow-tax.game/"

pub var shelf = Shelf()

live changes = upkeep.watch(prefix, on.stale: read_all())
live backlog = upkeep.backlog<Place>("Your game couldn't be saved on this device.")

fn key_of(place: Place) -> Text { prefix + json.encode(place) }

// No game's text is ever removed, so this only has to add to the shelf.
fn read_all() {
  for key in Storage.keys(:local) {
    if key.starts_with(prefix) { read(key) }
  }
}

fn read(key: Str) {
  text = Storage.get(:local, key) else return
  @shelf.take_in(json.try_decode<Entry>(text) else return)
}

// These read the place again, in case this tab has yet to hear of another's change.
pub fn has_entry(place: Place) -> Bool {
  read(key_of(place))
  @shelf.entries.has(place)
}

pub fn bookmark_at(place: Place) -> Bookmark {
  read(key_of(place))
  @shelf.bookmark_at(place)
}

// Replaces the game that the visit's place kept, so it's only for a game that has just changed.
pub fn overwrite(visit: Visit) {
  read(key_of(visit.place))
  @shelf.keep(visit)
  save(visit.place)
}

// Returns false, and saves nothing, if the place has an unfinished game.
pub fn write_if_vacant(visit: Visit) -> Bool {
  read(key_of(visit.place))
  if not @shelf.keep_if_vacant(visit) { return false }
  save(visit.place)
  true
}

pub fn forget(place: Place) {
  read(key_of(place))
  @shelf.forget(place)
  save(place)
}

// Before each try, a game gives way to any later one that another tab has saved at its place.
action save(changed: Place) {
  @backlog.save(changed, place => {
    read(key_of(place))
    write(@shelf.entries.get(place) else panic("no entry"))
  })
}

fn write(entry: Entry) -> Bool {
  // No place's text is removed, or replaced by another place's.
  claim before Storage.set(_, key, text) {
    key == key_of(entry.bookmark.place) and text is not none
  }

  Storage.set(:local, key_of(entry.bookmark.place), json.encode(entry))
}
