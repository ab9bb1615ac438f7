// The game that the browser keeps for each place. Each is a text of its own, so one that's damaged,
// or saved by another tab, can't disturb the rest.
import calls { CallError }
import json
import storage
import tab
import ./rules/place { Place }
import ./rules/shelf { Entry, Shelf }
import ./rules/visit { Bookmark, Visit }

const prefix = "shadow-tax.game/"

pub var shelf = Shelf()
var unsaved = Set<Place>()

live other_tabs = storage.watch(prefix, on.outside_change: read_all())

// A hidden tab may be frozen, and then misses what others save.
task catch_up {
  restart on tab.visible

  read_all()
}

fn key_of(place: Place) -> Text { prefix + json.encode(place) }

fn read_all() {
  for key in Storage.keys(:local) {
    if key.starts_with(prefix) { read(key) }
  }
}

fn read(key: Str) {
  text = Storage.get(:local, key) else return
  @shelf.take_in(json.try_decode<Entry>(text) else return)
}

// These read the place again, in case this tab has yet to hear of another's change.
pub fn has_entry(place: Place) -> Bool {
  read(key_of(place))
  @shelf.entries.has(place)
}

pub fn bookmark_at(place: Place) -> Bookmark {
  read(key_of(place))
  @shelf.bookmark_at(place)
}

// Replaces the game that the visit's place kept, so it's only for a game that has just changed.
pub fn overwrite(visit: Visit) {
  read(key_of(visit.place))
  @shelf.keep(visit)
  save(visit.place)
}

// Returns false, and saves nothing, if the place has an unfinished game.
pub fn write_if_vacant(visit: Visit) -> Bool {
  read(key_of(visit.place))
  if not @shelf.keep_if_vacant(visit) { return false }
  save(visit.place)
  true
}

pub fn forget(place: Place) {
  read(key_of(place))
  @shelf.forget(place)
  save(place)
}

// A game that can't be saved now stays on this tab's shelf, and is tried again with the next.
action save(changed: Place) {
  @unsaved.add(changed)
  for place in @unsaved {
    read(key_of(place))
    if write(@shelf.entries.get(place) else panic("no entry")) { @unsaved.swap_remove(place) }
  }

  if not @unsaved.is_empty() {
    fail CallError { kind: :failed, message: "Your game couldn't be saved on this device." }
  }
}

fn write(entry: Entry) -> Bool {
  // No place's text is removed, or replaced by another place's.
  claim before Storage.set(_, key, text) {
    key == key_of(entry.bookmark.place) and text is not none
  }

  Storage.set(:local, key_of(entry.bookmark.place), json.encode(entry))
}
