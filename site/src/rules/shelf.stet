// The game that each place keeps.
import json { Json }
import time { Date }
import ./game { resumes_exactly }
import ./place { Place }
import ./turns { turn_after }
import ./visit { Bookmark, Visit }

// The last change at a place. A later change, wherever it is, has a higher `turn`. The title and
// the days left are here so that the atlas needn't search for each made-up land.
pub data Entry { bookmark: Bookmark, turn: Int, title: Text = "", days_left: Int = 0 }
pub Entry is Json { is_saved = true }

// A place whose game is over still has an entry, so that an older copy can't bring the game back.
pub type Shelf { pub readonly entries: Map<Place, Entry> }
  claim every place, entry in @entries { entry.bookmark.place == place }

pub fn Shelf.new() -> Shelf { Shelf { entries: Map() } }

// The game that a visit to the place takes up.
pub fn Shelf.bookmark_at(self, place: Place) -> Bookmark {
  claim result.place == place

  @entries.get(place)?.bookmark else Bookmark { place }
}

// It's none unless the place has an unfinished game.
pub fn Shelf.days_left_at(self, place: Place) -> Int? {
  claim (result is none) == (@bookmark_at(place) == Bookmark { place })
  claim result is none or result == @entries.get(place)?.days_left

  entry = try @entries.get(place)
  if entry.bookmark.is_begun() { entry.days_left } else { none }
}

// The unfinished games that have no button of their own in the atlas, last played first.
pub fn Shelf.far_lands(self, today: Date) -> List<Entry> {
  claim is_permutation(result, @entries.values().filter(entry => is_listed(entry, today)))
  claim every i in 1..result.size { result[i - 1].turn >= result[i].turn }

  var listed = @entries.values().filter(entry => is_listed(entry, today))
  listed.sort_by(entry => -entry.turn)
  listed
}

fn is_listed(entry: Entry, today: Date) -> Bool {
  claim result == match entry.bookmark.place {
    :shire(_) | :handmade(_) => false
    :daily(date) => entry.bookmark.is_begun() and date != today
    :uncharted(_) => entry.bookmark.is_begun()
  }

  place = entry.bookmark.place
  entry.bookmark.is_begun() and place is not (:shire(_) | :handmade(_)) and place != :daily(today)
}

// A place keeps a game that's unfinished, and otherwise starts afresh.
pub fn unfinished_or_fresh(visit: Visit) -> Bookmark {
  spec is_unfinished = (visit.game.days_used() > 0 or visit.had_hint)
    and visit.game.bill() > visit.game.puzzle.treasury
  claim result == if is_unfinished { visit.bookmark() } else { Bookmark { place: visit.place } }

  if visit.game.outcome() == :paid { Bookmark { place: visit.place } } else { visit.bookmark() }
}

// Notes a change to a game.
pub fn Shelf.keep(edit self, visit: Visit) {
  claim @bookmark_at(visit.place) == unfinished_or_fresh(visit)
  claim @entries.get(visit.place) is some(entry)
    and entry.title == visit.level.title
    and entry.days_left == visit.game.days_left()
    and every _, earlier in old @entries { earlier.turn < entry.turn }
  claim differ_only_at(old self, self, visit.place)

  @entries[visit.place] = Entry {
    bookmark: unfinished_or_fresh(visit),
    turn: @next_turn(),
    title: visit.level.title,
    days_left: visit.game.days_left(),
  }
}

// Keeps a game that a link gave. Returns false if its place has an unfinished one.
pub fn Shelf.keep_if_vacant(edit self, visit: Visit) -> Bool {
  claim result == ((old self).bookmark_at(visit.place) == Bookmark { place: visit.place })
  claim if result {
    @bookmark_at(visit.place) == unfinished_or_fresh(visit)
  } else {
    identical(self, old self)
  }

  // No unfinished game is changed, wherever it is.
  claim every place, entry in old @entries {
    if entry.bookmark.is_begun() { @entries.get(place) == entry }
  }

  if @bookmark_at(visit.place).is_begun() { return false }
  @keep(visit)
  true
}

pub fn Shelf.forget(edit self, place: Place) {
  claim @bookmark_at(place) == Bookmark { place }
  claim @entries.get(place) is some(entry)
    and every _, earlier in old @entries { earlier.turn < entry.turn }
  claim differ_only_at(old self, self, place)

  @entries[place] = Entry { bookmark: Bookmark { place }, turn: @next_turn() }
}

// Whoever chooses a place that keeps an unfinished game is never left with a fresh one, whose first
// wind would wipe it out. They get it back whole, unless they have one of their own there.
pub proof fn game_comes_back(shelf: Shelf, left: Visit, mine: Visit, there: Visit) {
  require shelf.bookmark_at(left.place) == left.bookmark() and there.place == left.place
  claim if mine.after_choosing(there, shelf.bookmark_at(left.place)) returns back {
    back == left or (back == mine and mine.place == left.place and mine.is_unfinished())
  }

  resumes_exactly(left.game)
}

// Takes in an entry that any tab has saved, unless its place has been changed since.
pub fn Shelf.take_in(edit self, entry: Entry) {
  spec held = (old @entries).get(entry.bookmark.place)
  claim @entries.get(entry.bookmark.place)
    == if held is some(later) and later.turn > entry.turn { held } else { entry }
  claim differ_only_at(old self, self, entry.bookmark.place)

  if @entries.get(entry.bookmark.place) is some(later) and later.turn > entry.turn { return }
  @entries[entry.bookmark.place] = entry
}

fn Shelf.next_turn(self) -> Int {
  claim every _, entry in @entries { entry.turn < result }

  turn_after(@entries, entry => entry.turn)
}

spec fn differ_only_at(before: Shelf, after: Shelf, changed: Place) -> Bool {
  every place: Place {
    place == changed or after.entries.get(place) == before.entries.get(place)
  }
}
