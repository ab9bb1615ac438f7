// The game that the page holds, together with the place where it's being played.
import json { Json }
import ./flaws { is_well_drawn }
import ./game { Crowns, Game, resumes_exactly }
import ./grid { Wind }
import ./hint { Hint, hint_for }
import ./kingdom { Kingdom }
import ./level { Level }
import ./place { Place }
import ./reach { can_pay, more_coins_pay }

// Only the winds are saved, and not where they led, so a saved game can't break the rules.
pub data Bookmark { place: Place = :shire(0), winds: List<Wind> = [], had_hint: Bool = false }
Bookmark is Json

pub fn Bookmark.is_begun(self) -> Bool {
  claim result == (self != Bookmark { place: @place })

  not @winds.is_empty() or @had_hint
}

// `level` is kept because a made-up one takes a search to find.
pub type Visit {
  pub readonly place: Place,
  pub readonly level: Level,
  pub readonly game: Game,
  pub readonly had_hint: Bool,
}
  // The place that's named, the land that's drawn and the puzzle that's played all belong together.
  claim @level == @place.level() and @game.puzzle == @level.puzzle()
  // However a handmade land got here, it's sound.
  claim if @place is :handmade(_) { is_well_drawn(@level) and can_lower_bill(@level) }
  claim every method { @place == old @place }
  // Only starting over forgives a hint, and only a hint costs its crown.
  claim every method except [start_over, take_hint] { @had_hint == old @had_hint }

spec fn can_lower_bill(level: Level) -> Bool {
  start = Kingdom { islands: level.islands }
  can_pay(level.land, start, level.days, level.land.bill(start) - 1)
}

// Has the navigator fly the place, which for a handmade land can take a second or more.
pub fn Visit.begin(place: Place) -> Visit? {
  claim (result is none) == (place is :handmade(design) and not can_lower_bill(design.level))
  claim if result is some(visit) { visit.bookmark() == Bookmark { place } }

  level = place.level()
  game = Game(level.puzzle())
  if place is :handmade(_) and game.outcome() == :paid { return none }
  proof if game.outcome() != :paid {
    more_coins_pay(level.land, game.kingdom(), level.days, game.puzzle.treasury, game.bill() - 1)
  }

  Visit { place, level, game, had_hint: false }
}

pub fn Visit.resume(bookmark: Bookmark) -> Visit? {
  claim (result is none) == (Visit.begin(bookmark.place) is none)
  claim if result is some(visit) { is_resumed(visit, bookmark) }

  (try Visit.begin(bookmark.place)).with_game(bookmark)
}

// Another game at the same place, which needs no search.
fn Visit.with_game(self, bookmark: Bookmark) -> Visit {
  require bookmark.place == @place
  claim is_resumed(result, bookmark)

  Visit { ..self, game: Game.resume(@game.puzzle, bookmark.winds), had_hint: bookmark.had_hint }
}

spec fn is_resumed(visit: Visit, bookmark: Bookmark) -> Bool {
  visit.place == bookmark.place
    and visit.had_hint == bookmark.had_hint
    and visit.game == Game.resume(visit.game.puzzle, bookmark.winds)
    and if bookmark.winds.is_empty() { visit.game.days_used() == 0 }
}

pub fn Visit.bookmark(self) -> Bookmark {
  Bookmark { place: @place, winds: @game.flight.winds, had_hint: @had_hint }
}

// A reload gives back the place, the position, every wind that can be undone, and the hint.
pub proof fn bookmark_gives_it_back(visit: Visit) {
  claim if Visit.resume(visit.bookmark()) returns resumed { resumed == visit }

  resumes_exactly(visit.game)
}

pub fn Visit.is_unfinished(self) -> Bool {
  claim result == ((@game.days_used() > 0 or @had_hint) and @game.bill() > @game.puzzle.treasury)

  @bookmark().is_begun() and @game.outcome() != :paid
}

// Choosing a place takes up the game that it has `kept`. But the place that's being played goes
// back to this game if it's unfinished. `there` is any visit to the chosen place.
pub fn Visit.after_choosing(self, there: Visit, kept: Bookmark) -> Visit {
  require there.place == kept.place
  claim result.place == kept.place
  claim if kept.place == @place and @is_unfinished() {
    result == self
  } else {
    is_resumed(result, kept)
  }

  if kept.place == @place and @is_unfinished() { self } else { there.with_game(kept) }
}

// Whether a link may hold this game's winds.
pub fn Visit.can_send_winds(self) -> Bool {
  claim result == (@game.days_used() > 0 and @game.bill() > @game.puzzle.treasury)

  @game.days_used() > 0 and @game.outcome() != :paid
}

// The game that a link's winds give at this place. It's none if any is refused, or pays the bill.
pub fn Visit.with_winds(self, winds: List<Wind>) -> Visit? {
  claim if result is some(sent) {
    sent.bookmark() == Bookmark { place: @place, winds, had_hint: false } and sent.can_send_winds()
  }

  sent = @with_game(Bookmark { place: @place, winds })
  if sent.game.days_used() == winds.size and sent.can_send_winds() { sent } else { none }
}

// Whatever the friend has played there, a game's winds give them just that game, with no hint.
pub proof fn winds_give_it_back(mine: Visit, there: Visit) {
  require mine.can_send_winds() and there.place == mine.place
  claim if there.with_winds(mine.game.flight.winds) returns found {
    found is some(sent) and sent.game == mine.game and not sent.had_hint
  }

  resumes_exactly(mine.game)
}

pub fn Visit.crowns(self) -> Crowns { @game.crowns(@had_hint) }

// Returns false, and spends no day, if the wind can't be called.
pub fn Visit.call(edit self, wind: Wind) -> Bool {
  claim result == ((old @game).outcome() == :flying and (old @game).forecast(wind) is not none)
  claim if result { @game.flight.winds == old @game.flight.winds + [wind] }
  claim if not result { identical(self, old self) }

  @game.call(wind)
}

pub fn Visit.undo(edit self) {
  require @game.days_used() > 0
  claim @game.flight.winds == (old @game.flight.winds)[..old @game.days_used() - 1]

  @game.rewind_to(@game.days_used() - 1)
}

pub fn Visit.start_over(edit self) {
  claim @game.days_used() == 0 and not @had_hint

  @game.rewind_to(0)
  @had_hint = false
}

pub fn Visit.take_hint(edit self) -> Hint? {
  claim result == hint_for(@game) and @game == old @game
  claim @had_hint == (old @had_hint or result is not none)

  hint = try hint_for(@game)
  @had_hint = true
  hint
}
