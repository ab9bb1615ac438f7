// The most crowns that have been won at each place.
import json { Json }
import ./game { Crowns }
import ./place { Place }
import ./visit { Visit }

// A new one takes a whole visit, so that crowns can only come from a game that was won there.
pub type Win { pub readonly place: Place, pub readonly crowns: Crowns }
pub Win is Json { is_saved = true }

pub fn win_of(visit: Visit) -> Win? {
  claim (result is none) == (visit.game.outcome() != :paid)
  claim if result is some(win) {
    win.place == visit.place and win.crowns == visit.game.crowns(visit.had_hint)
  }

  if visit.crowns() > 0 { Win { place: visit.place, crowns: visit.crowns() } } else { none }
}

// What it's saved under. No other win has the same, so saving one never replaces another.
pub fn Win.key(self) -> Text { json.encode(self) }

test "a win's key tells it from every other" (win: Win) {
  expect json.try_decode<Win>(win.key()) == win
}

pub type Honors { best: Map<Place, Crowns> = Map() }
pub Honors is Json

pub fn Honors.new() -> Honors {
  claim every place: Place { result.best_at(place) == 0 }

  Honors {}
}

pub fn Honors.best_at(self, place: Place) -> Crowns { @best.get(place) else 0 }

// Each place has the best of what it had and of the wins there, whatever order they're in.
pub fn Honors.with_wins(self, wins: [Win]) -> Honors {
  claim every win in wins { result.best_at(win.place) >= win.crowns }
  claim every place: Place { result.best_at(place) >= @best_at(place) }
  claim every place: Place {
    result.best_at(place) == @best_at(place)
      or any win in wins { win.place == place and win.crowns == result.best_at(place) }
  }

  var best = copy @best
  for win in wins {
    if win.crowns > (best.get(win.place) else 0) { best[win.place] = win.crowns }
  }

  Honors { best }
}
