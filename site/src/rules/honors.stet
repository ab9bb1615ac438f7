// The most crowns that have been won at each place.
import json { Json }
import ./game { Crowns }
import ./place { Place }
import ./visit { Visit }

pub type Honors { best: Map<Place, Crowns> = Map() }
  // Crowns once won are never lost.
  claim every method {
    every place: Place { @best_at(place) >= (old self).best_at(place) }
  }

pub Honors is Json

pub fn Honors.new() -> Honors {
  claim every place: Place { result.best_at(place) == 0 }

  Honors {}
}

pub fn Honors.best_at(self, place: Place) -> Crowns { @best.get(place) else 0 }

// It takes a whole visit, so that crowns can only come from a game that was won at that place.
pub fn Honors.award(edit self, visit: Visit) {
  claim @best_at(visit.place)
    == max((old self).best_at(visit.place), visit.game.crowns(visit.had_hint))
  claim every other: Place {
    if other != visit.place { @best_at(other) == (old self).best_at(other) }
  }

  if visit.crowns() > @best_at(visit.place) { @best[visit.place] = visit.crowns() }
}
