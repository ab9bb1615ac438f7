// The navigator's hints.
import ./game { Game }
import ./grid { Wind }
import ./navigator

pub type Hint = blow(Wind) | take_back(winds: Int)

// The next wind of a shortest way to pay, or else the fewest winds to take back before there's one.
// It's none once the bill is paid.
pub fn hint_for(game: Game) -> Hint? {
  for day in reverse 0..=game.days_used() {
    winds = way_to_pay(game, day) else continue
    if day < game.days_used() { return :take_back(game.days_used() - day) }
    return :blow(try winds.first())
  }

  panic("every puzzle can be paid from its start")
}

fn way_to_pay(game: Game, day: Int) -> List<Wind>? {
  puzzle = game.puzzle
  for route in navigator.routes(game.flight.stops[day], puzzle.days - day) {
    if puzzle.land.bill(route.end) <= puzzle.treasury { return route.winds }
  }

  none
}
