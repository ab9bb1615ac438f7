// The navigator's hints.
import ./game { Game }
import ./grid { Wind }
import ./navigator
import ./reach { can_pay, route_pays }

pub type Hint = blow(Wind) | take_back(winds: Int)

// The next wind of a shortest way to pay, or else the fewest winds to take back before there's one.
// It's none once the bill is paid.
pub fn hint_for(game: Game) -> Hint? {
  spec today = game.days_used()
  claim (result is none) == (game.outcome() == :paid)
  claim if result is some(:blow(wind)) { game.outcome() == :flying and is_best_wind(game, wind) }
  claim if result is some(:take_back(count)) {
    1 <= count <= today
      and could_pay_on(game, today - count)
      and every later in today - count + 1..=today { not could_pay_on(game, later) }
  }

  puzzle = game.puzzle
  for day in reverse 0..=game.days_used() {
    invariant every later in day + 1..=today { not could_pay_on(game, later) }

    from = game.flight.stops[day]
    route =
      navigator.quickest_route(puzzle.land, from, puzzle.days - day, puzzle.treasury) else continue
    proof route_pays(puzzle.land, from, route.winds, route.end, puzzle.days - day, puzzle.treasury)
    if day < game.days_used() { return :take_back(game.days_used() - day) }
    wind = try route.winds.first()
    prove every days in route.winds.size..=game.days_left() {
      from.after(wind) is some(next) and can_pay(puzzle.land, next, days - 1, puzzle.treasury)
    } by {
      if from.after(wind) is some(next) {
        route_pays(puzzle.land, next, route.winds[1..], route.end, days - 1, puzzle.treasury)
      }
    }

    return :blow(wind)
  }

  prove false  // So asking for a hint never gets here.
  panic("every puzzle can be paid from its start")
}

// Whether the bill could still be paid in time, from where the kingdom was on that day.
spec fn could_pay_on(game: Game, day: Int) -> Bool {
  require 0 <= day <= game.days_used()

  can_pay(game.puzzle.land, game.flight.stops[day], game.puzzle.days - day, game.puzzle.treasury)
}

// The bill can be paid in time after this wind, and no other wind would pay it sooner.
spec fn is_best_wind(game: Game, wind: Wind) -> Bool {
  (land, coins) = (game.puzzle.land, game.puzzle.treasury)
  next = game.kingdom().after(wind) else return false
  can_pay(land, next, game.days_left() - 1, coins) and every days in 0..game.days_left() {
    if can_pay(land, game.kingdom(), days, coins) {
      days > 0 and can_pay(land, next, days - 1, coins)
    }
  }
}
