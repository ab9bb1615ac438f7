// The game that's being played.
import ./rules/campaign { shires }
import ./rules/game { Game }
import ./rules/grid { Wind }

pub var level = shires[0]
pub var game = Game(shires[0].puzzle())

// The wind that was just turned down, because of the map's edge.
pub var refused: Wind? = none

pub live outcome = @game.outcome()

pub fn call(wind: Wind) {
  if @outcome != :flying { return }
  @refused = if @game.call(wind) { none } else { wind }
}

pub fn undo() {
  if @game.days_used() > 0 { rewind_to(@game.days_used() - 1) }
}

pub fn start_over() { rewind_to(0) }

fn rewind_to(days: Size) {
  @game.rewind_to(days)
  @refused = none
}
