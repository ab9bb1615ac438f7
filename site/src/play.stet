// The game that's being played.
import ./rules/campaign { shires }
import ./rules/game { Game }
import ./rules/grid { Wind }
import ./rules/hint { Hint, hint_for }

pub type Notice = refused(Wind) | hint(Hint)

pub var level = shires[0]
pub var game = Game(shires[0].puzzle())

// It's about the present position, so it goes as soon as that changes.
pub var notice: Notice? = none

pub live outcome = @game.outcome()

pub fn call(wind: Wind) {
  if @outcome != :flying { return }
  @notice = if @game.call(wind) { none } else { :refused(wind) }
}

pub fn undo() {
  if @game.days_used() == 0 { return }
  is_retracing = @notice is some(:hint(:take_back(_)))
  rewind_to(@game.days_used() - 1)

  // The hint counts down, so that the player needn't.
  if is_retracing { ask_navigator() }
}

pub fn ask_navigator() {
  if hint_for(@game) is some(hint) { @notice = :hint(hint) }
}

pub fn start_over() { rewind_to(0) }

fn rewind_to(days: Size) {
  @game.rewind_to(days)
  @notice = none
}
