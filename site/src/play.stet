// The game that's being played.
import ./rules/game { Game }
import ./rules/grid { Wind }
import ./rules/hint { Hint, hint_for }
import ./rules/place { Place }
import ./saved { Bookmark }
import ./sound

pub type Notice = refused(Wind) | hint(Hint)

pub var place = saved.bookmark.place
pub live level = @place.level()
pub var game = Game.resume(@level.puzzle(), saved.bookmark.winds)
pub var had_hint = saved.bookmark.had_hint

// It's about the present position, so it goes as soon as that changes.
pub var notice: Notice? = none

pub live outcome = @game.outcome()
pub live crowns = @game.crowns(@had_hint)

pub fn go_to(next: Place) {
  @place = next
  @game = Game(@level.puzzle())
  start_over()
}

pub fn call(wind: Wind) {
  if @outcome != :flying { return }
  bill_before = @game.bill()
  if not @game.call(wind) {
    @notice = :refused(wind)
    sound.knock()
    return
  }

  @notice = none
  save()
  match @outcome {
    :flying => sound.chimes(@game.bill() < bill_before)
    :paid => sound.fanfare()
    :overdue => sound.knell()
  }
}

pub fn undo() {
  if @game.days_used() == 0 { return }
  is_retracing = @notice is some(:hint(:take_back(_)))
  rewind_to(@game.days_used() - 1)

  // The hint counts down, so that the player needn't.
  if is_retracing { ask_navigator() }
}

pub fn ask_navigator() {
  @notice = :hint(hint_for(@game) else return)
  @had_hint = true
  save()
}

pub fn start_over() {
  @had_hint = false
  rewind_to(0)
}

fn rewind_to(days: Size) {
  @game.rewind_to(days)
  @notice = none
  save()
}

fn save() {
  saved.set_bookmark(Bookmark { place: @place, winds: @game.flight.winds, had_hint: @had_hint })
  if @crowns > 0 { saved.award(@place, @crowns) }
}
