// The game that's being played.
import ./rules/grid { Wind }
import ./rules/hint { Hint }
import ./rules/place { Place }
import ./rules/visit { Visit }
import ./saved
import ./sound

pub type Notice = refused(Wind) | hint(Hint)

var visit = Visit.resume(saved.bookmark)

// It's about the present position, so it goes as soon as that changes.
pub var notice: Notice? = none

pub live place = @visit.place
pub live level = @visit.level
pub live game = @visit.game
pub live had_hint = @visit.had_hint
pub live outcome = @game.outcome()
pub live crowns = @visit.crowns()

// The game is this tab's from the start, even if another tab plays before this one does.
task take_up_game { saved.keep_in_tab(@visit) }

pub fn go_to(chosen: Place) {
  next = @visit.after_choosing(chosen)
  if next == @visit { return }
  @visit = next
  note_move()
}

pub fn call(wind: Wind) {
  if @outcome != :flying { return }
  bill_before = @game.bill()
  if not @visit.call(wind) {
    @notice = :refused(wind)
    sound.knock()
    return
  }

  note_move()
  match @outcome {
    :flying => sound.chimes(@game.bill() < bill_before)
    :paid => sound.fanfare()
    :overdue => sound.knell()
  }
}

pub fn undo() {
  if @game.days_used() == 0 { return }
  is_retracing = @notice is some(:hint(:take_back(_)))
  @visit.undo()
  note_move()

  // The hint counts down, so that the player needn't.
  if is_retracing { ask_navigator() }
}

pub fn ask_navigator() {
  @notice = :hint(@visit.take_hint() else return)
  saved.keep(@visit)
}

pub fn start_over() {
  @visit.start_over()
  note_move()
}

fn note_move() {
  @notice = none
  saved.keep(@visit)
}
