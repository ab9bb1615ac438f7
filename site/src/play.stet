// The game that's being played.
import ./bookmarks
import ./earlier_releases
import ./games
import ./lands
import ./rules/grid { Wind }
import ./rules/hint { Hint }
import ./rules/honors { win_of }
import ./rules/place { Place }
import ./rules/visit { Visit }
import ./sound
import ./wins

pub type Notice = refused(Wind) | hint(Hint)

// A bookmark that was edited by hand may be for a land that isn't sound.
var visit = Visit.resume(bookmarks.opening)
  else Visit.begin(:shire(0))
  else panic("every shire can be played")

// It's about the present position, so it goes as soon as that changes.
pub var notice: Notice? = none

// A notice can be the same as the last, so this is how to tell that one has been given.
pub var notices_given = 0

pub live place = @visit.place
pub live level = @visit.level
pub live game = @visit.game
pub live had_hint = @visit.had_hint
pub live outcome = @game.outcome()
pub live can_send_winds = @visit.can_send_winds()
pub live crowns = @visit.crowns()

task open_page {
  earlier_releases.adopt_bookmarks()

  // The game is this tab's from the start, even if another tab plays before this one does.
  bookmarks.set_own(@visit)
}

// Returns false, and changes nothing, if it's a handmade land whose bill can't be lowered.
pub fn go_to(chosen: Place) -> ignorable Bool {
  claim never uses games.write

  arrive(visit_to(chosen) else return false)
  true
}

// The place that's being played needs no search.
pub fn visit_to(chosen: Place) -> Visit? {
  if chosen == @place { @visit } else { Visit.begin(chosen) }
}

// Goes to the place of a visit that has been begun, and takes up that place's own game.
pub fn arrive(there: Visit) {
  // Leaving a game, or taking one up, doesn't count as changing it.
  claim never uses games.write

  lands.add(there.place)
  next = @visit.after_choosing(there, games.bookmark_at(there.place))
  if next != @visit { take_up(next) }
}

// Goes to the place of the game that a link gave, and takes that game up. Returns false, and stays
// in the game that it found there, if the tab or the place has an unfinished one.
pub fn arrive_with(sent: Visit) -> Bool {
  arrive(sent)
  if sent.game == @visit.game { return true }
  if @visit.is_unfinished() or not games.write_if_vacant(sent) { return false }
  take_up(sent)
  true
}

// Gives up the unfinished game for the one that a link gave. Like Restart, this is final.
pub fn restart_with(sent: Visit) {
  games.overwrite(sent)
  take_up(sent)
}

// This is the only way that one game takes the place of another on the page.
fn take_up(next: Visit) {
  @visit = next
  @notice = none
  bookmarks.set_own_and_latest(@visit)
}

pub fn call(wind: Wind) {
  if @outcome != :flying { return }
  bill_before = @game.bill()
  if not @visit.call(wind) {
    announce(:refused(wind))
    sound.knock()
    return
  }

  note_move()
  match @outcome {
    :flying => sound.chimes(@game.bill() < bill_before)
    :paid => sound.fanfare()
    :overdue => sound.knell()
  }
}

pub fn undo() {
  if @game.days_used() == 0 { return }
  is_retracing = @notice is some(:hint(:take_back(_)))
  @visit.undo()
  note_move()

  // The hint counts down, so that the player needn't.
  if is_retracing { ask_navigator() }
}

pub fn ask_navigator() {
  is_first = not @had_hint
  announce(:hint(@visit.take_hint() else return))
  if is_first { save_change() }
}

pub fn start_over() {
  @notice = none
  if not @visit.bookmark().is_begun() { return }
  @visit.start_over()
  note_move()
}

fn announce(given: Notice) {
  @notice = given
  @notices_given += 1
}

fn note_move() {
  @notice = none
  save_change()
}

fn save_change() {
  bookmarks.set_own_and_latest(@visit)
  games.overwrite(@visit)
  lands.add(@visit.place)
  if win_of(@visit) is some(win) { wins.add(win) }
}
