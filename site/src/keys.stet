// The keyboard's shortcuts.
import widgets/shortcuts { Command }
import ./play
import ./rules/grid { Wind }

pub type Order = blow(Wind) | undo | start_over | hint

pub const commands: List<Command<Order>> = [
  Command { id: :blow(:north), label: "Blow north", keys: "up" },
  Command { id: :blow(:east), label: "Blow east", keys: "right" },
  Command { id: :blow(:south), label: "Blow south", keys: "down" },
  Command { id: :blow(:west), label: "Blow west", keys: "left" },
  Command { id: :undo, label: "Undo", keys: "z" },
  Command { id: :start_over, label: "Restart", keys: "r" },
  Command { id: :hint, label: "Hint", keys: "h" },
]

var listener = shortcuts.Listener()

pub fn press(event: KeyEvent) {
  order = @listener.press(event, commands) else return

  // A key that's held a moment too long shouldn't spend a second day.
  if event.repeat { return }
  match order {
    :blow(wind) => play.call(wind)
    :undo => play.undo()
    :start_over => play.start_over()
    :hint => play.ask_navigator()
  }
}
