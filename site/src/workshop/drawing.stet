// The one draft, which every tab shares, and this tab's edits to it.
import storage
import extra/undo
import ../games
import ../rules/draft { Draft, blank }
import ../rules/grid { Square }
import ../rules/land { Crop }
import ../wins

pub type Tool = paint(Crop)

// Undoing past another tab's edit would wipe it out.
live slot = storage.slot("shadow-tax.draft", blank, on.outside_change: @history.clear())
var history = undo.History<Draft>.new(max_steps: Size.largest())

// A name that's typed in one go is one edit.
var is_naming = false

pub var tool = Tool.paint(:lake)

pub live draft = @slot.value
pub live can_undo = @history.can_undo()

pub fn change(make_change: fn(edit Draft)) {
  var next = copy @draft
  @history.change(edit next, make_change)
  @is_naming = false
  save(next)
}

pub fn rename(name: Str) {
  if not @is_naming or not @can_undo { @history.record(@draft) }
  @is_naming = true
  save(Draft { ..@draft, name })
}

pub fn finish_naming() { @is_naming = false }

pub fn take_back() {
  var earlier = copy @draft
  @history.undo(edit earlier)
  @is_naming = false
  save(earlier)
}

// Every edit ends here.
fn save(next: Draft) {
  // Nothing that's drawn changes an unfinished game, or any crowns.
  claim never uses games.write
  claim never uses wins.write

  if next != @draft { @slot.set(next) }
}

pub fn pick_up(next: Tool) { @tool = next }

pub fn use_tool(square: Square) {
  match @tool {
    :paint(crop) => change(it => it.paint(square, crop))
  }
}
