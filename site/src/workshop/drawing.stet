// The one draft, which every tab shares, and this tab's edits to it.
import storage
import extra/undo
import ../games
import ../rules/draft { Draft, blank }
import ../rules/grid { Square }
import ../rules/land { Crop }
import ../wins

pub type Tool = paint(Crop) | squares | sail

// Undoing past another tab's edit would wipe it out.
live slot = storage.slot("shadow-tax.draft", blank, on.outside_change: @history.clear())
var history = undo.History<Draft>.new(max_steps: Size.largest())

// A name that's typed in one go is one edit.
var is_naming = false

pub var tool = Tool.paint(:lake)
var chosen_id = 0

pub live draft = @slot.value
pub live can_undo = @history.can_undo()

// The island that the tools work on. If the chosen one has gone, it's the highest.
pub live chosen_rank: Int? = if @draft.pieces.is_empty() {
  none
} else {
  @draft.pieces.find_where(piece => piece.id == @chosen_id) else 0
}

pub fn change(make_change: fn(edit Draft)) {
  var next = copy @draft
  @history.change(edit next, make_change)
  @is_naming = false
  save(next)
}

pub fn rename(name: Str) {
  if name == @draft.name { return }
  if not @is_naming or not @can_undo { @history.record(@draft) }
  @is_naming = true
  save(Draft { ..@draft, name })
}

pub fn finish_naming() { @is_naming = false }

pub fn take_back() {
  var earlier = copy @draft
  @history.undo(edit earlier)
  @is_naming = false
  save(earlier)
}

// Every edit ends here.
fn save(next: Draft) {
  // Nothing that's drawn changes an unfinished game, or any crowns.
  claim never uses games.write
  claim never uses wins.write

  if next != @draft { @slot.set(next) }
}

pub fn pick_up(next: Tool) { @tool = next }

pub fn choose(id: Int) {
  @chosen_id = id
  if @tool is :paint(_) { @tool = :squares }
}

pub fn add_island() {
  change(it => it.add_island())
  @chosen_id = @draft.pieces.last()?.id else panic("it wasn't added")
  @tool = :squares
}

pub fn use_tool(square: Square) {
  match (@tool, @chosen_rank) {
    (:paint(crop), _) => change(it => it.paint(square, crop))
    (:squares, some(rank)) => change(it => it.toggle_square(rank, square))
    (:sail, some(rank)) => change(it => it.toggle_sail(rank, square))
    else => {}
  }
}
