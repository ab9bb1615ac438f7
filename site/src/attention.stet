// What the player is pointing at or has tabbed to, which the picture then marks on the land.
import ./play
import ./rules/grid { Wind }

var considered_wind: Wind? = none
var focused_wind: Wind? = none
pub var pinned_island: Int? = none
var hovered_island: Int? = none

pub live wind = if @considered_wind is none { @focused_wind } else { @considered_wind }
pub live island = if @hovered_island is none { @pinned_island } else { @hovered_island }

pub fn consider(next: Wind?) { @considered_wind = next }
pub fn focus(next: Wind?) { @focused_wind = next }
pub fn hover(rank: Int?) { @hovered_island = rank }

pub fn toggle_pin(rank: Int) {
  @pinned_island = if @pinned_island == rank { none } else { rank }
}

// A button that's removed from under the pointer never hears that the pointer has left.
task forget {
  restart on play.level, play.outcome

  @considered_wind = none
  @focused_wind = none
  @pinned_island = none
  @hovered_island = none
}
