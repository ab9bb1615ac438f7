// What the player is pointing at, which the picture then marks on the land.
import ./play
import ./rules/grid { Wind }

pub var wind: Wind? = none
pub var pinned_island: Int? = none
var hovered_island: Int? = none

pub live island = if @hovered_island is none { @pinned_island } else { @hovered_island }

pub fn consider(next: Wind?) { @wind = next }
pub fn hover(rank: Int?) { @hovered_island = rank }

pub fn toggle_pin(rank: Int) {
  @pinned_island = if @pinned_island == rank { none } else { rank }
}

// A button that's removed from under the pointer never hears that the pointer has left.
task forget {
  restart on play.level, play.outcome

  @wind = none
  @pinned_island = none
  @hovered_island = none
}
