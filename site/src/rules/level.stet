import ./kingdom { Island, Kingdom }
import ./land { Land }
import ./puzzle { Puzzle }

// A level has no treasury of its own. The page works one out by solving it.
pub data Level { title: Text, advice: Text, days: Size, islands: List<Island>, land: Land }

pub fn Level.puzzle(self) -> Puzzle {
  claim result.land == @land and result.days == @days
  claim result.solution.start().islands == @islands

  Puzzle(@land, Kingdom { islands: @islands }, @days)
}
