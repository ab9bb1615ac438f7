// The handmade lands that the player has been to.
import ./design { Design }
import ./turns { turn_after }

// A land that was added later has a higher turn.
pub data Logbook { turns: Map<Design, Int> = Map() }

// A land that's there already keeps its turn.
pub fn Logbook.add(edit self, design: Design) {
  claim every other, turn in old @turns { @turns.get(other) == turn }
  claim every other: Design {
    @turns.has(other) == (other == design or (old @turns).has(other))
  }

  claim (old @turns).has(design)
    or (@turns.get(design) is some(turn) and every _, earlier in old @turns { earlier < turn })

  if @turns.has(design) { return }
  @turns[design] = turn_after(@turns, turn => turn)
}

pub fn Logbook.last_added_first(self) -> List<Design> {
  claim is_permutation(result, @turns.keys())
  claim every i in 1..result.size { @turn_of(result[i - 1]) >= @turn_of(result[i]) }

  @turns.keys().sorted_by(design => -@turn_of(design))
}

pub fn Logbook.turn_of(self, design: Design) -> Int { @turns.get(design) else 0 }
