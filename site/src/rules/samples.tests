// Maps and kingdoms that several files' tests share.
import random
import ./grid { Square, Wind, field_count }
import ./kingdom { Island, Kingdom }
import ./land { Crop, Land }
import ./level { Level }

pub const pond = Land("""
  .........
  .w.~~....
  .........
  .........
  .........
  .........
  .........
  """)

// One east wind stacks these on two squares, and another parks them on the pond.
pub const pair = Kingdom { islands: [Island(2, 1, ["S"]), Island(2, 1, ["S#"])] }

pub fn random_land(seed: u16) -> Land {
  var rng = random.new(seed)
  Land { crops: List.filled_by(field_count, _ => Crop.all[rng.below(Crop.all.size)]) }
}

// The islands are crowded into a corner, so that they often meet each other and the edge.
pub fn random_kingdom(seed: u16) -> Kingdom {
  var rng = random.new(seed)
  plans = [["S#", "##"], ["#S", ".#"], ["#.", "S#"]]
  Kingdom { islands: plans.map(plan => Island(rng.below(3), rng.below(3), plan)) }
}

// A slow, plain model of the navigator, which tries every series of winds.
pub fn lowest_bill(land: Land, kingdom: Kingdom, days: Int) -> Int {
  var lowest = land.bill(kingdom)
  if days == 0 { return lowest }
  for wind in Wind.all {
    next = kingdom.after(wind) else continue
    lowest = min(lowest, lowest_bill(land, next, days - 1))
  }

  lowest
}

// Reads a field's name, such as "B3".
pub fn square_at(name: Str) -> Square { Square { x: Int(name[0]) - 'A', y: Int(name[1]) - '1' } }

// Reads the names of an island's squares. The first has the sail.
pub fn island_at(names: Str) -> Island {
  squares = names.words().list().map(name => square_at(name))
  Island { squares, sail: squares.first() }
}

pub const duck_pond = Level {
  title: "Duck Pond",
  advice: "",
  days: 8,
  islands: [island_at("B3 C3 B4"), island_at("C3 C4")],
  land: Land("""
    .........
    .........
    .....~~..
    ..T..~...
    .........
    .........
    .........
    """),
}
