// Maps and kingdoms that several files' tests share.
import random
import ./design { Design, tidied }
import ./grid { Square, Wind, field_count, square_of }
import ./kingdom { Island, Kingdom }
import ./land { Crop, Land }
import ./level { Level }

pub const pond = Land("""
  .........
  .w.~~....
  .........
  .........
  .........
  .........
  .........
  """)

// One east wind stacks these on two squares, and another parks them on the pond.
pub const pair = Kingdom { islands: [Island(2, 1, ["S"]), Island(2, 1, ["S#"])] }

pub fn random_land(seed: u16) -> Land {
  var rng = random.new(seed)
  Land { crops: List.filled_by(field_count, _ => Crop.all[rng.below(Crop.all.size)]) }
}

// The islands are crowded into a corner, so that they often meet each other and the edge.
pub fn random_kingdom(seed: u16) -> Kingdom {
  var rng = random.new(seed)
  plans = [["S#", "##"], ["#S", ".#"], ["#.", "S#"]]
  Kingdom { islands: plans.map(plan => Island(rng.below(3), rng.below(3), plan)) }
}

// A slow, plain model of the navigator, which tries every series of winds.
pub fn lowest_bill(land: Land, kingdom: Kingdom, days: Int) -> Int {
  var lowest = land.bill(kingdom)
  if days == 0 { return lowest }
  for wind in Wind.all {
    next = kingdom.after(wind) else continue
    lowest = min(lowest, lowest_bill(land, next, days - 1))
  }

  lowest
}

// Reads a field's name, such as "B3".
pub fn square_at(name: Str) -> Square { Square { x: Int(name[0]) - 'A', y: Int(name[1]) - '1' } }

// Reads the names of an island's squares. The first has the sail.
pub fn island_at(names: Str) -> Island {
  squares = names.words().list().map(name => square_at(name))
  Island { squares, sail: squares.first() }
}

pub fn design_of(level: Level) -> Design { Design.of(tidied(level)) else panic("it has a flaw") }

pub const duck_pond = Level {
  title: "Duck Pond",
  advice: "",
  days: 8,
  islands: [island_at("B3 C3 B4"), island_at("C3 C4")],
  land: Land("""
    .........
    .........
    .....~~..
    ..T..~...
    .........
    .........
    .........
    """),
}

pub const duck_pond_code = "AQgCExQJRHVjayBQb25kICAgICAgICAgICAgICAgICAgICEjICAAACAgICGCICAAICAgICAgICAgICAgICAgICAgICAgICAgICAgICAg"

// Duck Pond with every field pasture and no lower island, whose bill can't fall below 3.
pub fn hopeless_code() -> Text {
  land = Land { crops: List.filled(field_count, Crop.pasture) }
  design_of(Level { ..duck_pond, land, islands: duck_pond.islands[..1] }).code()
}

// Grows each island a square at a time. At most one of them is the Crag.
pub fn random_design(seed: u16) -> Design {
  var rng = random.new(seed), islands = List<Island>()
  crag = rng.below(8)
  for rank in 0..=rng.below(5) {
    var squares: List<Square> = [square_of(rng.below(field_count))]
    for _ in 0..rng.below(8) {
      next = squares[rng.below(squares.size)].toward(Wind.all[rng.below(4)])
      if next.is_on_map() and not squares.has(next) { squares.push(next) }
    }

    islands.push(Island { squares, sail: if rank == crag { none } else { squares[0] } })
  }

  title = List.filled_by(1 + rng.below(24), _ => ["a", "é", "湖", "🦆"][rng.below(4)]).join("")
  design_of(Level { title, advice: "", days: 1 + rng.below(13), islands, land: random_land(seed) })
}

// Its lowest island is four rows long and in the south, and the Castle shades D1 and E1.
pub const rock_code = "AQYDBBMfBFJvY2sgICCBgSAgICAgICAgICAgICAgIiAgICAgICAgICAkJCAgICAgICAkJCAgICAgICAkJCAgICAgICAkJCAgACA"
