// Makes up new levels. It flies a random kingdom to a compact arrangement, and digs a lake under
// it.
import random { Rng }
import ./grid { Square, columns, field_count, rows, square_of }
import ./kingdom { Island, Kingdom }
import ./land { Crop, Land }
import ./level { Level }
import ./navigator

const lowest_par = 5
const spare_days = 2

const large_plans: List<Text> = [
  "### ##.", "## ## .#", ".#. ### .#.", "#.# ###", ".## ### #..", "##. ### .#.",
]

const small_plans: List<Text> = [
  "## ##", "### .#.", "#. ## #.", "##. .##", "## #.", ".# ##", "###", "# # #",
]

const prefixes: List<Text> = [
  "Amber", "Bramble", "Clover", "Elder", "Heron", "Penny", "Thistle", "Willow",
]

const suffixes: List<Text> = ["combe", "dale", "fen", "ford", "holt", "mere", "stead", "wick"]

// The same seed has to give the same level in every release, since only the seed is saved.
pub fn discover(seed: Int) -> Level {
  spec start = Kingdom { islands: result.islands }
  claim 8 <= result.days <= 10 and result.puzzle().par() >= 5
  claim start.is_on_map() and result.land.bill(start) > result.puzzle().treasury

  var rng = random.new(seed)
  loop {
    level = draft(edit rng) else continue
    if level.puzzle().par() >= lowest_par { return level }
  }
}

fn draft(edit rng: Rng) -> Level? {
  start = raise_kingdom(edit rng)
  if not start.is_on_map() { return none }

  length = 6 + rng.below(3)
  longest = navigator.routes(start, length).filter(route => route.winds.size == length)
  route = longest.min_by(each_route => sprawl(each_route.end, start)) else return none
  Level {
    title: pick(edit rng, prefixes) + pick(edit rng, suffixes),
    advice: "No map shows this land, but the navigator has flown it and knows that the bill can be paid.",
    days: length + spare_days,
    islands: start.islands,
    land: sow_land(edit rng, route.end),
  }
}

fn pick<T: Copy>(edit rng: Rng, choices: [T]) -> T { choices[rng.below(choices.size)] }

// Every lower sail starts in shade, since a kingdom that's all in the sun can never regroup.
fn raise_kingdom(edit rng: Rng) -> Kingdom {
  first_sail = Square { x: rng.below(columns), y: rng.below(rows) }
  var islands: List<Island> = [raise_island(edit rng, large_plans, first_sail)]
  for _ in 0..2 + rng.below(2) {
    sail = pick(edit rng, islands.flat_map(island => island.squares))
    islands.push(raise_island(edit rng, small_plans, sail))
  }

  Kingdom { islands }
}

// Places one of the plans so that some square of it, which gets the sail, is over `sail`.
fn raise_island(edit rng: Rng, plans: [Text], sail: Square) -> Island {
  plan = pick(edit rng, plans)
  lines = plan.words().list()
  mast = pick(edit rng, Island(0, 0, lines).squares)
  Island { ..Island(sail.x - mast.x, sail.y - mast.y, lines), sail }
}

// This is lowest for a small shadow that's well away from where the kingdom started.
fn sprawl(end: Kingdom, start: Kingdom) -> Int {
  end.shadow().sum(square => if start.shades(square) { 3 } else { 2 })
}

fn sow_land(edit rng: Rng, parked: Kingdom) -> Land {
  var crops = sow_farms(edit rng)
  lake = parked.shadow()
  for square in lake { crops[square.field()] = :lake }

  // An islet or two keeps the lake's shape from giving the answer away.
  for square in rng.sample(lake, 1 + rng.below(2)) { crops[square.field()] = :pasture }

  Land { crops }
}

// Each field grows the crop of the nearest farm. One of those is a second lake, as a decoy.
fn sow_farms(edit rng: Rng) -> List<Crop> {
  kinds: List<Crop> = [
    :lake, :pasture, :pasture, :pasture, :wheat, :wheat, :wheat, :orchard, :orchard, :tulips,
    :tulips,
  ]
  farms = kinds.map(crop => (crop, square_of(rng.below(field_count))))
  List.filled_by(field_count, field => {
    here = square_of(field)
    (crop, _) = farms.min_by(((_, farm)) => (farm.x - here.x).pow(2) + (farm.y - here.y).pow(2))
      else panic("there are no farms")
    crop
  })
}
