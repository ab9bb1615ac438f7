// The farmers' fields, and what they charge for shade.
import json { Json }
import ./grid { Square, columns, field_count, square_of }
import ./kingdom { Island, Kingdom }

// `rate` is how many coins a field costs when it's shaded, and `mark` is its letter in a map.
pub table Crop | rate: u8 | mark: u8 | label: Str {
  lake         | 0        | '~'      | "Lake"
  pasture      | 1        | '.'      | "Pasture"
  wheat        | 2        | 'w'      | "Wheat"
  orchard      | 3        | 'o'      | "Orchard"
  tulips       | 5        | 'T'      | "Tulips"
}

Crop is Json

pub data Land { crops: List<Crop> } where crops.size == field_count
Land is Json

// One line of the bill.
pub data Charge { crop: Crop, fields: Int, coins: Int }

// Reads a map that's written in the source, with a line for each row.
pub fn Land.new(map: Str) -> Land {
  var crops = List<Crop>()
  for line in map.lines() {
    if line.size != columns { panic("a row of the map has the wrong length") }
    for mark in line.bytes {
      crops.push(Crop.all.first_where(crop => crop.mark == mark) else panic("unknown crop"))
    }
  }

  Land { crops }
}

pub fn Land.crop_at(self, square: Square) -> Crop {
  require square.is_on_map()

  // It's the crop that the bill charges for there.
  claim every field in 0..field_count {
    if square_of(field) == square { result == @crops[field] }
  }

  @crops[square.field()]
}

pub fn Land.bill(self, kingdom: Kingdom) -> Int {
  claim result == range_list(0, field_count).sum(field => owed(self, kingdom, field))
  claim result >= 0

  var total = 0
  for field in 0..field_count {
    if kingdom.shades(square_of(field)) { total += @crops[field].rate }
  }

  total
}

pub fn Land.charge(self, kingdom: Kingdom, crop: Crop) -> Charge {
  claim result.crop == crop and result.coins == result.fields * crop.rate
  claim result.fields == shaded_count(self, kingdom, crop, field_count)

  var fields = 0
  for field in 0..field_count {
    if @crops[field] == crop and kingdom.shades(square_of(field)) { fields += 1 }
  }

  Charge { crop, fields, coins: fields * crop.rate }
}

spec fn is_shaded(kingdom: Kingdom, field: Int) -> Bool {
  0 <= field < field_count
    and any island in kingdom.islands { island.squares.has(square_of(field)) }
}

// A field is owed its rate if any island is over it, however many are.
spec fn owed(land: Land, kingdom: Kingdom, field: Int) -> Int {
  if is_shaded(kingdom, field) { land.crops[field].rate } else { 0 }
}

spec fn shaded_count(land: Land, kingdom: Kingdom, crop: Crop, end: Int) -> Int {
  range_list(0, end).count(field => is_shaded(kingdom, field) and land.crops[field] == crop)
}

// Stacking never costs anything. A kingdom that shades no new field is never billed more, however
// many islands it has.
pub proof fn stacking_is_free(land: Land, spread: Kingdom, stacked: Kingdom) {
  require every field in 0..field_count {
    if is_shaded(stacked, field) { is_shaded(spread, field) }
  }

  claim land.bill(stacked) <= land.bill(spread)
}

pub proof fn charges_add_up(land: Land, kingdom: Kingdom) {
  claim Crop.all.sum(crop => land.charge(kingdom, crop).coins) == land.bill(kingdom)
}
