// A handmade land, and the code that holds the whole of it in a link or in the browser's storage.
import codec
import unicode
import ./flaws { flaws_of, is_well_drawn }
import ./grid { Square, field_count, square_of }
import ./kingdom { Island }
import ./land { Crop, Land }
import ./level { Level }

const advice = "Somebody drew this land, and the navigator has flown it."

// Each land has just one Design, so two are equal just if they're one place. That the navigator can
// lower its bill takes a search, and is left to a Visit.
pub type Design { pub readonly level: Level }
  claim is_well_drawn(@level) and @level == tidied(@level)

// It's none if the level has a flaw, or isn't as `tidied` leaves it.
pub fn Design.of(level: Level) -> Design? {
  claim (result is not none) == (is_well_drawn(level) and level == tidied(level))
  claim if result is some(design) { design.level == level }

  if flaws_of(level).is_empty() and level == tidied(level) { Design { level } } else { none }
}

// Drops what doesn't tell one land from another, such as the order that squares were put down in.
pub fn tidied(level: Level) -> Level {
  Level {
    ..level,
    title: unicode.trim(level.title),
    advice,
    islands: level.islands.map(island => Island { ..island, squares: in_order(island.squares) }),
  }
}

fn every_square() -> List<Square> {
  claim every square: Square { result.has(square) == square.is_on_map() }

  List.filled_by(field_count, square_of)
}

fn in_order(squares: [Square]) -> List<Square> {
  claim result == every_square().filter(square => squares.has(square))
  claim every square: Square {
    result.has(square) == (square.is_on_map() and squares.has(square))
  }

  every_square().filter(square => squares.has(square))
}

// A code is these bytes, in base64 for URLs. Links and saved crowns depend on every one of them, so
// another layout needs another first byte, and this one still has to be read.
//
//   1, the days, and the number of islands
//   for each island, the number of its sail's field, or 63 if it has none
//   the name's size in bytes, and the name in UTF-8
//   for each field, 32 times its crop's number, plus 2^rank for each island that's over it
const layout = 1
const no_sail = field_count
const numbered_crops: List<Crop> = [:lake, :pasture, :wheat, :orchard, :tulips]

pub fn Design.code(self) -> Text {
  claim result.size <= 400

  codec.base64_with(bytes_of(@level), codec.base64_url_safe)
}

fn bytes_of(level: Level) -> List<u8> {
  head: List<u8> = [layout, u8(level.days), u8(level.islands.size)]
  sails = level.islands.map(island => sail_byte(island.sail))
  fields = List.filled_by(field_count, field => field_byte(level, field))
  head + sails + [u8(level.title.size)] + level.title.bytes + fields
}

fn sail_byte(sail: Square?) -> u8 {
  if sail is some(square) { u8(square.field()) } else { no_sail }
}

fn field_byte(level: Level, field: Int) -> u8 {
  require level.islands.size <= 5 and 0 <= field < field_count
  claim numbered_crops.get(result / 32) == level.land.crops[field]
  claim every rank, island in level.islands {
    is_under(result, rank) == island.squares.has(square_of(field))
  }

  crop = numbered_crops.find(level.land.crops[field]) else panic("a crop has no number")
  var byte = u8(32 * crop)
  for rank, island in level.islands {
    invariant byte / 32 == crop and every other in 0..5 {
      is_under(byte, other) == (other < rank and level.islands[other].squares.has(square_of(field)))
    }

    if island.squares.has(square_of(field)) { byte |= 1 << rank }
  }

  byte
}

fn is_under(byte: u8, rank: Int) -> Bool { (byte >> rank) & 1 == 1 }

fn level_from(bytes: [u8]) -> Level? {
  count = Int(try bytes.get(2))
  name_at = count + 4
  fields_at = name_at + (try bytes.get(name_at - 1))
  if count > 5 or bytes.size != fields_at + field_count { return none }

  fields = bytes[fields_at..]
  if fields.any(byte => byte / 32 >= numbered_crops.size) { return none }
  Level {
    title: try bytes[name_at..fields_at].utf8(),
    advice,
    days: bytes[1],
    islands: List.filled_by(count, rank => island_from(bytes[3 + rank], fields, rank)),
    land: Land { crops: fields.map(byte => numbered_crops[byte / 32]) },
  }
}

fn island_from(sail: u8, fields: [u8], rank: Int) -> Island {
  require fields.size == field_count and 0 <= rank < 5
  claim never panics
  claim result.squares == every_square().filter(square => is_under(fields[square.field()], rank))

  Island {
    squares: every_square().filter(square => is_under(fields[square.field()], rank)),
    sail: if sail == no_sail { none } else { square_of(sail) },
  }
}

pub Design is Shown {
  fn text(self) -> Text { @code() }
}

pub Design is FromText {
  // Only a design's own code gives it, so one that's cut short or padded gives nothing.
  fn read(code: Str) -> Design? {
    claim if result is some(design) { design.code() == code }

    bytes = try codec.from_base64_exact(code, codec.base64_url_safe)
    design = try Design.of(try level_from(bytes))
    if design.code() == code { design } else { none }
  }
}

// A code gives back exactly the land that it was made from, so no two lands have the same one.
pub proof fn code_gives_it_back(design: Design) {
  claim if Design.read(design.code()) returns found { found == design }

  bytes_give_it_back(design)
}

proof fn bytes_give_it_back(design: Design) {
  claim if level_from(bytes_of(design.level)) returns found { found == design.level }

  level = design.level
  bytes = bytes_of(level)
  name_at = level.islands.size + 4
  fields = bytes[name_at + level.title.size..]
  prove every rank, island in level.islands {
    island_from(bytes[3 + rank], fields, rank) == island
  } by {
    island_comes_back(design, fields, rank)
  }
}

proof fn island_comes_back(design: Design, fields: [u8], rank: Int) {
  require 0 <= rank < design.level.islands.size and fields.size == field_count
  require every field in 0..field_count { fields[field] == field_byte(design.level, field) }

  spec island = design.level.islands[rank]
  claim island_from(sail_byte(island.sail), fields, rank) == island

  prove island.squares == in_order(island.squares)
  prove if island.sail is some(sail) { sail.is_on_map() }
  prove every square in every_square() {
    square.is_on_map() and is_under(fields[square.field()], rank) == island.squares.has(square)
  }

  filter_same(
    every_square(),
    square => is_under(fields[square.field()], rank),
    square => island.squares.has(square),
  )
}

// Two lands are one place just if they have the same name, days, fields and islands in order.
pub proof fn same_land_same_place(one: Level, other: Level) {
  claim (tidied(one) == tidied(other))
    == (unicode.trim(one.title) == unicode.trim(other.title)
      and one.days == other.days
      and one.land == other.land
      and one.islands.size == other.islands.size
      and every rank, island in one.islands { is_same_island(island, other.islands[rank]) })

  prove every rank in 0..min(one.islands.size, other.islands.size) {
    (tidied(one).islands[rank] == tidied(other).islands[rank])
      == is_same_island(one.islands[rank], other.islands[rank])
  } by {
    same_squares_same_order(one.islands[rank].squares, other.islands[rank].squares)
  }
}

proof fn same_squares_same_order(one: [Square], other: [Square]) {
  spec are_same = every square: Square {
    if square.is_on_map() { one.has(square) == other.has(square) }
  }

  claim (in_order(one) == in_order(other)) == are_same

  if are_same {
    filter_same(every_square(), square => one.has(square), square => other.has(square))
  }
}

spec fn is_same_island(one: Island, other: Island) -> Bool {
  one.sail == other.sail and every square: Square {
    if square.is_on_map() { one.squares.has(square) == other.squares.has(square) }
  }
}
