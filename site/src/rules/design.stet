// A handmade land, and the code that holds the whole of it in a link or in the browser's storage.
import codec
import unicode
import ./flaws { flaws_of, is_well_drawn }
import ./grid { Square, field_count, square_of }
import ./kingdom { Island }
import ./land { Crop, Land }
import ./level { Level }

const advice = "Somebody drew this land, and the navigator has flown it."

// Each land has just one Design, so two are equal just if they're one place. That the navigator can
// lower its bill takes a search, and is left to a Visit.
pub type Design { pub readonly level: Level }
  claim is_well_drawn(@level) and @level == tidied(@level)

// It's none if the level has a flaw, or isn't as `tidied` leaves it.
pub fn Design.of(level: Level) -> Design? {
  claim (result is not none) == (is_well_drawn(level) and level == tidied(level))
  claim if result is some(design) { design.level == level }

  if flaws_of(level).is_empty() and level == tidied(level) { Design { level } } else { none }
}

// Drops what doesn't tell one land from another, such as the order that squares were put down in.
pub fn tidied(level: Level) -> Level {
  Level {
    ..level,
    title: unicode.trim(level.title),
    advice,
    islands: level.islands.map(island => Island { ..island, squares: in_order(island.squares) }),
  }
}

fn in_order(squares: [Square]) -> List<Square> {
  List.filled_by(field_count, square_of).filter(square => squares.has(square))
}

// A code is these bytes, in base64 for URLs. Links and saved crowns depend on every one of them, so
// another layout needs another first byte, and this one still has to be read.
//
//   1, the days, and the number of islands
//   for each island, the number of its sail's field, or 63 if it has none
//   the name's size in bytes, and the name in UTF-8
//   for each field, 32 times its crop's number, plus 2^rank for each island that's over it
const layout = 1
const no_sail = field_count
const numbered_crops: List<Crop> = [:lake, :pasture, :wheat, :orchard, :tulips]

pub fn Design.code(self) -> Text {
  claim result.size <= 400

  codec.base64_with(bytes_of(@level), codec.base64_url_safe)
}

fn bytes_of(level: Level) -> List<u8> {
  head: List<u8> = [layout, u8(level.days), u8(level.islands.size)]
  sails = level.islands.map(island => sail_byte(island.sail))
  fields = List.filled_by(field_count, field => field_byte(level, field))
  head + sails + [u8(level.title.size)] + level.title.bytes + fields
}

fn sail_byte(sail: Square?) -> u8 {
  if sail is some(square) { u8(square.field()) } else { no_sail }
}

fn field_byte(level: Level, field: Int) -> u8 {
  var byte = 32 * (numbered_crops.find(level.land.crops[field]) else panic("a crop has no number"))
  for rank, island in level.islands {
    if island.squares.has(square_of(field)) { byte += 1 << rank }
  }

  u8(byte)
}

fn level_from(bytes: [u8]) -> Level? {
  count = Int(try bytes.get(2))
  name_at = count + 4
  fields_at = name_at + (try bytes.get(name_at - 1))
  if count > 5 or bytes.size != fields_at + field_count { return none }

  fields = bytes[fields_at..]
  if fields.any(byte => byte / 32 >= numbered_crops.size) { return none }
  Level {
    title: try bytes[name_at..fields_at].utf8(),
    advice,
    days: bytes[1],
    islands: List.filled_by(count, rank => island_from(bytes[3 + rank], fields, rank)),
    land: Land { crops: fields.map(byte => numbered_crops[byte / 32]) },
  }
}

fn island_from(sail: u8, fields: [u8], rank: Int) -> Island {
  Island {
    squares: List.filled_by(field_count, square_of)
      .filter(square => (fields[square.field()] >> rank) & 1 == 1),
    sail: if sail == no_sail { none } else { square_of(sail) },
  }
}

pub Design is Shown {
  fn text(self) -> Text { @code() }
}

pub Design is FromText {
  // Only a design's own code gives it, so one that's cut short or padded gives nothing.
  fn read(code: Str) -> Design? {
    claim if result is some(design) { design.code() == code }

    bytes = try codec.from_base64_exact(code, codec.base64_url_safe)
    design = try Design.of(try level_from(bytes))
    if design.code() == code { design } else { none }
  }
}
