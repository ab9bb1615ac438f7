// The land that's being drawn, which needn't be sound.
import json { Json }
import ./design { tidied }
import ./flaws { most_islands }
import ./grid { Square, field_count }
import ./kingdom { Island, Kingdom }
import ./land { Crop, Land }
import ./level { Level }

// An island keeps its id as the order changes.
pub data Piece { key id: Int, island: Island }
Piece is Json

// The pieces are listed from the highest down.
pub data Draft { name: Text, days: Size, land: Land, pieces: List<Piece> }
  where pieces.size <= most_islands and Set.of(pieces.map(piece => piece.id)).size == pieces.size

Draft is Json

pub const blank = Draft {
  name: "",
  days: 8,
  land: Land { crops: List.filled(field_count, Crop.pasture) },
  pieces: [],
}

pub fn Draft.copy_of(level: Level) -> Draft {
  pieces = List.filled_by(level.islands.size, id => Piece { id, island: level.islands[id] })
  Draft { name: level.title, days: level.days, land: level.land, pieces }
}

pub fn Draft.level(self) -> Level {
  tidied(Level { title: @name, advice: "", days: @days, islands: @kingdom().islands, land: @land })
}

pub fn Draft.kingdom(self) -> Kingdom { Kingdom { islands: @pieces.map(piece => piece.island) } }

pub fn Draft.bill(self) -> Int { @land.bill(@kingdom()) }

pub fn Draft.paint(edit self, square: Square, crop: Crop) { @land.crops[square.field()] = crop }

// The new island is the lowest, and has no squares yet.
pub fn Draft.add_island(edit self) {
  require @pieces.size < most_islands

  var id = 0
  while @pieces.any(piece => piece.id == id) { id += 1 }

  @pieces.push(Piece { id, island: Island { squares: [], sail: none } })
}

// A sail stays where it was put, even if its square is taken away.
pub fn Draft.toggle_square(edit self, rank: Int, square: Square) {
  edit squares = @pieces[rank].island.squares
  if squares.find(square) is some(at) { _ = squares.remove(at) } else { squares.push(square) }
}

pub fn Draft.toggle_sail(edit self, rank: Int, square: Square) {
  edit island = @pieces[rank].island
  island.sail = if island.sail == square { none } else { square }
}
