// An island as it appears in the picture.
import ../rules/grid { Square }
import ../rules/kingdom { Island, Kingdom }
import ./brush { corner_of }
import ./camera { Point }

pub table Estate | label: Str    | color: Literal {
  castle         | "Castle"      | "#ff6b5e"
  village        | "Village"     | "#5ff0dc"
  observatory    | "Observatory" | "#d3a2ff"
  mill           | "Mill"        | "#ffb347"
  beacon         | "Beacon"      | "#c8f55f"
  crag           | "Crag"        | "#dfe3ea"
}

// `lag` is how far the picture is behind the game, in squares, while the island glides into place.
pub data Figure { island: Island, estate: Estate, is_sunlit: Bool, lag: Point = Point {} }

// The figures are in the islands' order, with the highest first.
pub fn figures_of(kingdom: Kingdom) -> List<Figure> {
  claim result.size == kingdom.islands.size
  claim every rank, figure in result {
    figure.island == kingdom.islands[rank] and figure.is_sunlit == kingdom.catches_wind(rank)
  }

  List.filled_by(kingdom.islands.size, rank => Figure {
    island: kingdom.islands[rank],
    estate: estate_of(kingdom, rank),
    is_sunlit: kingdom.catches_wind(rank),
  })
}

fn estate_of(kingdom: Kingdom, rank: Int) -> Estate {
  if kingdom.islands[rank].sail is none { return :crag }
  Estate.all[kingdom.islands[..rank].count(island => island.sail is not none)]
}

// Where one of the island's squares is just now.
pub fn Figure.corner(self, square: Square) -> Point { corner_of(square) + @lag }

// How much of a field the island covers just now, from 0 to 1.
pub fn Figure.cover(self, field: Square) -> F64 {
  var covered = 0.0
  for square in @island.squares {
    gap = @corner(square) - corner_of(field)
    covered += max(1.0 - gap.x.abs(), 0.0) * max(1.0 - gap.y.abs(), 0.0)
  }

  covered
}

pub fn Figure.middle(self) -> Point {
  var total = Point {}
  for square in @island.squares { total += @corner(square) + Point(0.5, 0.5) }

  total / F64(@island.squares.size)
}

// How many rows it is from the island's middle to its farthest edge, north or south.
pub fn Figure.reach(self) -> F64 {
  middle = @middle().y
  var farthest = 0.0
  for square in @island.squares {
    farthest = max(farthest, (@corner(square).y + 0.5 - middle).abs())
  }

  farthest + 0.5
}
