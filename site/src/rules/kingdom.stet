// The floating islands, and how a wind moves them.
import json { Json }
import ./grid { Square, Wind, field_count, square_of }

// The sun is straight overhead, so `squares` is both where an island is and what it shades. An
// island with no sail is a rock that no wind can move.
pub data Island { squares: List<Square>, sail: Square? }
Island is Json

// The islands are listed from the highest down, so no two hang at the same height.
pub data Kingdom { islands: List<Island> }

// Reads a plan whose top left corner is over (x, y). `#` is ground, and `S` is ground with the
// sail.
pub fn Island.new(x: Int, y: Int, plan: [Str]) -> Island {
  var island = Island { squares: [], sail: none }
  for down, line in plan {
    for across, mark in line.bytes {
      square = Square { x: x + across, y: y + down }
      if mark is '#' | 'S' { island.squares.push(square) }
      if mark == 'S' { island.sail = square }
    }
  }

  island
}

pub fn Island.shifted(self, wind: Wind) -> Island {
  Island {
    squares: @squares.map(square => square.toward(wind)),
    sail: @sail.map(square => square.toward(wind)),
  }
}

pub fn Kingdom.is_on_map(self) -> Bool {
  claim result == every island in @islands {
    every square in island.squares { square.is_on_map() }
  }

  @islands.all(island => island.is_on_map())
}

pub fn Island.is_on_map(self) -> Bool { @squares.all(square => square.is_on_map()) }

pub fn Kingdom.shades(self, square: Square) -> Bool {
  @islands.any(island => island.squares.has(square))
}

// The squares of the map that are shaded, each of them once.
pub fn Kingdom.shadow(self) -> List<Square> {
  claim every square: Square {
    result.has(square) == (square.is_on_map() and @shades(square))
  }

  List.filled_by(field_count, square_of).filter(square => @shades(square))
}

// Whether the island at `rank`, where 0 is the highest, has a sail that the sun reaches.
pub fn Kingdom.catches_wind(self, rank: Int) -> Bool {
  require 0 <= rank < @islands.size
  claim result == has_sunlit_sail(self, rank)

  sail = @islands[rank].sail else return false
  not @islands[..rank].any(higher => higher.squares.has(sail))
}

pub fn Kingdom.flies_as_one(self) -> Bool {
  claim result == every rank in 0..@islands.size { has_sunlit_sail(self, rank) }

  for rank in 0..@islands.size {
    if not @catches_wind(rank) { return false }
  }

  true
}

// Where a wind would leave the islands, even if that's over the map's edge.
pub fn Kingdom.blown(self, wind: Wind) -> Kingdom {
  claim result.islands.size == @islands.size

  // Only the shadows from before the wind count.
  claim every rank, island in @islands {
    if has_sunlit_sail(self, rank) {
      is_one_square_on(island, result.islands[rank], wind)
    } else {
      result.islands[rank] == island
    }
  }

  // The page tells the player that a kingdom that's all in the sun can never regroup.
  claim if @flies_as_one() { result.flies_as_one() }

  var islands = List<Island>()
  for rank, island in @islands {
    islands.push(if @catches_wind(rank) { island.shifted(wind) } else { island })
  }

  Kingdom { islands }
}

// Returns none if the wind would carry an island off the map. Such a wind can't be called at all,
// since stopping just that island would leave a sunlit sail standing still.
pub fn Kingdom.after(self, wind: Wind) -> Kingdom? {
  claim (result is none) == not @blown(wind).is_on_map()
  claim if result is some(next) { next == @blown(wind) and next.is_on_map() }

  next = @blown(wind)
  if next.is_on_map() { next } else { none }
}

// Where the sails are. Islands keep their shapes, so that's enough to tell arrangements apart.
pub fn Kingdom.sails(self) -> List<Square?> { @islands.map(island => island.sail) }

// Whether these are the same islands, each carried somewhere by its sail.
pub spec fn is_rearranged(before: Kingdom, after: Kingdom) -> Bool {
  after.islands.size == before.islands.size
    and every rank, island in before.islands { is_carried(island, after.islands[rank]) }
}

spec fn is_carried(before: Island, after: Island) -> Bool {
  (some(from), some(to)) = (before.sail, after.sail) else return after == before
  after.squares.size == before.squares.size and every i, square in before.squares {
    after.squares[i].x - to.x == square.x - from.x
      and after.squares[i].y - to.y == square.y - from.y
  }
}

pub proof fn winds_only_rearrange(start: Kingdom, kingdom: Kingdom, wind: Wind, next: Kingdom) {
  require is_rearranged(start, kingdom) and kingdom.after(wind) == next
  claim is_rearranged(start, next)
}

pub proof fn sails_tell_apart(start: Kingdom, one: Kingdom, other: Kingdom) {
  require is_rearranged(start, one) and is_rearranged(start, other)
  claim if one.sails() == other.sails() { one == other }
}

spec fn has_sunlit_sail(kingdom: Kingdom, rank: Int) -> Bool {
  sail = kingdom.islands.get(rank)?.sail else return false
  every higher in 0..rank { not kingdom.islands[higher].squares.has(sail) }
}

spec fn is_one_square_on(before: Island, after: Island, wind: Wind) -> Bool {
  sail_follows = match (before.sail, after.sail) {
    (some(from), some(to)) => is_step(from, to, wind)
    (none, none) => true
    else => false
  }

  sail_follows
    and after.squares.size == before.squares.size
    and every i, square in before.squares { is_step(square, after.squares[i], wind) }
}

spec fn is_step(from: Square, to: Square, wind: Wind) -> Bool {
  match wind {
    :north => to.x == from.x and to.y == from.y - 1
    :east => to.x == from.x + 1 and to.y == from.y
    :south => to.x == from.x and to.y == from.y + 1
    :west => to.x == from.x - 1 and to.y == from.y
  }
}
