// What can be wrong with a handmade land, short of asking the navigator.
import ./grid { Square }
import ./kingdom { Island }
import ./level { Level }

pub const longest_name = 24
pub const most_days = 13
pub const most_islands = 5
pub const most_squares = 8

pub type IslandFlaw = no_squares | too_large | off_map | in_pieces | sail_adrift | second_crag

pub type Flaw =
  | no_name
  | long_name
  | wrong_days
  | no_islands
  | too_many_islands
  | island(rank: Int, flaw: IslandFlaw)

pub fn flaws_of(level: Level) -> List<Flaw> {
  claim result.is_empty() == is_well_drawn(level)

  var flaws = List<Flaw>()
  if level.title.char_count() == 0 { flaws.push(:no_name) }
  if level.title.char_count() > longest_name { flaws.push(:long_name) }
  if not (1 <= level.days <= most_days) { flaws.push(:wrong_days) }
  if level.islands.is_empty() { flaws.push(:no_islands) }
  if level.islands.size > most_islands { flaws.push(:too_many_islands) }
  for rank in 0..level.islands.size {
    if flaw_at(level.islands, rank) is some(flaw) { flaws.push(:island(rank, flaw)) }
  }

  flaws
}

fn flaw_at(islands: [Island], rank: Int) -> IslandFlaw? {
  require 0 <= rank < islands.size
  claim (result is none) == is_well_built(islands, rank)

  island = islands[rank]
  if island.squares.is_empty() { return :no_squares }
  if island.squares.size > most_squares { return :too_large }
  if not island.is_on_map() { return :off_map }
  if not is_one_piece(island.squares) { return :in_pieces }
  match island.sail {
    some(sail) if not island.squares.has(sail) => :sail_adrift
    none if islands[..rank].any(higher => higher.sail is none) => :second_crag
    else => none
  }
}

fn is_one_piece(squares: [Square]) -> Bool {
  require not squares.is_empty()
  claim result == is_joined(squares)

  var reached: List<Square> = [squares[0]]
  loop {
    invariant reached.has(squares[0]) and every part: List<Square> {
      if part.has(squares[0]) and is_cut_off(part, squares) {
        every square in reached { part.has(square) }
      }
    }

    next = squares.first_where(
      square => not reached.has(square) and reached.any(other => touch(square, other))
    ) else break
    reached.push(next)
  }

  squares.all(square => reached.has(square))
}

fn touch(one: Square, other: Square) -> Bool {
  (one.x - other.x).abs() + (one.y - other.y).abs() == 1
}

// Every rule of a sound land, apart from the one about the bill.
pub spec fn is_well_drawn(level: Level) -> Bool {
  1 <= level.title.char_count() <= 24
    and 1 <= level.days <= 13
    and 1 <= level.islands.size <= 5
    and every rank in 0..level.islands.size { is_well_built(level.islands, rank) }
}

spec fn is_well_built(islands: [Island], rank: Int) -> Bool {
  island = islands.get(rank) else return false
  1 <= island.squares.size <= 8
    and (every square in island.squares { square.is_on_map() })
    and is_joined(island.squares)
    and match island.sail {
      some(sail) => island.squares.has(sail)
      none => every higher in 0..rank { islands[higher].sail is not none }
    }
}

// No part that has the first square can be cut off from the rest without crossing a shared edge.
spec fn is_joined(squares: [Square]) -> Bool {
  first = squares.first() else return false
  every part: List<Square> {
    if part.has(first) and is_cut_off(part, squares) {
      every square in squares { part.has(square) }
    }
  }
}

spec fn is_cut_off(part: [Square], squares: [Square]) -> Bool {
  every inside in part {
    every square in squares {
      if share_an_edge(inside, square) { part.has(square) }
    }
  }
}

spec fn share_an_edge(one: Square, other: Square) -> Bool {
  (one.x == other.x and (one.y == other.y + 1 or other.y == one.y + 1))
    or (one.y == other.y and (one.x == other.x + 1 or other.x == one.x + 1))
}
