// The squares of the map, and the four winds that cross it.
import json { Json }

pub const columns = 9
pub const rows = 7
pub const field_count = columns * rows

// x counts eastward and y southward, from the map's northwest corner.
pub data Square { x: Int, y: Int }
Square is Json

// A wind is named for the way that it blows things, and not for where it comes from.
pub table Wind | dx: Int | dy: Int {
  north        | 0       | -1
  east         | 1       | 0
  south        | 0       | 1
  west         | -1      | 0
}

Wind is Json

pub fn Square.is_on_map(self) -> Bool { 0 <= @x < columns and 0 <= @y < rows }

pub fn Square.toward(self, wind: Wind) -> Square {
  claim (result.x - @x).abs() + (result.y - @y).abs() == 1

  Square { x: @x + wind.dx, y: @y + wind.dy }
}

// Fields are numbered row by row, from the northwest corner.
pub fn square_of(field: Int) -> Square { Square { x: field % columns, y: field / columns } }

pub fn Square.field(self) -> Int { @y * columns + @x }

// Each square of the map has just one number, so a sum over the numbers counts each square once.
pub proof fn fields_match_squares(field: Int, square: Square) {
  claim if 0 <= field < field_count {
    square_of(field).is_on_map() and square_of(field).field() == field
  }

  claim if square.is_on_map() {
    0 <= square.field() < field_count and square_of(square.field()) == square
  }
}
