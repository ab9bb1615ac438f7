import browser
import ../rules/grid { Square, Wind }
import ./brush { Pen, corner_of }
import ./camera { Plane, Point }

// One square's stretch of a shape's border. It runs clockwise, and `side` is the way that it faces.
pub data Edge { from: Point, to: Point, side: Wind }

pub fn heading(wind: Wind) -> Point { Point(F64(wind.dx), F64(wind.dy)) }

// The border of some squares, drawn `inset` inside them to keep it off a neighbor's.
pub fn edges(squares: [Square], inset: F64 = 0.0) -> List<Edge> {
  var found = List<Edge>()
  for square in squares {
    for turn, side in Wind.all {
      if squares.has(square.toward(side)) { continue }
      (left, right) = (Wind.all[(turn + 3) % 4], Wind.all[(turn + 1) % 4])
      from = end_of_edge(squares, square, side, left, inset)
      to = end_of_edge(squares, square, side, right, inset)
      found.push(Edge { from, to, side })
    }
  }

  found
}

pub fn trace_edges(pen: Pen, ground: Plane, border: [Edge], lag: Point) {
  pen.begin_path()
  for edge in border {
    (from, to) = (ground.at(edge.from + lag), ground.at(edge.to + lag))
    pen.move_to(from.x, from.y)
    pen.line_to(to.x, to.y)
  }
}

// An inset edge stops short at an outer corner, and runs on at an inner one.
fn end_of_edge(squares: [Square], square: Square, side: Wind, along: Wind, inset: F64) -> Point {
  next = square.toward(along)
  overhang = if not squares.has(next) {
    -inset
  } else if squares.has(next.toward(side)) {
    inset
  } else {
    0.0
  }

  middle = corner_of(square) + Point(0.5, 0.5)
  middle + heading(side) * (0.5 - inset) + heading(along) * (0.5 + overhang)
}

test "an inset border joins up, at outer and inner corners" {
  border = edges([Square { x: 0, y: 0 }, Square { x: 0, y: 1 }, Square { x: 1, y: 1 }], inset: 0.25)
  expect border.size == 8 and border[0].from == Point(0.25, 0.25)
  for edge in border { expect border.count(next => next.from == edge.to) == 1 }
}
