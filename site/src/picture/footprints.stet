// Each island's part of the shadow, in its own color. A field that's under several islands is
// striped with theirs, so that no footprint hides or crosses another.
import browser
import ./brush { Pen, trace_shape }
import ./camera { Plane, Point }
import ./figure { Figure }
import ./outline { edges, trace_edges }

pub fn draw(pen: Pen, ground: Plane, figures: [Figure]) {
  for rank, figure in figures {
    pen.save()
    trace_stripes(pen, ground, figures, rank)
    pen.clip()

    // This tints the shade, and makes it no deeper.
    pen.global_composite_operation = :source_atop
    pen.fill_style = "{figure.estate.color}9e"
    pen.fill()
    pen.global_composite_operation = :source_over
    draw_border(pen, ground, figure)
    pen.restore()
  }
}

fn trace_stripes(pen: Pen, ground: Plane, figures: [Figure], rank: Int) {
  figure = figures[rank]
  pen.begin_path()
  for square in figure.island.squares {
    higher = figures[..rank].count(other => other.island.squares.has(square))
    count = figures.count(other => other.island.squares.has(square))

    // The colors repeat less often when there are many, to keep the stripes wide.
    stripes = count * if count == 2 { 3 } else { 2 }
    for round in 0..stripes / count {
      shape = stripe(round * count + higher, stripes)
      trace_shape(pen, shape.map(inside => ground.at(figure.corner(square) + inside)))
    }
  }
}

// One of an even number of diagonal stripes that fill a square, counting from its northwest corner.
fn stripe(index: Int, stripes: Int) -> List<Point> {
  (from, to) = (northeast_end(index, stripes), northeast_end(index + 1, stripes))
  [from, to, Point(to.y, to.x), Point(from.y, from.x)]
}

fn northeast_end(index: Int, stripes: Int) -> Point {
  along = 2.0 * F64(index) / F64(stripes)
  Point(min(along, 1.0), max(along - 1.0, 0.0))
}

fn draw_border(pen: Pen, ground: Plane, figure: Figure) {
  trace_edges(pen, ground, edges(figure.island.squares, inset: 0.045), figure.lag)
  pen.line_cap = :round
  pen.line_width = max(ground.unit * 0.03, 1.5)
  pen.stroke_style = figure.estate.color
  pen.stroke()
}
