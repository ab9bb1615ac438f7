// The kingdom's shadow on the land, which shows all that's needed to plan a move.
import browser
import ../rules/kingdom { Kingdom }
import ../rules/land { Land }
import ./brush { Pen, trace_shape }
import ./camera { Plane, Point }
import ./coins
import ./figure { Figure }
import ./footprints
import ./outline { edges, trace_edges }
import ./tokens

// `next` is where the wind that the player is considering would leave the kingdom.
pub fn draw(
  pen: Pen,
  ground: Plane,
  land: Land,
  figures: [Figure],
  highlighted: Int?,
  next: Kingdom?,
) {
  draw_shade(pen, ground, figures)
  footprints.draw(pen, ground, figures)
  for rank, figure in figures {
    if highlighted == rank { draw_highlight(pen, ground, figure) }
  }

  draw_hedges(pen, ground, figures)
  if next is some(coming) { draw_forecast(pen, ground, coming) }

  // A token that's gliding to another field passes under the coins.
  tokens.draw(pen, ground, figures, next)
  coins.draw(pen, ground, land, figures)
}

pub fn trace_figures(pen: Pen, plane: Plane, figures: [Figure]) {
  pen.begin_path()
  for figure in figures {
    for square in figure.island.squares { trace_shape(pen, plane.tile(figure.corner(square))) }
  }
}

// A field is billed once, so it's also darkened once. All the shadows are filled as one shape,
// after any column of shade that crosses them has been rubbed out.
fn draw_shade(pen: Pen, ground: Plane, figures: [Figure]) {
  trace_figures(pen, ground, figures)
  pen.global_composite_operation = :destination_out
  pen.fill_style = "black"
  pen.fill()
  pen.global_composite_operation = :source_over
  pen.fill_style = "rgb(16 22 66 / 0.8)"
  pen.fill()
}

// Dark lines between the shaded fields, so that the stripes of one don't run on into the next.
fn draw_hedges(pen: Pen, ground: Plane, figures: [Figure]) {
  trace_figures(pen, ground, figures)
  pen.line_width = max(ground.unit * 0.02, 1.0)
  pen.stroke_style = "#161b38"
  pen.stroke()
}

// Picks out one island's shadow from among the rest.
fn draw_highlight(pen: Pen, ground: Plane, figure: Figure) {
  trace_figures(pen, ground, [figure])
  pen.fill_style = "{figure.estate.color}e6"
  pen.fill()
}

// A dotted line around where the whole shadow will be after the next wind.
fn draw_forecast(pen: Pen, ground: Plane, next: Kingdom) {
  trace_edges(pen, ground, edges(next.shadow()), Point {})
  pen.line_cap = :round
  pen.set_line_dash([ground.unit * 0.03, ground.unit * 0.07])
  for (color, width) in [("#232b4a", 0.045), ("#ffffff", 0.028)] {
    pen.stroke_style = color
    pen.line_width = ground.unit * width
    pen.stroke()
  }

  pen.set_line_dash(List<F64>())
}
