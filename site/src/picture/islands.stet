// The islands in the sky.
import browser
import ./brush { Pen, line, polygon, scatter, stand, trace_shape }
import ./buildings
import ./camera { Berth, Camera, Plane, Point }
import ./clearance { bob_height, longest_rock }
import ./figure { Figure }
import ./outline { edges }
import ./shadows { trace_figures }

pub fn draw(pen: Pen, camera: Camera, figures: [Figure], seconds: F64) {
  for rank, figure in reverse figures {
    plane = plane_of(camera, figures, rank, seconds)
    for rock in rocks_of(figure, rank) { draw_rock(pen, plane, figure, rock) }
    draw_rim(pen, plane, figure)
    draw_turf(pen, plane, figure)
    draw_shade(pen, plane, figure, figures[..rank])
    draw_buildings(pen, plane, figure, seconds)
  }
}

// The columns of shade, which lead the eye from each island down to its shadow.
pub fn draw_shafts(pen: Pen, camera: Camera, figures: [Figure], seconds: F64) {
  ground = camera.ground()
  pen.begin_path()
  for rank, figure in figures {
    plane = plane_of(camera, figures, rank, seconds)
    for edge in edges(figure.island.squares) {
      // Every panel is traced from left to right, or those that overlap would cancel out.
      ends = [edge.from + figure.lag, edge.to + figure.lag].sorted_by(end => ground.at(end).x)
      (left, right) = (ends[0], ends[1])
      trace_shape(pen, [plane.at(left), plane.at(right), ground.at(right), ground.at(left)])
    }
  }

  // They're faint in front of the land, so that a field behind one doesn't look shaded.
  haze = pen.create_linear_gradient(0, camera.horizon() * 0.6, 0, ground.at(Point(0, 1)).y)
  haze.add_color_stop(0, "rgb(30 40 110 / 0.17)")
  haze.add_color_stop(1, "rgb(30 40 110 / 0.05)")
  pen.fill_style = haze
  pen.fill()
}

fn plane_of(camera: Camera, figures: [Figure], rank: Int, seconds: F64) -> Plane {
  figure = figures[rank]
  berth = Berth { rank, count: figures.size, row: figure.middle().y, reach: figure.reach() }
  plane = camera.aloft(berth)
  bob = if figure.estate == :crag { 0.0 } else { (seconds * 1.1 + F64(rank) * 1.9).sin() }
  Plane { ..plane, front: plane.front + bob * plane.unit * (bob_height / 100.0) }
}

// The jagged rock that hangs below one square. Its three points are in hundredths of a square,
// from the `root` that it hangs by.
data Rock { root: Point, left: Point, tip: Point, right: Point }

// A rock's left and right points hang between these two, and its tip from there to `longest_rock`.
const shortest_side = 26.0
const longest_side = 42.0

fn rocks_of(figure: Figure, rank: Int) -> List<Rock> {
  List.filled_by(figure.island.squares.size, i => {
    salt = i + rank * 7
    Rock {
      root: figure.corner(figure.island.squares[i]) + Point(0.5, 0.9),
      left: Point(-36, between(shortest_side, longest_side, scatter(salt, 3))),
      tip: Point(
        between(-15, 15, scatter(salt, 1)),
        between(longest_side, longest_rock, scatter(salt, 2)),
      ),
      right: Point(35, between(shortest_side, longest_side, scatter(salt, 4))),
    }
  })
}

fn between(low: F64, high: F64, share: F64) -> F64 { low + share * (high - low) }

fn draw_rock(pen: Pen, plane: Plane, figure: Figure, rock: Rock) {
  tint = if figure.estate == :crag { "225 11%" } else { "20 24%" }
  Rock { root, left, tip, right } = rock
  stand(pen, plane, root, () => {
    notch = Point(-22, 31)
    polygon(pen, "hsl({tint} 42%)", [Point(-50, 6), left, notch, tip, right, Point(50, 6)])
    polygon(pen, "hsl({tint} 50%)", [Point(-50, 6), left, notch, Point(-14, 6)])
    polygon(pen, "hsl({tint} 33%)", [Point(16, 6), tip, right, Point(50, 6)])
  })
}

// A band in the island's color, which matches its footprint.
fn draw_rim(pen: Pen, plane: Plane, figure: Figure) {
  drop = Point(0, plane.unit * 0.09)
  for edge in edges(figure.island.squares) {
    (from, to) = (plane.at(edge.from + figure.lag), plane.at(edge.to + figure.lag))
    band = [from, to, to + drop, from + drop]
    polygon(pen, figure.estate.color, band)
    polygon(pen, "rgb(30 20 50 / {if edge.side == :south { 0.12 } else { 0.35 }})", band)
  }
}

fn draw_turf(pen: Pen, plane: Plane, figure: Figure) {
  tint = if figure.estate == :crag { "222 14%" } else { "96 48%" }
  for i, square in figure.island.squares {
    polygon(pen, "hsl({tint} {63.0 + scatter(i, 5) * 7.0}%)", plane.tile(figure.corner(square)))
  }

  for edge in edges(figure.island.squares) {
    (from, to) = (plane.at(edge.from + figure.lag), plane.at(edge.to + figure.lag))
    line(pen, figure.estate.color, plane.unit * 0.02, from, to)
  }
}

// The shadows that higher islands cast on this one.
fn draw_shade(pen: Pen, plane: Plane, figure: Figure, higher: [Figure]) {
  pen.save()
  trace_figures(pen, plane, [figure])
  pen.clip()
  trace_figures(pen, plane, higher)
  pen.fill_style = "rgb(16 22 66 / 0.45)"
  pen.fill()
  pen.restore()
}

fn draw_buildings(pen: Pen, plane: Plane, figure: Figure, seconds: F64) {
  (island, estate) = (figure.island, figure.estate)

  // The landmark goes where the sail won't hide it.
  site = island.squares.find_last_where(
    square => square != island.sail and square.toward(:south) != island.sail
  )
  for i, square in island.squares {
    stand(pen, plane, figure.corner(square) + Point(0.5, 0.62), () => {
      if square == island.sail {
        buildings.sail(pen, estate.color, figure.is_sunlit, seconds + F64(i))
      } else if i == site {
        buildings.landmark(pen, estate, seconds)
      } else if estate != :crag {
        buildings.garden(pen, estate.color, has_cottage: i % 2 == 0)
      }
    })
  }
}
