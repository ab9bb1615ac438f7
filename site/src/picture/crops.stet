// The patchwork of fields. Each crop has a pattern as well as a color.
import browser
import ../rules/grid { Square, columns, field_count, rows, square_of }
import ../rules/land { Crop, Land }
import ./brush { Pen, block, corner_of, disc, line, oval, polygon, scatter, stand }
import ./camera { Plane, Point }

pub table color_of(crop: Crop) -> Literal {
  :lake    => "#5cb8e6"
  :pasture => "#a9d476"
  :wheat   => "#f1cf68"
  :orchard => "#62a85a"
  :tulips  => "#ec8fa4"
}

pub fn draw(pen: Pen, ground: Plane, land: Land) {
  (east, south) = (F64(columns) + 0.09, F64(rows) + 0.12)
  border = [Point(-0.09, -0.12), Point(east, -0.12), Point(east, south), Point(-0.09, south)]
  polygon(pen, "#efe2b8", border.map(corner => ground.at(corner)))

  for field in 0..field_count {
    square = square_of(field)
    (corner, crop) = (corner_of(square), land.crop_at(square))
    if crop == :lake { polygon(pen, "#8fd2f0", ground.tile(corner)) }
    polygon(pen, color_of(crop), ground.tile(corner, inset: 0.018))
    match crop {
      :lake => draw_ripples(pen, ground, square)
      :pasture => draw_pasture(pen, ground, square)
      :wheat => plant(pen, ground, corner, 8, 3, _ => ear_of_wheat(pen))
      :orchard => plant(pen, ground, corner, 3, 2, _ => apple_tree(pen))
      :tulips => plant(pen, ground, corner, 6, 3, row => tulip(pen, row))
    }
  }
}

// Fills a field with rows of plants. `draw_plant` is told which row it's in.
fn plant(pen: Pen, ground: Plane, corner: Point, across: Int, down: Int, draw_plant: fn(Int)) {
  for row in 0..down {
    for place in 0..across {
      x = 0.05 + 0.9 * (F64(place) + 0.5) / F64(across)
      y = 0.88 * F64(row + 1) / F64(down)
      stand(pen, ground, corner + Point(x, y), () => draw_plant(row))
    }
  }
}

fn ear_of_wheat(pen: Pen) {
  line(pen, "#c99a35", 1.2, Point(0, 0), Point(1, -7))
  oval(pen, "#dcab3c", 1.4, -9, 2, 4)
}

pub fn apple_tree(pen: Pen) {
  oval(pen, "rgb(20 60 30 / 0.25)", 0, 0, 10, 3)
  block(pen, "#6b4a2f", -1.5, -7, 3, 7)
  oval(pen, "#2f7d45", 0, -12, 10, 8)
  oval(pen, "#469a52", -1, -14, 7.5, 5.5)
  disc(pen, "#f2603f", -4, -11, 1.7)
  disc(pen, "#f2603f", 4, -14, 1.7)
}

fn tulip(pen: Pen, row: Int) {
  line(pen, "#4d8f4d", 1.4, Point(0, 0), Point(0, -6))
  oval(pen, if row == 1 { "#fff0f0" } else { "#cf2f57" }, 0, -8, 3.4, 3.8)
}

fn draw_ripples(pen: Pen, ground: Plane, square: Square) {
  for ripple in 0..2 {
    offset = Point(0.12 + 0.55 * scatter(square.field(), ripple), 0.3 + 0.4 * F64(ripple))
    stand(pen, ground, corner_of(square) + offset, () => {
      line(pen, "#a9def5", 2, Point(0, 0), Point(18, 0))
    })
  }
}

fn draw_pasture(pen: Pen, ground: Plane, square: Square) {
  for tuft in 0..3 {
    offset = Point(0.18 + 0.64 * scatter(square.field(), tuft), 0.3 + 0.26 * F64(tuft))
    has_sheep = tuft == 1 and scatter(square.field(), 7) < 0.35
    stand(pen, ground, corner_of(square) + offset, () => {
      if has_sheep { sheep(pen) } else { grass(pen) }
    })
  }
}

fn grass(pen: Pen) {
  for lean in [-4.0, 0.0, 4.0] {
    line(pen, "#86b95a", 1.4, Point(lean / 3.0, 0), Point(lean, -5))
  }
}

fn sheep(pen: Pen) {
  block(pen, "#4a4038", -4, -3, 1.6, 4)
  block(pen, "#4a4038", 3, -3, 1.6, 4)
  oval(pen, "#fffdf5", 0, -6, 8, 5)
  disc(pen, "#4a4038", 7.5, -7, 2.7)
}
