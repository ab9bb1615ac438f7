// The tokens that mark the sails on the land. One is bright if its sail is sunlit, and dark if not.
import browser
import ./brush { Pen, disc, line, polygon, stand }
import ./camera { Plane, Point }
import ./figure { Estate, Figure }

// Where a field's tokens lie in it.
pub const spot = Point(0.31, 0.5)

// These are in hundredths of a square. Only a sunlit sail's token has rays.
const radius = 20.0
const ray_reach = 27.5

// `offset` is from `spot`, in hundredths of a square's width, and `size` is 1 for a token by
// itself.
data Seat { offset: Point, size: F64 }

// The tokens on one field fan out, with the highest island's first.
fn seat(index: Int, count: Int) -> Seat {
  if count == 1 { return Seat { offset: Point {}, size: 1.0 } }
  Seat { offset: Point(-8, 10) * F64(2 * index + 1 - count) / F64(count - 1).sqrt(), size: 0.75 }
}

pub fn draw(pen: Pen, ground: Plane, figures: [Figure]) {
  for rank, figure in reverse figures {
    sail = figure.island.sail else continue
    shared = seat(
      figures[..rank].count(other => other.island.sail == sail),
      figures.count(other => other.island.sail == sail),
    )
    stand(pen, ground, figure.corner(sail) + spot, () => {
      pen.translate(shared.offset.x, shared.offset.y)
      pen.scale(shared.size, shared.size)
      draw_face(pen, figure.estate, figure.is_sunlit)
    })
  }
}

fn draw_face(pen: Pen, estate: Estate, is_sunlit: Bool) {
  (face, ink) = if is_sunlit { ("#ffffff", "#27304f") } else { ("#161b38", "#8791b8") }
  if is_sunlit { sunburst(pen) }
  disc(pen, estate.color, 0, 0, radius)
  disc(pen, face, 0, 0, 15)
  polygon(pen, ink, [Point(-3, -11), Point(9, 4), Point(-3, 4)])
  line(pen, ink, 2.5, Point(-7, 7.5), Point(7, 7.5))
}

fn sunburst(pen: Pen) {
  for ray in 0..12 {
    angle = F64(ray * 30).to_radians()
    outward = Point(angle.cos(), angle.sin())
    line(pen, "#fff3b8", 3, outward * (radius + 2.0), outward * (ray_reach - 1.5))
  }
}
