// The tokens that mark the sails on the land. One is bright if its sail is sunlit, and dark if not.
import browser
import math { pi, tau }
import ./brush { Pen, disc, line, polygon, stand }
import ./camera { Plane, Point }
import ./figure { Estate, Figure }

// The tokens have the west of their field, and its coin has the east.
pub const spot = Point(0.295, 0.5)

// These are in hundredths of a square. Only a sunlit sail's token has rays.
const radius = 20.0
const ray_reach = 26.0

// `offset` is from `spot`, in hundredths of a square's width, and `size` is 1 for a token by
// itself.
data Seat { offset: Point, size: F64 }

// The tokens on one field sit side by side in a ring, clockwise from the highest island's.
fn seat(index: Int, count: Int) -> Seat {
  if count == 1 { return Seat { offset: Point {}, size: 1.0 } }

  spread = 15.0
  angle = tau * (0.65 + F64(index) / F64(count))
  Seat {
    offset: Point(angle.cos(), angle.sin()) * spread,
    size: spread * (pi / F64(count)).sin() / radius,
  }
}

pub fn draw(pen: Pen, ground: Plane, figures: [Figure]) {
  for rank, figure in reverse figures {
    sail = figure.island.sail else continue
    shared = seat(
      figures[..rank].count(other => other.island.sail == sail),
      figures.count(other => other.island.sail == sail),
    )
    stand(pen, ground, figure.corner(sail) + spot, () => {
      pen.translate(shared.offset.x, shared.offset.y)
      pen.scale(shared.size, shared.size)
      draw_face(pen, figure.estate, figure.is_sunlit)
    })
  }
}

fn draw_face(pen: Pen, estate: Estate, is_sunlit: Bool) {
  (face, ink) = if is_sunlit { ("#ffffff", "#27304f") } else { ("#161b38", "#8791b8") }
  if is_sunlit { sunburst(pen) }
  disc(pen, estate.color, 0, 0, radius)
  disc(pen, face, 0, 0, 15)
  polygon(pen, ink, [Point(-3, -11), Point(9, 4), Point(-3, 4)])
  line(pen, ink, 2.5, Point(-7, 7.5), Point(7, 7.5))
}

fn sunburst(pen: Pen) {
  for ray in 0..12 {
    angle = F64(ray * 30).to_radians()
    outward = Point(angle.cos(), angle.sin())
    line(pen, "#fff3b8", 3, outward * (radius + 2.0), outward * (ray_reach - 1.5))
  }
}
