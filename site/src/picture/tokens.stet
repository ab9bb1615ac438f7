// The tokens that mark the sails on the land. One is bright if its sail is sunlit, and dark if not.
import browser
import math { pi, tau }
import ../rules/grid { Square }
import ../rules/kingdom { Kingdom }
import ./brush { Pen, disc, line, polygon, stand }
import ./camera { Plane, Point }
import ./figure { Estate, Figure, figures_of }

// The tokens have the west of their field, and its coin has the east.
pub const spot = Point(0.295, 0.5)

// These are in hundredths of a square. Only a sunlit sail's token has rays. A larger token may need
// more of a `token_overhang`, in clearance.stet.
const radius = 20.0
const ray_reach = 26.0

// `offset` is from `spot`, in hundredths of a square's width, and `size` is 1 for a token by
// itself.
data Seat { offset: Point, size: F64 }

// The tokens on one field sit side by side in a ring, clockwise from the highest island's.
fn seat(index: Int, count: Int) -> Seat {
  if count == 1 { return Seat { offset: Point {}, size: 1.0 } }

  spread = 15.0
  angle = tau * (0.65 + F64(index) / F64(count))
  Seat {
    offset: Point(angle.cos(), angle.sin()) * spread,
    size: spread * (pi / F64(count)).sin() / radius,
  }
}

data Token { figure: Figure, sail: Square, seat: Seat }

// With a kingdom to come `next`, the present tokens fade, and make way for those of its sails.
pub fn draw(pen: Pen, ground: Plane, figures: [Figure], next: Kingdom?) {
  claim before draw_forecast(_, _, drawn) { next == drawn }

  if next is not none { pen.global_alpha = 0.4 }
  for token in tokens_of(figures) {
    if next is some(coming) and coming.sails().has(token.sail) { continue }
    draw_token(pen, ground, token)
  }

  pen.global_alpha = 1
  if next is some(coming) { draw_forecast(pen, ground, coming) }
}

fn draw_forecast(pen: Pen, ground: Plane, next: Kingdom) {
  claim before draw_token(_, _, token, _) {
    any rank, island in next.islands {
      island.sail == token.sail and token.figure.is_sunlit == next.catches_wind(rank)
    }
  }

  for token in tokens_of(figures_of(next)) { draw_token(pen, ground, token, is_forecast: true) }
}

fn tokens_of(figures: [Figure]) -> List<Token> {
  claim result.size == figures.count(figure => figure.island.sail is not none)
  claim every token in result {
    token.figure.island.sail == token.sail
      and any figure in figures { identical(token.figure, figure) }
  }

  var tokens = List<Token>()
  for rank, figure in figures {
    sail = figure.island.sail else continue
    higher = figures[..rank].count(other => other.island.sail == sail)
    count = figures.count(other => other.island.sail == sail)
    tokens.push(Token { figure, sail, seat: seat(higher, count) })
  }

  tokens
}

fn draw_token(pen: Pen, ground: Plane, token: Token, is_forecast: Bool = false) {
  stand(pen, ground, token.figure.corner(token.sail) + spot, () => {
    pen.translate(token.seat.offset.x, token.seat.offset.y)
    pen.scale(token.seat.size, token.seat.size)
    draw_rim(pen, token.figure.estate, is_forecast)
    draw_face(pen, token.figure.is_sunlit)
  })
}

// A forecast's rim is dotted, as its outline is.
fn draw_rim(pen: Pen, estate: Estate, is_forecast: Bool) {
  disc(pen, if is_forecast { "#232b4a" } else { estate.color }, 0, 0, radius)
  if not is_forecast { return }

  pen.begin_path()
  pen.arc(0, 0, 17, 0, tau)
  pen.set_line_dash([11.8, 6.0])
  pen.line_cap = :butt
  pen.line_width = 6
  pen.stroke_style = estate.color
  pen.stroke()
  pen.set_line_dash(List<F64>())
}

fn draw_face(pen: Pen, is_sunlit: Bool) {
  (face, ink) = if is_sunlit { ("#ffffff", "#27304f") } else { ("#161b38", "#8791b8") }
  if is_sunlit { sunburst(pen) }
  disc(pen, face, 0, 0, 15)
  polygon(pen, ink, [Point(-3, -11), Point(9, 4), Point(-3, 4)])
  line(pen, ink, 2.5, Point(-7, 7.5), Point(7, 7.5))
}

fn sunburst(pen: Pen) {
  for ray in 0..12 {
    angle = F64(ray * 30).to_radians()
    outward = Point(angle.cos(), angle.sin())
    line(pen, "#fff3b8", 3, outward * (radius + 2.0), outward * (ray_reach - 1.5))
  }
}
