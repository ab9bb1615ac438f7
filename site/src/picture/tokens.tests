import ../rules/grid { field_count, square_of }
import ./brush { corner_of }
import ./camera { Camera }
import ./clearance { token_overhang }
import ./coins

// In pixels.
data Circle { middle: Point, radius: F64 }

fn circle(ground: Plane, at: Point, offset: Point, reach: F64) -> Circle {
  scale = ground.unit_at(at.y) / 100.0
  Circle { middle: ground.at(at) + offset * scale, radius: reach * scale }
}

fn gap(one: Circle, other: Circle) -> F64 {
  apart = one.middle - other.middle
  apart.x.hypot(apart.y) - one.radius - other.radius
}

// Of the sails over one field, only the first can be sunlit, since its island shades the rest.
test "however many tokens share any field, each is a pixel clear of every coin, and on the land" {
  (width, height) =
    each((320.0, 336.0), (360.0, 294.0), (375.0, 336.0), (492.0, 390.0), (928.0, 800.0))
  ground = Camera { width, height }.ground()
  corners = List.filled_by(field_count, field => corner_of(square_of(field)))
  all_coins = corners.map(corner => circle(ground, corner + coins.spot, Point {}, coins.radius))
  ceiling = ground.at(Point {}).y - ground.unit * token_overhang / 100.0
  count = each(1..=5)
  for index in 0..count {
    Seat { offset, size } = seat(index, count)
    reach = size * if index == 0 { ray_reach } else { radius }
    for corner in corners {
      token = circle(ground, corner + spot, offset, reach)
      expect token.middle.y - token.radius > ceiling
      for coin in all_coins { expect gap(token, coin) >= 1.0 }
    }
  }
}

test "tokens that share a field don't cover one another" {
  count = each(2..=5)
  discs = List
    .filled_by(count, index => seat(index, count))
    .map(taken => Circle { middle: taken.offset, radius: taken.size * radius })
  for i, one in discs { expect discs[..i].all(other => gap(one, other) > -0.001) }
}
