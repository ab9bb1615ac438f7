import ../rules/campaign { shires }
import ../rules/kingdom { Kingdom }
import ../rules/samples { island_at }
import ./figure { figures_of }

test "an island that's as long as the map stays in the sky, at any height" {
  camera = each(Camera { width: 375.0, height: 336.0 }, Camera { width: 928.0, height: 720.0 })
  island =
    island_at(each("A1 A2 A3 A4 A5 A6 A7 B1", "A1 A2 A3 A4 A5 A6 A7 B7", "A3 B3 C3 D3 A4 A5 A6 A7"))
  figures = figures_of(Kingdom { islands: List.filled(5, island) })
  for rank in 0..5 {
    plane = plane_of(camera, figures, rank, 0.0)
    expect plane.at(Point(0, 7)).y < camera.ground().at(Point(0, 0)).y
    expect plane.at(Point(0, F64(island.squares[0].y))).y > 0.0
  }
}

test "no shire's island is flattened" {
  expect figures_of(Kingdom { islands: each(shires).islands }).all(figure => figure.reach() <= 2.0)
}
