import ../rules/campaign { shires }
import ../rules/grid { Square, rows }
import ../rules/kingdom { Island, Kingdom }
import ../rules/samples { island_at, random_design }
import ./clearance { token_overhang }
import ./figure { figures_of }

test "an island that's as long as the map stays in the sky, at any height" {
  (width, height) = each((375.0, 294.0), (375.0, 336.0), (928.0, 720.0))
  camera = Camera { width, height }
  island =
    island_at(each("A1 A2 A3 A4 A5 A6 A7 B1", "A1 A2 A3 A4 A5 A6 A7 B7", "A3 B3 C3 D3 A4 A5 A6 A7"))
  figures = figures_of(Kingdom { islands: List.filled(5, island) })
  for rank in 0..5 {
    plane = plane_of(camera, figures, rank, 0.0)
    expect plane.at(Point(0, 7)).y < camera.ground().at(Point(0, 0)).y
    expect plane.at(Point(0, F64(island.squares[0].y))).y > 0.0
  }
}

// An island's rocks are the lowest of all that's drawn for it. It bobs once in under six seconds.
fn expect_land_clear(camera: Camera, kingdom: Kingdom) {
  (ground, figures) = (camera.ground(), figures_of(kingdom))
  limit = ground.at(Point(0, 0)).y - ground.unit * token_overhang / 100.0
  for rank, figure in figures {
    for half_seconds in 0..12 {
      plane = plane_of(camera, figures, rank, F64(half_seconds) / 2.0)
      for rock in rocks_of(figure, rank) {
        drop = max(rock.tip.y, max(rock.left.y, rock.right.y)) * plane.unit_at(rock.root.y) / 100.0
        expect plane.at(rock.root).y + drop < limit
      }
    }
  }
}

test "no island of any sound land hides a field, a coin or a token, on any canvas" (
  seed: u16,
  wider: u16,
  taller: u16,
) {
  camera = Camera { width: F64(360 + wider % 2000), height: F64(294 + taller % 2000) }
  expect_land_clear(camera, Kingdom { islands: random_design(seed).level.islands })
}

test "no island hides a field, whatever its length, row and height, and however it's weighted" {
  (width, height) = each((360.0, 294.0), (375.0, 336.0), (492.0, 390.0), (928.0, 800.0))
  for north in 0..rows {
    for south in north..rows {
      column = List.filled_by(south - north + 1, i => Square { x: 0, y: north + i })
      for row in north..=south {
        arm = List.filled_by(8 - column.size, i => Square { x: 1 + i, y: row })
        for squares in [column, column + arm] {
          island = Island { squares, sail: squares.first() }
          for count in 1..=5 {
            expect_land_clear(
              Camera { width, height },
              Kingdom { islands: List.filled(count, island) },
            )
          }
        }
      }
    }
  }
}

test "no shire's island is flattened" {
  expect figures_of(Kingdom { islands: each(shires).islands }).all(figure => figure.reach() <= 2.0)
}
