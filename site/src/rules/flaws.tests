import ./campaign { shires }
import ./samples { duck_pond, island_at, square_at }

expect flaws_of(duck_pond).is_empty()
expect shires.all(shire => flaws_of(shire).is_empty())

test "a name has 1 to 24 characters, however many bytes they take" {
  letter = each("a", "é", "湖", "🦆")
  flaws = [0, 1, 24, 25].map(count => flaws_of(Level { ..duck_pond, title: letter.repeat(count) }))
  expect flaws == [[:no_name], [], [], [:long_name]]
}

test "a land has 1 to 13 days" {
  days = each(0, 1, 13, 14)
  expect flaws_of(Level { ..duck_pond, days }) == if days is 0 | 14 { [:wrong_days] } else { [] }
}

fn flaws_with(islands: [Island]) -> List<Flaw> { flaws_of(Level { ..duck_pond, islands }) }

test "a land has 1 to 5 islands" {
  flaws = [0, 1, 5, 6].map(count => flaws_with(List.filled(count, island_at("A1"))))
  expect flaws == [[:no_islands], [], [], [:too_many_islands]]
}

test "an island has 1 to 8 squares, on the map and joined edge to edge" {
  (names, flaw) = each(
    ("", some(IslandFlaw.no_squares)),
    ("I7", none),
    ("A1 C3 C1 A3 B1 B3 A2 C2", none),
    ("A1 C3 C1 A3 B1 B3 A2 C2 B2", some(IslandFlaw.too_large)),
    ("I1 J1", some(IslandFlaw.off_map)),
    ("C3 C4 D5", some(IslandFlaw.in_pieces)),
    ("I1 A2", some(IslandFlaw.in_pieces)),
    ("A1 B1 D1 E1", some(IslandFlaw.in_pieces)),
  )
  expect flaw_at([island_at(names)], 0) == flaw
}

test "each sail is on its own island, only one island has none, and a flaw names its island" {
  (whole, crag) = (island_at("A1 B1"), Island { ..island_at("C1"), sail: none })
  adrift = Island { ..crag, sail: square_at("A1") }
  expect flaws_with([whole, crag]).is_empty()
  expect flaws_with([crag, whole, adrift, crag])
    == [:island(2, :sail_adrift), :island(3, :second_crag)]
}
