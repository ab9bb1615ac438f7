import ./campaign { shires }
import ./design { Design }
import ./samples { duck_pond, duck_pond_code, square_at }

test "Duck Pond can be drawn on a blank draft, with its squares in either order" {
  is_backward = each(true, false)
  var draft = Draft { ..blank, name: " Duck Pond " }
  for name in ["F3", "G3", "F4", "C4"] { draft.paint(square_at(name), :lake) }

  draft.paint(square_at("C4"), :tulips)
  for rank, island in duck_pond.islands {
    draft.add_island()
    for square in if is_backward { island.squares.reversed() } else { copy island.squares } {
      draft.toggle_square(rank, square)
    }

    draft.toggle_sail(rank, island.squares[0])
  }

  expect draft.bill() == 8 and Design.of(draft.level())?.code() == duck_pond_code
  expect json.try_decode<Draft>(json.encode(draft)) == draft
}

test "a second press takes a square or a sail away, and a sail moves to any other square" {
  var draft = Draft.copy_of(duck_pond)
  draft.toggle_square(1, square_at("C4"))
  expect draft.pieces[1].island.squares == [square_at("C3")] and draft.bill() == 3
  draft.toggle_sail(0, square_at("B4"))
  draft.toggle_sail(1, square_at("C3"))
  expect draft.kingdom().sails() == [some(square_at("B4")), none]
}

test "a copy of a shire is that shire, and can be a handmade land" {
  shire = each(shires)
  level = Draft.copy_of(shire).level()
  expect Level { ..level, advice: shire.advice } == shire and Design.of(level) is not none
}

test "a new island's id is its own, whichever have been removed" {
  var draft = Draft.copy_of(shires[11])
  _ = draft.pieces.remove(each(0..5))
  draft.add_island()
  expect draft.pieces.map(piece => piece.id).sorted() == [0, 1, 2, 3, 4]
}
