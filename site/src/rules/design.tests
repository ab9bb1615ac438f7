import ./campaign { shires }
import ./samples { design_of, duck_pond, duck_pond_code, island_at, random_design, square_at }

// Links and saved crowns depend on these. If this fails, mend the code.
test "a land has the code that it always has" {
  expect design_of(duck_pond).code() == duck_pond_code
  expect Design.read(duck_pond_code)?.level == tidied(duck_pond)
  expect design_of(Level { ..shires[6], title: "湖" }).code()
    == "AQcDHz8pA-a5liAgYCAgICAAACAgYCAgYCAAICAgQAJgYGEAYEAgQAJhYWFgYIBAAAQEREBgYICAQEBAQEBAgICAIEBAQECAgA"
}

test "a code gives its land back, and no start of it gives any" (seed: u16) {
  design = random_design(seed)
  code = design.code()
  expect Design.read(code) == design and Design.read(code + "A") is none
  for size in 0..code.size { expect Design.read(code[..size]) is none }
}

test "the largest land's code is short enough, and plain" {
  islands = List.filled(5, island_at("I7 H7 G7 F7 I6 H6 G6 F6"))
  design = design_of(Level { ..shires[11], title: "🦆".repeat(24), islands })
  expect design.code().size == 224 and Design.read(design.code()) == design
  expect design.code().bytes.all(c => c is 'a'..='z' | 'A'..='Z' | '0'..='9' | '-' | '_')
}

test "a code with any one byte changed is another well drawn land, or nothing" (at: u8, byte: u8) {
  var bytes = bytes_of(tidied(duck_pond))
  bytes[at % bytes.size] = byte
  design = Design.read(codec.base64_url(bytes)) else return
  expect flaws_of(design.level).is_empty() and bytes_of(design.level) == bytes
}

test "a code is refused if its land has a flaw, or its name has spaces around it" {
  level = each(
    Level { ..duck_pond, days: 14 },
    Level { ..duck_pond, title: "" },
    Level { ..duck_pond, title: " Duck Pond" },
    Level { ..duck_pond, islands: [] },
    Level { ..duck_pond, islands: [island_at("C3 C4 D5")] },
    Level { ..duck_pond, islands: [Island { ..island_at("C3"), sail: square_at("A1") }] },
  )
  expect Design.read(codec.base64_url(bytes_of(level))) is none
}

test "two lands are one however they were drawn, and differ by anything else" {
  (higher, lower) = (duck_pond.islands[0], duck_pond.islands[1])
  backward =
    duck_pond.islands.map(island => Island { ..island, squares: island.squares.reversed() })
  same = Level { ..duck_pond, title: "\u{3000}Duck Pond ", advice: "?", islands: backward }
  expect design_of(same) == design_of(duck_pond)

  others = [
    duck_pond,
    Level { ..duck_pond, title: "Duck pond" },
    Level { ..duck_pond, days: 7 },
    Level { ..duck_pond, land: shires[0].land },
    Level { ..duck_pond, islands: [lower, higher] },
    Level { ..duck_pond, islands: [higher, island_at("C4 C3")] },
    Level { ..duck_pond, islands: [higher, island_at("C3 D3")] },
  ]
  expect Set.of(others.map(level => design_of(level).code())).size == 7
}

test "whatever its name, a land that has no flaw once it's tidied is a design" (name: Text) {
  level = tidied(Level { ..duck_pond, title: each(name, " \u{feff}\u{a0}{name}\u{feff} \n") })
  expect (Design.of(level) is none) == (not flaws_of(level).is_empty())
}
