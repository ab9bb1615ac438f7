import test_tabs { BrowserTab, css, wait }
import ./player { open_game, pixel_of }

with test_tabs

// Reads a field's color near its northwest corner, where nothing grows.
fn field_color(tab: BrowserTab, x: F64, y: F64) -> Text {
  pixel = pixel_of(tab, x + 0.07, y + 0.12)
  color = tab.color_at(css("#land"), pixel.x, pixel.y)
  "#{color.r.hex(2)}{color.g.hex(2)}{color.b.hex(2)}"
}

test "the fields are painted where the map has them, at any size" {
  tab = open_game()
  for (width, height) in [(1280, 800), (1000, 900)] {
    tab.resize(width, height)
    wait(400ms)
    expect field_color(tab, 5, 1) == fields.color_of(:lake)
    expect field_color(tab, 4, 5) == fields.color_of(:tulips)
    expect field_color(tab, 1, 5) == fields.color_of(:pasture)
  }
}
