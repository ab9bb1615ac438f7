import test_tabs { BrowserTab, css, wait }
import ./player { fields_where, open_game, pixel_of, shaded_fields }

with test_tabs

// Reads a field's color near its northwest corner, where nothing grows.
fn field_color(tab: BrowserTab, x: F64, y: F64) -> Text {
  pixel = pixel_of(tab, x + 0.07, y + 0.12)
  color = tab.color_at(css("#land"), pixel.x, pixel.y)
  "#{color.r.hex(2)}{color.g.hex(2)}{color.b.hex(2)}"
}

test "the fields are painted where the map has them, at any size" {
  tab = open_game()
  for (width, height) in [(1280, 800), (1000, 900)] {
    tab.resize(width, height)
    wait(400ms)
    expect field_color(tab, 5, 1) == crops.color_of(:lake)
    expect field_color(tab, 4, 5) == crops.color_of(:tulips)
    expect field_color(tab, 1, 5) == crops.color_of(:pasture)
  }
}

fn fields_with_coins(tab: BrowserTab) -> Text {
  fields_where(tab, 0.83, 0.5, color => color.r > 240 and color.g > 190 and color.b < 150)
}

fn sunlit_sails(tab: BrowserTab) -> Text {
  fields_where(
    tab,
    0.22,
    0.5,
    color => (color.r, color.g, color.b, color.a) == (255, 255, 255, 255),
  )
}

fn shaded_sails(tab: BrowserTab) -> Text {
  fields_where(tab, 0.22, 0.5, color => color.r < 30 and color.a == 255)
}

test "the shadow, the coins and the sails are drawn under the islands" {
  tab = open_game()
  expect shaded_fields(tab) == "1,3 2,3 3,3 4,3 1,4 2,4 3,4 4,4"
  expect fields_with_coins(tab) == "1,3 2,3 3,3 4,3 1,4 2,4 3,4 4,4"
  expect sunlit_sails(tab) == "1,3" and shaded_sails(tab) == "2,4"
}
