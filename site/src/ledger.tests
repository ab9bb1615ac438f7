import codec
import test_tabs { css, in_row }
import ./player { blow, open_game }

test "the ledger lists each shaded field once, and follows the wind" with test_tabs {
  tab = open_game()
  expect tab.texts(css(".ledger td")).join(" ")
    == "Lake 0 0 0 Pasture 1 1 1 Wheat 2 4 8 Orchard 3 0 0 Tulips 5 3 15"
  blow(tab, "EEEEN")
  expect tab.texts(css(".ledger td")).join(" ")
    == "Lake 0 2 0 Pasture 1 3 3 Wheat 2 0 0 Orchard 3 0 0 Tulips 5 0 0"
}

test "the ledger is the map's key, with a different color for each crop" with test_tabs {
  tab = open_game()
  for crop in Crop.all {
    rgb = codec.from_hex(color_of(crop)[1..]) else panic("not a color")
    expect tab.attribute(in_row(crop.label, css(".swatch")), "style")
      == "background-color: rgb({rgb[0]}, {rgb[1]}, {rgb[2]});"
    expect Crop.all.count(other => color_of(other) == color_of(crop)) == 1
  }
}
