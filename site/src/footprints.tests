// Which islands are over each field, as a player reads it from a phone's picture.
import test_tabs { BrowserTab, TestColor, css, wait }
import ./picture/brush { corner_of }
import ./picture/camera { Plane, Point }
import ./picture/figure { Estate, figures_of }
import ./player { blow, ground_of, open_game, sharp_phone, travel }
import ./rules/campaign { shires }
import ./rules/grid { Square }

with test_tabs

// Each island's color, as it is in the shade.
table tint_of(estate: Estate) -> (Int, Int, Int) {
  :castle      => (164, 75, 83)
  :village     => (65, 157, 161)
  :observatory => (137, 109, 183)
  :mill        => (164, 119, 69)
  :beacon      => (130, 160, 84)
  :crag        => (144, 149, 170)
}

fn is_tinted(color: TestColor, estate: Estate) -> Bool {
  (r, g, b) = tint_of(estate)
  [color.r - r, color.g - g, color.b - b].all(error => error.abs() <= 4)
}

// Looks between the field's tokens and its coin, and under the coin.
fn islands_over(tab: BrowserTab, ground: Plane, field: Square) -> List<Estate> {
  between = List.filled_by(13, i => Point(0.59, 0.14 + 0.06 * F64(i)))
  under = List.filled_by(5, i => Point(0.62 + 0.05 * F64(i), 0.88))
  colors = (between + under).map(inside => {
    pixel = ground.at(corner_of(field) + inside)
    tab.color_at(css("#kingdom"), pixel.x, pixel.y)
  })

  Estate.all.filter(estate => colors.any(color => is_tinted(color, estate)))
}

test "in a crowded shadow, a field is filled with the colors of the islands over it" {
  tab = open_game(screen: sharp_phone)
  tab.set_reduced_motion(true)
  travel(tab, "12. The Great Audit")
  blow(tab, "SWES")
  wait(400ms)
  ground = ground_of(tab)
  expect islands_over(tab, ground, Square { x: 5, y: 4 }) == [:castle, :observatory]
  expect islands_over(tab, ground, Square { x: 5, y: 5 }) == [:village, :observatory]
  expect islands_over(tab, ground, Square { x: 6, y: 5 }) == [:castle, :beacon]
  expect islands_over(tab, ground, Square { x: 7, y: 3 }) == [:mill]
}

// The navigator stacks the islands deeper as it goes. Shire 8 has the Crag.
test "on the navigator's way, each shaded field shows just the islands that are over it" {
  set_time_limit(240s)
  shire = each(4, 7, 9, 11)
  flight = shires[shire].puzzle().solution
  tab = open_game(screen: sharp_phone)
  tab.set_reduced_motion(true)
  travel(tab, "{shire + 1}. {shires[shire].title}")
  ground = ground_of(tab)
  for day, wind in flight.winds {
    blow(tab, wind.name.upper_ascii()[..1])
    if (flight.winds.size - day) % 3 != 1 { continue }
    wait(400ms)
    kingdom = flight.stops[day + 1]
    for field in kingdom.shadow() {
      over = figures_of(kingdom).filter(drawn => drawn.island.squares.has(field))
      expect islands_over(tab, ground, field)
        == over.map(drawn => drawn.estate).sorted_by(it => Int(it))
    }
  }
}
