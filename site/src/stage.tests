import random
import test_tabs { BrowserTab, TestColor, css, wait }
import ./picture/brush { corner_of }
import ./picture/camera { Berth, Plane, Point }
import ./picture/coins
import ./picture/tokens
import ./player {
  account, blow, fields_where, follow, ground_of, open_game, reach, shaded_fields, sharp_phone,
  travel,
}
import ./rules/campaign { shires }
import ./rules/grid { Square, Wind }
import ./rules/kingdom { Kingdom }
import ./rules/samples { rock_code, square_at }

with test_tabs

// Reads a field's color near its northwest corner, where nothing grows.
fn field_color(tab: BrowserTab, x: F64, y: F64) -> Text {
  pixel = ground_of(tab).at(Point(x + 0.07, y + 0.12))
  color = tab.color_at(css("#land"), pixel.x, pixel.y)
  "#{color.r.hex(2)}{color.g.hex(2)}{color.b.hex(2)}"
}

test "the fields are painted where the map has them, at any size" {
  tab = open_game()
  for (width, height) in [(1280, 800), (1000, 900)] {
    tab.resize(width, height)
    wait(400ms)
    expect field_color(tab, 5, 1) == crops.color_of(:lake)
    expect field_color(tab, 4, 5) == crops.color_of(:tulips)
    expect field_color(tab, 1, 5) == crops.color_of(:pasture)
  }
}

fn is_gold(color: TestColor) -> Bool { color.r > 240 and color.g > 190 and color.b < 150 }

fn fields_with_coins(tab: BrowserTab) -> Text {
  fields_where(tab, coins.spot.x + 0.12, 0.5, color => is_gold(color))
}

fn sunlit_sails(tab: BrowserTab) -> Text {
  fields_where(
    tab,
    tokens.spot.x - 0.09,
    0.5,
    color => (color.r, color.g, color.b, color.a) == (255, 255, 255, 255),
  )
}

fn shaded_sails(tab: BrowserTab) -> Text {
  fields_where(tab, tokens.spot.x - 0.09, 0.5, color => color.r < 30 and color.a == 255)
}

test "the shadow, the coins and the sails are drawn under the islands" {
  set_time_limit(120s)
  tab = open_game()
  expect shaded_fields(tab) == "1,3 2,3 3,3 4,3 1,4 2,4 3,4 4,4"
  expect fields_with_coins(tab) == "1,3 2,3 3,3 4,3 1,4 2,4 3,4 4,4"
  expect sunlit_sails(tab) == "1,3" and shaded_sails(tab) == "2,4"
}

// Where the middle of the ink is along one line across a coin, from -8 to 8.
fn ink_across(tab: BrowserTab, ground: Plane, field: Point, down: F64) -> F64 {
  middle = ground.at(field + coins.spot)
  unit = ground.unit_at(field.y + 0.5) / 100.0
  inked = List.filled_by(17, i => F64(i - 8)).filter(across => {
    tab.color_at(css("#kingdom"), middle.x + across * unit, middle.y + down * unit).r < 170
  })

  expect not inked.is_empty()
  inked.sum() / F64(inked.size)
}

// The four numerals that a coin can have are told apart by which side their strokes are on, above
// and below the middle. That doesn't depend on which sans-serif font the machine has.
fn numeral_at(tab: BrowserTab, field: Point) -> Int {
  ground = ground_of(tab)
  (upper, lower) = (ink_across(tab, ground, field, -4.0), ink_across(tab, ground, field, 3.0))
  match (upper < -2.5, upper > 2.5, lower > 2.5) {
    (false, false, false) => 1
    (false, true, false) => 2
    (false, true, true) => 3
    (true, false, true) => 5
    else => panic("this isn't the numeral of any rate")
  }
}

test "the numerals on the coins are the fields' rates, and add up to the bill" {
  set_time_limit(120s)
  tab = open_game()
  tab.resize(1280, 800, pixel_ratio: 2.0)
  travel(tab, "4. Three's a Crowd")
  wait(400ms)
  fields = [(3, 2), (4, 2), (5, 2), (3, 3), (4, 3), (3, 4), (5, 4), (2, 5)]
  expect fields_with_coins(tab) == fields.map(((x, y)) => "{x},{y}").join(" ")
  numerals = fields.map(((x, y)) => numeral_at(tab, Point(F64(x), F64(y))))
  expect numerals == [3, 3, 5, 3, 3, 3, 2, 1] and numerals.sum() == account(tab)[0]
}

test "each island hangs over its own shadow, with the Castle above the Village" {
  tab = open_game()
  box = tab.bounding_box(css(".stage"))
  size = Camera { width: box.width, height: box.height }
  castle = size.aloft(Berth { rank: 0, count: 2, row: 4.0, reach: 1.0 }).at(Point(1.1, 4.75))
  village = size.aloft(Berth { rank: 1, count: 2, row: 4.1, reach: 1.1 }).at(Point(4.92, 4.75))
  expect castle.y < village.y and castle.x == size.ground().at(Point(1.1, 4.75)).x
  for turf in [castle, village] {
    color = tab.color_at(css("#kingdom"), turf.x, turf.y)
    expect color.a == 255 and color.g > color.r > color.b
  }
}

test "the picture catches up with quick winds, and a lake gets no coin" {
  set_time_limit(120s)
  tab = open_game()
  blow(tab, "EEEEN")
  wait(2s)
  expect shaded_fields(tab) == "5,2 6,2 4,3 5,3 6,3"
  expect fields_with_coins(tab) == "4,3 5,3 6,3"
  expect sunlit_sails(tab) == "5,2 4,3"
}

test "with reduced motion, the shadow is in place by the next frame" {
  set_time_limit(120s)
  tab = open_game()
  tab.set_reduced_motion(true)
  tab.set_frame_rate(50)
  wait(200ms)
  blow(tab, "E")
  wait(20ms)
  expect shaded_fields(tab) == "2,3 3,3 4,3 2,4 3,4 4,4"
}

test "the land is painted afresh for another shire" {
  tab = open_game()
  travel(tab, "3. The Back Door")
  wait(400ms)
  expect field_color(tab, 1, 1) == crops.color_of(:lake)
  expect field_color(tab, 5, 2) == crops.color_of(:tulips)
}

test "both canvases are sharp after the window moves to a finer screen" {
  tab = open_game()
  tab.resize(1280, 800, pixel_ratio: 2.0)
  wait(400ms)
  for canvas in ["#land", "#kingdom"] { expect tab.attribute(css(canvas), "width") == "1856" }
}

// The Beacon's, the Mill's and the Castle's sails are each over a field that has a coin.
test "on a phone, the shade shows between a sail's token and its field's coin" {
  tab = open_game(screen: sharp_phone)
  travel(tab, "12. The Great Audit")
  blow(tab, "SWES")
  wait(2s)
  ground = ground_of(tab)
  for field in [Point(6, 3), Point(7, 4), Point(7, 5)] {
    coin = ground.at(field + coins.spot)
    edge = coin.x - coins.radius * ground.unit_at(field.y + 0.5) / 100.0
    for pixels in [0.75, 1.25, 1.75] {
      expect tab.color_at(css("#kingdom"), edge - pixels, coin.y).a < 230
    }
  }
}

test "the west wind's preview has each sail where that wind then puts it, in sun or shade" {
  set_time_limit(120s)
  tab = open_game()
  tab.set_reduced_motion(true)
  travel(tab, "12. The Great Audit")
  blow(tab, "S")
  wait(400ms)
  expect sunlit_sails(tab) == "7,2 4,3 7,4" and shaded_sails(tab) == "6,3 5,4"

  if each(true, false) { tab.hover("Blow west") } else { reach(tab, "Blow west") }
  wait(400ms)
  expect sunlit_sails(tab) == "3,3 6,3 6,4" and shaded_sails(tab) == "6,2 5,4"

  tab.click("Blow west")
  tab.click(css("h1"))
  wait(400ms)
  expect sunlit_sails(tab) == "3,3 6,3 6,4" and shaded_sails(tab) == "6,2 5,4"
}

// The bright and dark faces in each field, at a lone token's place and at those of a pair.
fn token_faces(tab: BrowserTab, fields: [Square]) -> List<Text> {
  wait(400ms)
  ground = ground_of(tab)
  fields.flat_map(field => {
    middle = corner_of(field) + tokens.spot
    [Point(-9, 0), Point(-15, -12), Point(2, 12)].filter_map(offset => {
      pixel = ground.at(middle) + offset * (ground.unit_at(middle.y) / 100.0)
      color = tab.color_at(css("#kingdom"), pixel.x, pixel.y)
      match (color.r, color.g, color.b, color.a) {
        (255, 255, 255, 255) => some("sun at {field.x},{field.y}")
        (22, 27, 56, 255) => some("shade at {field.x},{field.y}")
        else => none
      }
    })
  })
}

test "wherever the winds lead, a preview's tokens are the ones that its wind then leaves" {
  set_time_limit(240s)
  shire = each(3, 7, 11)
  var rng = random.new(shire)
  var kingdom = Kingdom { islands: shires[shire].islands }
  tab = open_game()
  tab.set_reduced_motion(true)
  travel(tab, "{shire + 1}. {shires[shire].title}")
  for _ in 0..6 {
    wind = rng.choice(Wind.all) else panic("no winds")
    next = kingdom.after(wind) else kingdom
    fields = Set.of((kingdom.sails() + next.sails()).filter_map(sail => sail)).keys()
    tab.hover("Blow {wind.name}")
    previewed = token_faces(tab, fields)
    tab.click("Blow {wind.name}")
    tab.hover(css("h1"))
    expect token_faces(tab, fields) == previewed and not previewed.is_empty()
    kingdom = next
  }
}

// Whether each of twelve pixels matches, in a ring whose radius is in hundredths of a square.
fn is_ringed(tab: BrowserTab, middle: Point, radius: F64, matches: fn(TestColor) -> Bool) -> Bool {
  ground = ground_of(tab)
  for hour in 0..12 {
    angle = F64(hour * 30).to_radians()
    offset = Point(angle.cos(), angle.sin()) * (radius * ground.unit_at(middle.y) / 100.0)
    pixel = ground.at(middle) + offset
    if not matches(tab.color_at(css("#kingdom"), pixel.x, pixel.y)) { return false }
  }

  true
}

fn has_whole_coin(tab: BrowserTab, field: Str) -> Bool {
  is_ringed(tab, corner_of(square_at(field)) + coins.spot, 14.0, color => is_gold(color))
}

test "a low island in the south hides no coin or token in the top row" {
  set_time_limit(240s)
  (width, height) = each((1280, 800), (375, 667), (844, 390), (360, 553), (667, 375))
  tab = open_game("/#land={rock_code}")
  tab.resize(width, height, pixel_ratio: 2.0)
  wait(400ms)
  expect account(tab) == [19, 10, 6]
  for field in "D1 E1 B3 D4 E4 D5 E5 D6 E6 D7 E7".words() { expect has_whole_coin(tab, field) }
  expect is_ringed(tab, Point(4, 0) + tokens.spot, 17.5, color => color.r > 240 and color.g < 150)

  // A phone's numerals have too few pixels to be read this way.
  if width == 1280 {
    expect [(3, 0), (4, 0), (1, 2), (4, 6)].map(((x, y)) => numeral_at(tab, Point(F64(x), F64(y))))
      == [5, 5, 1, 1]
  }

  follow(tab, "shire=11&winds=SNNWWW")
  wait(400ms)
  expect account(tab) == [21, 3, 6] and has_whole_coin(tab, "A1")
}
